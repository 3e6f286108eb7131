house,title,currency
Marlowe & Finch,Winter Pictures,£
