house,title,currency
Marlowe & Finch,Spring Pictures,£
