lot,title,opening,reserve
1,Boats at Dawn,500,
2,The Blue Jug,500,600
3,Winter Lane,500,
4,Two Sisters,800,1200
