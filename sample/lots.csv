lot,title,opening,reserve
1,Harbour at Dusk,800,900
2,Still Life with Quinces,1800,2000
3,The Salt Marsh,1500,
4,Girl with a Lantern,500,500
5,Study of Clouds,300,600
6,"Orchard, Early Spring",2400,2600
