id,name,status,lowest,highest,months
1,Keel-billed Toucan,ordinary,0,1300,all
2,Montezuma Oropendola,ordinary,0,1200,all
3,Scarlet-rumped Tanager,ordinary,0,1100,all
4,White-collared Manakin,ordinary,0,800,all
5,Great Green Macaw,sensitive,0,700,all
6,Rufous-tailed Hummingbird,ordinary,0,1700,all
7,Chestnut-sided Warbler,ordinary,0,1500,winter
8,Silver-throated Tanager,ordinary,600,1800,all
9,Bare-necked Umbrellabird,sensitive,700,1700,all
10,Violet Sabrewing,ordinary,900,2200,all
11,Slate-throated Redstart,ordinary,800,2100,all
12,Common Chlorospingus,ordinary,800,2300,all
13,Three-wattled Bellbird,ordinary,1200,2200,all
14,Black-faced Solitaire,ordinary,1000,2700,all
15,Wilson's Warbler,ordinary,900,3200,winter
16,Resplendent Quetzal,ordinary,1400,3000,all
17,Collared Redstart,ordinary,1500,3200,all
18,Fiery-throated Hummingbird,ordinary,1900,3500,all
19,Sooty Thrush,ordinary,2300,3600,all
20,Volcano Junco,ordinary,2800,3800,all
