case,weight,zone,value,fragile,coupon
book,2,home,15,no,FREESHIP
vase,2.01,world,500,yes,
lamp,4,europe,80,,
anvil,45,home,120,no,
