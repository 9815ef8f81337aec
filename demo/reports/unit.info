SF:src/checkout/cart.c
FN:3,19,cart_add
FN:21,27,cart_subtotal
FN:29,39,cart_total
FN:41,46,cart_remove
DA:3,1600
DA:5,1600
BRDA:5,0,0,400
BRDA:5,0,1,1200
DA:6,400
DA:8,2000
BRDA:8,0,0,1200
BRDA:8,0,1,800
DA:9,1200
BRDA:9,0,0,400
BRDA:9,0,1,800
DA:10,400
DA:11,400
DA:15,800
DA:16,800
DA:17,800
DA:18,800
DA:21,400
DA:23,400
DA:24,1200
BRDA:24,0,0,800
BRDA:24,0,1,400
DA:25,800
DA:26,400
DA:29,400
DA:31,400
DA:32,400
BRDA:32,0,0,0
BRDA:32,0,1,400
DA:33,0
DA:34,0
BRDA:34,0,0,-
BRDA:34,0,1,-
DA:35,0
DA:38,400
DA:41,0
DA:43,0
DA:44,0
BRDA:44,0,0,-
BRDA:44,0,1,-
DA:45,0
DA:46,0
end_of_record
SF:src/stock/prices.c
FN:3,7,price_of
FN:9,12,tax_on
DA:3,800
DA:6,800
DA:9,400
DA:11,400
end_of_record
SF:src/stock/shelf.c
FN:5,12,reserve
DA:5,1
DA:7,1
BRDA:7,0,0,0
BRDA:7,0,1,1
DA:8,0
DA:10,1
DA:11,1
end_of_record
