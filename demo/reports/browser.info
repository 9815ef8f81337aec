SF:src/checkout/cart.c
FN:3,19,cart_add
FN:21,27,cart_subtotal
FN:29,39,cart_total
FN:41,46,cart_remove
DA:3,1
DA:5,1
BRDA:5,0,0,0
BRDA:5,0,1,1
DA:6,0
DA:8,1
BRDA:8,0,0,0
BRDA:8,0,1,1
DA:9,0
BRDA:9,0,0,-
BRDA:9,0,1,-
DA:10,0
DA:11,0
DA:15,1
DA:16,1
DA:17,1
DA:18,1
DA:21,1
DA:23,1
DA:24,2
BRDA:24,0,0,1
BRDA:24,0,1,1
DA:25,1
DA:26,1
DA:29,1
DA:31,1
DA:32,1
BRDA:32,0,0,0
BRDA:32,0,1,1
DA:33,0
DA:34,0
BRDA:34,0,0,-
BRDA:34,0,1,-
DA:35,0
DA:38,1
DA:41,0
DA:43,0
DA:44,0
BRDA:44,0,0,-
BRDA:44,0,1,-
DA:45,0
DA:46,0
end_of_record
SF:src/checkout/payment.c
FN:3,16,pay
FN:18,26,refund
DA:3,2
DA:5,2
BRDA:5,0,0,0
BRDA:5,0,1,2
DA:6,0
DA:7,2
BRDA:7,0,0,1
BRDA:7,0,1,1
DA:8,1
DA:9,1
DA:10,1
DA:13,1
DA:14,1
DA:15,1
DA:18,0
DA:20,0
BRDA:20,0,0,-
BRDA:20,0,1,-
DA:21,0
DA:23,0
DA:24,0
DA:25,0
end_of_record
SF:src/stock/prices.c
FN:3,7,price_of
FN:9,12,tax_on
DA:3,1
DA:6,1
DA:9,1
DA:11,1
end_of_record
SF:src/stock/shelf.c
FN:5,12,reserve
FN:14,17,restock
DA:5,2
DA:7,2
BRDA:7,0,0,1
BRDA:7,0,1,1
DA:8,1
DA:10,1
DA:11,1
DA:14,0
DA:16,0
DA:17,0
end_of_record
