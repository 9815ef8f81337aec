SF:src/checkout/cart.c
FN:3,19,cart_add
FN:21,27,cart_subtotal
FN:29,39,cart_total
FN:41,46,cart_remove
DA:3,12
DA:5,12
BRDA:5,0,0,0
BRDA:5,0,1,12
DA:6,0
DA:8,12
BRDA:8,0,0,0
BRDA:8,0,1,12
DA:9,0
BRDA:9,0,0,-
BRDA:9,0,1,-
DA:10,0
DA:11,0
DA:15,12
DA:16,12
DA:17,12
DA:18,12
DA:21,12
DA:23,12
DA:24,24
BRDA:24,0,0,12
BRDA:24,0,1,12
DA:25,12
DA:26,12
DA:29,12
DA:31,12
DA:32,12
BRDA:32,0,0,6
BRDA:32,0,1,6
DA:33,6
DA:34,6
BRDA:34,0,0,0
BRDA:34,0,1,6
DA:35,0
DA:38,12
DA:41,0
DA:43,0
DA:44,0
BRDA:44,0,0,-
BRDA:44,0,1,-
DA:45,0
DA:46,0
end_of_record
SF:src/checkout/payment.c
FN:3,16,pay
FN:18,26,refund
DA:3,12
DA:5,12
BRDA:5,0,0,0
BRDA:5,0,1,12
DA:6,0
DA:7,12
BRDA:7,0,0,0
BRDA:7,0,1,12
DA:8,0
DA:9,0
DA:10,0
DA:13,12
DA:14,12
DA:15,12
DA:18,0
DA:20,0
BRDA:20,0,0,-
BRDA:20,0,1,-
DA:21,0
DA:23,0
DA:24,0
DA:25,0
end_of_record
SF:src/stock/prices.c
FN:3,7,price_of
FN:9,12,tax_on
DA:3,12
DA:6,12
DA:9,12
DA:11,12
end_of_record
