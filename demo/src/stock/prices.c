#include "shop.h"

int price_of(int item)
{
    static const int prices[] = { 250, 1200, 99, 4500 };
    return prices[item];
}

int tax_on(int cents)
{
    return cents / 5;
}
