#include "shop.h"

static int on_shelf[] = { 10, 10, 10, 10 };

int reserve(int item, int quantity)
{
    if (on_shelf[item] < quantity)
        return -1;

    on_shelf[item] -= quantity;
    return 0;
}
