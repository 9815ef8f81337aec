#include "shop.h"

int cart_add(struct cart *cart, int item, int quantity)
{
    if (quantity <= 0)
        return -1;

    for (int i = 0; i < cart->size; i++) {
        if (cart->lines[i].item == item) {
            cart->lines[i].quantity += quantity;
            return 0;
        }
    }

    cart->lines[cart->size].item = item;
    cart->lines[cart->size].quantity = quantity;
    cart->size++;
    return 0;
}

int cart_subtotal(const struct cart *cart)
{
    int cents = 0;
    for (int i = 0; i < cart->size; i++)
        cents += price_of(cart->lines[i].item) * cart->lines[i].quantity;
    return cents;
}

int cart_total(const struct cart *cart, int coupon)
{
    int cents = cart_subtotal(cart);
    if (coupon > 0) {
        cents -= coupon;
        if (cents < 0)
            cents = 0;
    }

    return cents + tax_on(cents);
}

void cart_remove(struct cart *cart, int at)
{
    cart->size--;
    for (int i = at; i < cart->size; i++)
        cart->lines[i] = cart->lines[i + 1];
}
