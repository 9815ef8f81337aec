#include "shop.h"

int pay(struct account *account, int cents)
{
    if (account->is_frozen)
        return -1;
    if (account->balance < cents) {
        account->declined++;
        account->is_frozen = account->declined >= 3;
        return -1;
    }

    account->balance -= cents;
    account->spent += cents;
    return 0;
}

int refund(struct account *account, int cents)
{
    if (cents > account->spent)
        return -1;

    account->spent -= cents;
    account->balance += cents;
    return 0;
}
