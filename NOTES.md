# Notes

## Open questions about the spec
- **What if undoing an offer would take back more than the returned item cost?** Undoing it in full
  would either bill the customer for a return, or make the total depend on how she split her
  parcels. So the goods that she keeps never cost more than they would with enough put back to earn
  the offer. Such a return pays 0.00, and never less.
- **How exact must that be under a spend threshold?** Finding the returned goods that would just
  reach it is a subset-sum search. So "enough put back" is the shortfall or the cheapest returned
  unit, whichever is more. That's exact when one unit has come back. After several, one of them
  cheaper than the saving, she may keep more of it than the search would give her, but pays at least
  what the offer charges at its threshold, unless faulty goods make up part of that.
- **May condition or packaging reduce the amount?** The total has to follow from the items and the
  reasons, so no. They decide which remedies are offered, and there are no restocking fees.
- **Which offers are there?** Bundles, multibuys of one product, and one offer on the total, which
  applies after the others. A product can be in one bundle or multibuy. There's no mix-and-match.
- **What about tax and delivery?** Prices include tax, in one currency. Delivery is left out of
  `paid_cents`, unless the shop lists it as a line.
- **Who moves the money?** The shop does. This service records what's owed, and calls nobody.

## Rules that must always hold
1. The shop never gives back more on an order, in refunds and credit together, than was paid for it.
2. I get the same total, to the cent, whether I return things together or separately.
3. A faulty item never costs me my discount on the rest.
4. Nothing is paid for twice: no more of an item comes back than was bought, and a return is settled
   once.
5. I'm only given a remedy that my order's policy allows, or that an agent approved on the record.
6. Nobody but me and the shop's staff can see or change my order and its returns.

## Other rules
- A faulty unit gives back its list price less its own share of a discount, and still fills its
  place in a bundle. It counts toward a spend threshold at its list price. A fixed saving stays whole
  while the kept goods reach the threshold alone, and below that they keep their proportion of it.
- A share's fraction of a cent goes to the customer. A percentage discount rounds half up.
- A repair or an exchange moves no money, and keeps every offer. An exchange is for another size or
  kind of the same product. The item can come back again, within the original windows.
- If a return has both credit and a refund, the goods for credit are priced first.
- Money that's settled stands, even if an earlier pricing rule gave her too much. The excess counts
  toward her later returns on that order, which pay that much less, down to 0.00, and say so.
- Until a return is received, its amount is a quote, which supposes that the returns confirmed before
  it arrive first. If they don't, each is priced as it arrives.
- A window is in UTC days from delivery, includes its last day, and is judged on confirming.
- A confirmed return doesn't expire. The customer or an agent can cancel it until it's received, which
  is also how an agent refuses goods that aren't as described.
- An order keeps the policies and offers that it was loaded with, and can't be changed or removed. It
  has to earn every offer that it lists, and has one line for each product.
- An exception is for one item and one remedy, and never names an amount. With `keeps_discount` the
  item is priced as faulty. It lapses if an answer that it was asked on changes. Asking clears the
  item's remedy, and she chooses again.
- An order has up to 100 lines, of 999 units at 1,000,000.00, and 250 returns, counting canceled
  ones. A return has up to 200 items and 200 exceptions, a bundle 20 members, and a policy 50 rules.
