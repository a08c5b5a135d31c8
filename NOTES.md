# Notes

## Open questions about the spec
- **What if undoing an offer would take back more than the returned item cost?** Undoing it in full
  would either bill the customer for a return, or make the total depend on how she split her
  parcels. So the goods that she keeps never cost more than they would with enough put back to earn
  the offer. Such a return pays 0.00, and never less.
- **May condition or packaging reduce the amount?** The total has to follow from the items and the
  reasons, so no. They decide which remedies are offered, and there are no restocking fees.
- **Who moves the money?** The shop does. This service records what's owed, and calls nobody.

## Rules that must always hold
1. The shop never gives back more on an order, in refunds and credit together, than was paid for it.
2. I get the same total, to the cent, whether I return things together or separately.
3. A faulty item never costs me my discount on the rest.
4. Nothing is paid for twice: no more of an item comes back than was bought, and a return is settled
   once.
5. I'm only given a remedy that my order's policy allows, or that an agent approved on the record.
6. Nobody but me and the shop's staff can see or change my order and its returns.
