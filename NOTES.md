# Notes

README.md introduces the words that are used here. "I" and "she" are the customer.

## Open questions about the spec
None.

## Rules that must always hold
1. The shop never gives back more on an order, in refunds and credit together, than was paid for it.
2. I get the same total, to the cent, whether I return things together or separately.
3. A faulty item never costs me my discount on the rest.
4. Calling an item faulty never gives me less than calling it unwanted.
5. Nothing is paid for twice: no more of an item comes back than was bought, and a return is settled
   once.
6. A return never bills me, though it may pay 0.00.
7. What I paid is always what I've had back, plus my fees, plus the price of what I keep.
8. My fees are just the percentage that I'm told, of what my unwanted goods would otherwise give. So I
   pay none if my order has no percentage, or if all that I send back from it is faulty.
9. While what I've sent back is within the limit in README.md, I pay for my cheapest basket, however
   large my order. After unwanted returns, that's just what the till would charge for it.
10. Within that limit, and before any fee, one faulty unit never gives me more than its list price,
    unless it would have as an unwanted one too.
11. I'm never told that I've lost a discount that I still have.
12. I'm only given a remedy that my order's policy allows, or that an agent approved on the record.
    After an inspection, that goes by what was found.
13. The approval of a new exception only ever covers the reason that the agent was shown, and goods
    whose condition and packaging are no worse than he was shown.
14. No window closes on a return while it waits for an agent.
15. An inspected return pays me just what it would have, had I declared the accepted goods as they were
    found and sent nothing else. So I'm never paid for a refused or missing unit.
16. Only staff record findings, in their own name, and what I said stays on record beside them.
17. Nobody but me and the shop's staff can see or change my order and its returns.

## Other rules

### Orders
- An order keeps the policies and offers that it was loaded with, and can't be changed or removed. It
  has to earn every offer that it lists, and has one line for each product.
- An order has at most one spend offer, which applies after the others. A product can be in one bundle
  or multibuy, and there's no mix-and-match.
- Prices include tax, in one currency. Delivery is left out of `paid_cents`, unless the shop lists it
  as a line.
- An order has up to 100 lines, of 999 units at 1,000,000.00, and 250 returns, counting canceled
  ones. A return has up to 200 items and 200 exceptions, a bundle 20 members, and a policy 50 rules.

### Amounts
- Condition and packaging decide which remedies are offered, and never the amount.
- A repair or an exchange moves no money, and keeps every offer. An exchange is for another size or
  kind of the same product. The item can come back again, within the original windows.
- A faulty unit gives back its list price less its own share of a discount. A spend offer's fixed
  saving stays whole while the kept goods reach the threshold alone, and below that they keep their
  proportion of it.
- Her basket may leave a faulty unit out, where that's cheaper for her. Filling its place can keep a
  bundle that takes the basket under a threshold, and a fault would then pay less than a change of mind.
- Rule 3 is about the basket that she was charged for. A coat at 80.00, a hat and a belt at 10.00 get a
  fifth off 100.00. Without the belt she still pays 80.00, as if she'd kept it. If the coat is then
  faulty, the hat costs its full 10.00, since that's less than the hat and the belt at 16.00.
- Past the limit, a lost spend offer is priced as if she'd put back the shortfall or the cheapest
  returned unit, whichever is more. That may favor her, but she pays at least what the offer charges at
  its threshold, unless faulty goods make up part of that.
- A share's fraction of a cent goes to the customer. A percentage discount rounds half up.
- A return's `fee_cents` is the change in the order's fee. So two 19.99 shirts at 15% cost 2.99 and then
  3.00, as they'd cost 5.99 together. At 10%, a suit's faulty jacket gives 48.00, and its unwanted
  trousers then 32.00 less 3.20. Sent first, the trousers give 20.00 less 2.00, so the jacket gives
  60.00 less the other 1.20.
- Until a return is received, its amount is a quote, which supposes that the returns confirmed before
  it arrive first. If they don't, each is priced as it arrives.

### Explanations
- A bundle is credited with just the sets in the basket that she's charged for, and the spend offer
  with the rest of her saving. If several baskets tie, and one is just the goods that she keeps, the
  explanation goes by that.
- A bundle is called undone if a unit that she keeps falls out of a set or is left with a gap, and more
  is taken off than the returned goods earn by themselves. So a whole set can come back beside a spare.
  A set that her basket gives up to reach a threshold is called undone, even after a fault, whose own
  share of it has a separate entry.
- A spend offer is called undone if she no longer earns it, and what she keeps saves less than its
  share did.
- While all that has come back is faulty, nothing is called undone.
- Any other fall in a saving is called the returned goods' own share. After a fault, the entry adds
  that the rest holds on to its share, if the offer still saves her something and isn't undone. A
  saving that grows has one entry, which says so.

### Windows and exceptions
- A window is in UTC days from delivery, and includes its last day. Goods may come back before their
  day of delivery too.
- A confirmed return doesn't expire. The customer or an agent can cancel it until it's received.
- A request for an exception holds its return's windows open for good, even if the policy already
  allowed what she asked for.
- An exception is for one item and one remedy, and never names an amount. Asking clears the item's
  remedy, and she chooses again.
- An approval that has lapsed reads `lapsed`, and keeps its `decision`. A request that's still
  undecided when its item is dropped, or its return is confirmed or canceled, reads `lapsed` too. An
  exception that her answers lapsed stands again if she changes them back.
- An agent may approve his own request, as he does for a customer on the phone. Both are on record in
  his name.

### Inspections
- Every finding's item and quantity are checked before any is judged, and a refusal names the first
  finding at fault. A `quantity` over 999 gets 400, as it does when a return is opened.
- A request for an exception that was never decided counts for nothing. An approval that her own
  answers had lapsed counts if the goods are found no worse than it describes them, though it still
  reads `lapsed`.
- Goods that are found with a fault that nothing covers are refused, with no choices, as they would be
  had she declared it. The preview shows that, and a note alone accepts them as she declared them.
- A new return of refused or missing units has neither the earlier return's exceptions nor its day.

### Data that earlier versions saved
- Settled money and explanations stand, even if an earlier pricing rule gave her too much. The excess
  counts toward her later returns: they pay that much less, down to 0.00, and say so. If it gave her too
  little, her next return makes that up, as credit, with an entry that says so. Either way, that return
  brings the order's fees to the percentage.
- A return may have been confirmed while better goods lapsed an approval's `keeps_discount`. It keeps
  its amount, unless it's received with findings, though the approval reads `approved`.
- An exception may be on record without a condition or packaging. Giving that answer later doesn't
  lapse it, and nor does a finding that gives it. If it's still pending, an agent may approve it. If he
  declines it, she has to answer all three to ask again.
- An open return may hold a blank replacement. It can be confirmed, and its packing list shows the
  blank.
