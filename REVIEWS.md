# Reviews

## 2027-01-07, at 20787ae

One bug, in a rare kind of order, and six named gaps for the owner to decide.

### What I tried
All of it went through the built server, and only what's listed further down went wrong.
- About 13,000 drawn orders with stacked offers, fees, faults and credit. I compared them with a
  separate till, with their quotes and with one parcel of the same goods, and checked their wording.
- Misspelled, null, repeated and chunked bodies, odd dates, ids and text, and a window's last day.
  Inspections that meet an approval or a fee.
- A stranger, repeated requests, racing confirmations and receipts, a kill among 600 receipts, two
  servers on one folder, and a data file cut short.
- Data from two older versions (71e5dac and e9f865e), about 600 orders each, with returns open,
  confirmed and received.
- The largest orders. With 99 one-product bundles a request took 0.9 s, of the 2 s allowed. An order
  with 250 returns of 200 items was handled, though the data folder grew to 2.4 GB.

### Bug: a 15% fee is charged, and is called 10%
**Input.** One each of a coat at 100.00, a jacket at 90.00, trousers at 40.00 and a shirt at 40.00.
The jacket and trousers are a bundle for 65.00, and there's 30% off a spend of 180.00. She paid 143.50,
and `restocking_percent` is 10. She returns the jacket and trousers as `faulty`, and gets 45.50. Then
she returns the shirt as `changed_mind`, for a refund.

**Right answer.** 25.20, with `fee_cents` 280. With no percentage the shirt gives 28.00, and README.md
says that the fee is "that percentage of what unwanted goods would otherwise give".

**What it did.** 23.80, with `fee_cents` 420, which is more than 10% of even the shirt's list price:

     4000  1 × shirt at 40.00
    -1200  (the spend offer): 12.00 was these goods' own share of the discount
     -420  4.20 is the 10% restocking fee on unwanted goods

At 70% she gets nothing, and all 28.00 is called "the 70% restocking fee". The second open question in
NOTES.md admits that a fee can be too high, for the sake of rule 11. But a fee of 2.80 wouldn't break
that rule here, in whatever order the three came back. And even if the owner accepts the amount, the
explanation is false.

### For the owner to decide
README.md or NOTES.md names each of these, and each could hurt someone. The costliest is first.

1. **Past the limit, a cheap item can refund many times its price.** Sixteen different items are enough.
   Take a TV at 900.00, a lamp at 700.00, a cable at 4.00 and 13 other products at 1.00, with 200.00 off
   1,000.00. The unwanted lamp gives 500.00, and the unwanted cable then gives **117.00**. With 12 other
   products, it gives 4.00. A fault does the same. Take a coat at 76.00, boots at 60.00, three pairs of
   socks at 5.00 on three for two and 12 other products at 1.00, with 20.00 off 100.00. After the
   unwanted boots, one faulty pair gives **19.60**. With 11 others and a 77.00 coat, it gives 3.34.
2. **A return of only faulty goods can bear a fee** (the first open question). At 10%, the suit's
   unwanted trousers give 18.00. The faulty jacket, for which she's now paying 60.00, then gives 58.80.
   The ticket says that there's no fee for faulty goods.
3. **A quote can be well above what she gets, and doesn't say so.** At 10%, she confirms the suit's
   unwanted trousers, and then its jacket, which is quoted at 54.00. The jacket arrives first, and gives
   36.00. The rest comes only if the trousers arrive too.
4. **Finding a fault can leave her with nothing.** Under README.md's clothes policy, she confirms the
   suit's unwanted trousers, for 18.00 at 10%. The agent records `damaged_in_transit`, which that policy
   doesn't list. They're refused with no choices, and sent back to her. A receipt is final.
5. **A fault can take the rest to its list price.** A coat at 80.00, a hat and a belt at 10.00 get a
   fifth off 100.00. The unwanted belt gives 0.00 and the faulty coat 70.00, so the hat costs 10.00 and
   not 8.00. SPEC.md says that a fault never costs her the discount on the rest.
6. **Canceled returns use up an order for good.** After she has opened and canceled 250, even the shop
   gets 409 `too_many_returns`, so a later fault can't be returned.
