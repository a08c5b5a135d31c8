# Reviews

## 2027-01-07, at 20787ae

One bug, in a rare kind of order, and six named gaps for the owner to decide.

### What I tried
All of it went through the built server, and only what's listed further down went wrong.
- About 13,000 drawn orders with stacked offers, fees, faults and credit. I compared them with a
  separate till, with their quotes and with one parcel of the same goods, and checked their wording.
- Misspelled, null, repeated and chunked bodies, odd dates, ids and text, and a window's last day.
  Inspections that meet an approval or a fee.
- A stranger, repeated requests, racing confirmations and receipts, a kill among 600 receipts, two
  servers on one folder, and a data file cut short.
- Data from two older versions (71e5dac and e9f865e), about 600 orders each, with returns open,
  confirmed and received.
- The largest orders. With 99 one-product bundles a request took 0.9 s, of the 2 s allowed. An order
  with 250 returns of 200 items was handled, though the data folder grew to 2.4 GB.

### Bug: a 15% fee is charged, and is called 10%
**Input.** One each of a coat at 100.00, a jacket at 90.00, trousers at 40.00 and a shirt at 40.00.
The jacket and trousers are a bundle for 65.00, and there's 30% off a spend of 180.00. She paid 143.50,
and `restocking_percent` is 10. She returns the jacket and trousers as `faulty`, and gets 45.50. Then
she returns the shirt as `changed_mind`, for a refund.

**Right answer.** 25.20, with `fee_cents` 280. With no percentage the shirt gives 28.00, and README.md
says that the fee is "that percentage of what unwanted goods would otherwise give".

**What it did.** 23.80, with `fee_cents` 420, which is more than 10% of even the shirt's list price:

     4000  1 × shirt at 40.00
    -1200  (the spend offer): 12.00 was these goods' own share of the discount
     -420  4.20 is the 10% restocking fee on unwanted goods

At 70% she gets nothing, and all 28.00 is called "the 70% restocking fee". The second open question in
NOTES.md admits that a fee can be too high, for the sake of rule 11. But a fee of 2.80 wouldn't break
that rule here, in whatever order the three came back. And even if the owner accepts the amount, the
explanation is false.

### For the owner to decide
README.md or NOTES.md names each of these, and each could hurt someone. The costliest is first.

1. **Past the limit, a cheap item can refund many times its price.** Sixteen different items are enough.
   Take a TV at 900.00, a lamp at 700.00, a cable at 4.00 and 13 other products at 1.00, with 200.00 off
   1,000.00. The unwanted lamp gives 500.00, and the unwanted cable then gives **117.00**. With 12 other
   products, it gives 4.00. A fault does the same. Take a coat at 76.00, boots at 60.00, three pairs of
   socks at 5.00 on three for two and 12 other products at 1.00, with 20.00 off 100.00. After the
   unwanted boots, one faulty pair gives **19.60**. With 11 others and a 77.00 coat, it gives 3.34.
2. **A return of only faulty goods can bear a fee** (the first open question). At 10%, the suit's
   unwanted trousers give 18.00. The faulty jacket, for which she's now paying 60.00, then gives 58.80.
   The ticket says that there's no fee for faulty goods.
3. **A quote can be well above what she gets, and doesn't say so.** At 10%, she confirms the suit's
   unwanted trousers, and then its jacket, which is quoted at 54.00. The jacket arrives first, and gives
   36.00. The rest comes only if the trousers arrive too.
4. **Finding a fault can leave her with nothing.** Under README.md's clothes policy, she confirms the
   suit's unwanted trousers, for 18.00 at 10%. The agent records `damaged_in_transit`, which that policy
   doesn't list. They're refused with no choices, and sent back to her. A receipt is final.
5. **A fault can take the rest to its list price.** A coat at 80.00, a hat and a belt at 10.00 get a
   fifth off 100.00. The unwanted belt gives 0.00 and the faulty coat 70.00, so the hat costs 10.00 and
   not 8.00. SPEC.md says that a fault never costs her the discount on the rest.
6. **Canceled returns use up an order for good.** After she has opened and canceled 250, even the shop
   gets 409 `too_many_returns`, so a later fault can't be returned.

## 2027-01-07, a second look, at 22e1de7

One more bug, in an explanation, and five more gaps for the owner. The code is as it was for the review
above, so what that found still stands, and isn't repeated here.

### What I tried
It went through the built server, except that I skipped days in tests that I didn't commit.
- 38,000 drawn orders, returned piece by piece, 12,000 of them with lines added to pass the limit. I
  checked the amount of each entry against its offer's rate, and each return against its list price.
- 1,200 orders from a third older version (704ccc6), with its partly answered exceptions, blank
  replacements and overpayment, taken on through inspections. That version then refused the newer data.
- Paging a queue during 3,000 racing receipts, which missed none. Reused idempotency keys, and odd ids
  and item numbers. One customer's flood of 100,000 large writes, after which others were still served.
- A data folder behind a link, and a data file that couldn't grow, which lost nothing. A folder that
  was swapped for a copy while in use got 503 within moments, but the copy lacked those moments' writes.
- Pricing's slowest shapes, with findings and a return ahead. The slowest request took 1.0 s.

### Bug: she's told that she lost 10.00 of a saving that she still has in full
**Input.** One each of a coat at 70.00, a scarf at 30.00, socks at 4.00 and boots at 50.00. The first
three are a bundle for 90.00, and there's 20.00 off a spend of 100.00. She paid 120.00, with no
restocking percentage. She returns the socks and the boots together, as `changed_mind`, for a refund.

**Right answer.** 40.00, explained as 54.00 of goods less the bundle's 14.00, with no entry for the spend
offer. The coat and scarf cost 100.00 with no bundle, and still get the whole 20.00 off, as they do when
they're loaded as an order of their own. Rule 10 in NOTES.md says "I'm never told that I've lost a
discount that I still have", and "own share" is NOTES.md's name for a fall in a saving. This one didn't fall.

**What it did.** The 40.00 and the `kept_price_cents` of 8000 are right, but both offers' entries are false:

      400  1 × socks at 4.00
     5000  1 × boots at 50.00
     -400  (the bundle): 4.00 of the discount is undone, since what you keep doesn't earn it
    -1000  (the spend offer): 10.00 was these goods' own share of the discount

Two more forms of it, with the same goods:
- With 20% off from 100.00 instead, the goods' "own share" is 18.00. That saving fell by 8.00, and 20%
  of their whole list price is only 10.80.
- With 20.00 off, she returns the unwanted boots, and then the socks as `faulty`. She's told that what
  she keeps "holds on to its share" of the bundle, and that the spend offer adds 6.53. But she's
  charged 80.00, which is the price with no bundle and the whole 20.00 off.

It's rare in drawn orders, and I saw no wrong total come of it.

### For the owner to decide
README.md or NOTES.md gives the rule behind each of these, and each could hurt someone.

1. **Following `next` can cost her a refund.** Under README.md's clothes policy, on day 28, she returns
   an unused coat and asks for an exception on a worn hat. `next` says `wait`. The agent approves on
   day 31, and she's then told that the policy doesn't cover the coat, since a window is judged on
   confirming. Nothing had warned her, and the 90.00 now needs an exception too.
2. **Goods that are better than she said are refused.** On day 40, an agent approves a refund for a 90.00
   coat that she calls `used`. It's found `unused`, which lapses the approval. She gets 0.00, and "found
   unused. These goods don't qualify for a refund, so we're sending them back to you."
3. **Within the limit too, a cheap item can refund many times its price.** README.md warns of that only
   past the limit. A coat at 96.00, a scarf at 4.00 and socks at 1.00 are a bundle for 99.00, with boots
   at 50.00 and 20.00 off 100.00. After the unwanted boots, the unwanted socks give **19.00**. That's the
   till's price, since losing the bundle wins back the offer.
4. **Confirming holds a window open for good.** An unwanted coat that was confirmed on the day of
   delivery, under a 30-day rule, was refunded in full when it arrived 431 days later.
5. **An item that's found missing can be out of time at once.** She confirms an unwanted hat on the day
   of delivery, and on day 31 it's found missing. It's "free for another return", but the policy
   refuses that return, so a hat that she forgot to pack needs an exception.
