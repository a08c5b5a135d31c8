import random
import ./builders { faulty, unwanted }
import ./money { Price }
import ./offer { make_bill }
import ./samples { Sample }
import ./tally { Goods }

fn Bill.cost_after(self, parcel: [Goods]) -> Int { @cost(Tally {}.plus(parcel)) }

const twenty_off = Spend { title: "20 off", threshold: 10_000, saving: :cents_off(2000) }

// One each of lines with these prices.
fn bill_of(prices: [Price], offer: Spend = twenty_off) -> Bill {
  singles = List.filled_by(prices.size, at => { Part { line: at, price: prices[at], quantity: 1 } })

  Bill { singles, bundles: [], spend: offer }
}

test "an offer on the total stands down to its threshold, and is undone below it" {
  bill = bill_of([6000, 4000, 3000])
  expect bill.cost_after([]) == 11_000
  expect bill.cost_after([unwanted(2)]) == 8000
  expect bill.cost_after([unwanted(1)]) == 9000
  expect bill.cost_after([unwanted(0), unwanted(1), unwanted(2)]) == 0
}

test "a faulty item counts toward the threshold" {
  expect bill_of([6000, 5000]).cost_after([faulty(1)]) == 4800
  expect bill_of([15_000, 5000]).cost_after([faulty(1)]) == 13_000

  tenth_off = Spend { title: "10% off", threshold: 10_000, saving: :percent_off(10) }
  expect bill_of([6000, 5000], tenth_off).cost_after([faulty(1)]) == 5400
  expect bill_of([6000, 5000], tenth_off).cost_after([unwanted(1)]) == 6000
}

test "a return that costs less than the offer it undoes leaves the price as it was" {
  expect bill_of([9500, 1000]).cost_after([]) == 8500
  expect bill_of([9500, 1000]).cost_after([unwanted(1)]) == 8500
}

test "a later return never takes back what an earlier one gave" {
  bill = bill_of([9500, 500, 500])
  expect bill.cost_after([unwanted(1)]) == 8000
  expect bill.cost_after([unwanted(1), unwanted(2)]) == 8000
}

test "after an unwanted return, the rest's share is that of the basket that she paid for" {
  // A coat, a hat and a belt. Without the belt she pays as if she'd kept it, so the hat and the
  // belt have 4.00 of the saving. The hat by itself is cheaper than those two.
  fifth_off = Spend { title: "20% off", threshold: 10_000, saving: :percent_off(20) }
  bill = bill_of([8000, 1000, 1000], fifth_off)
  expect bill.cost_after([unwanted(2)]) == 8000
  expect bill.cost_after([faulty(0)]) == 1600
  expect bill.cost_after([unwanted(2), faulty(0)]) == 1000
}

// One of each line, where lines 0 and 1 are sold together for `set_price`.
fn bundled_bill(prices: [Price], set_price: Price, offer: Spend) -> Bill {
  parts = bill_of(prices).singles
  set = Bundle {
    title: "Set",
    parts: copy parts[..2],
    sets: 1,
    set_price,
    set_value: prices[0] + prices[1],
  }

  Bill { singles: copy parts[2..], bundles: [set], spend: offer }
}

test "the cheapest basket may give up a bundle to reach the threshold, whatever the reason" {
  // The coat costs 80.00 by itself, 90.00 with the tie, and 110.00 with the boots too.
  bill = bundled_bill([10_000, 500, 4000], 9000, twenty_off)
  expect bill.cost_after([]) == 11_000
  expect bill.cost_after([each(unwanted(1), faulty(1)), unwanted(2)]) == 8000
}

fn Bill.undone_by(self, parcel: [Goods]) -> List<Text> {
  @adjustments(Tally {}, parcel).filter(change => change.is_undone).map(change => change.title)
}

test "an offer on the total isn't undone if what she keeps earns it without its bundle" {
  bill = bundled_bill([10_000, 500, 4000], 9000, twenty_off)
  expect bill.undone_by([each(unwanted(1), faulty(1)), unwanted(2)]) == ["Set"]
}

test "a saving that she trades for a set isn't called a faulty item's own share" {
  // The coat and the belt cost 88.00 with no set. Once the belt is faulty, the coat costs 80.00
  // with no set, or 79.00 in its set with no saving on the total.
  fifth_off = Spend { title: "20% off", threshold: 10_500, saving: :percent_off(20) }
  bill = bundled_bill([10_000, 500, 1000, 4000], 7900, fifth_off)
  changes = bill.adjustments(Tally {}.plus([unwanted(1), unwanted(3)]), [faulty(2)])
  expect changes.map(change => (change.for_faults, change.for_the_rest, change.is_undone))
    == [(0, 2100, false), (-100, -2100, true)]
}

test "an offer on the total is undone if what she keeps is cheaper in its bundle without it" {
  expect bundled_bill([10_000, 500, 4000], 7000, twenty_off).undone_by([unwanted(1), unwanted(2)])
    == ["Set", "20 off"]
}

test "an offer on the total isn't undone if what she keeps holds on to its share of the saving" {
  // Either way the coat goes on to save 19.00. Its share was 3.30, or else 19.80.
  expect bill_of([9900, 100, 50_000]).undone_by([unwanted(1), unwanted(2)]).is_empty()
  expect bill_of([9900, 100]).undone_by([unwanted(1)]) == ["20 off"]
}

test "her baskets are searched if there are no more than 15 different returned units make" {
  // The coat alone costs 90.00. The bound lets the socks stand in for all that it lacks.
  for (pins, cost) in [(13, 9000), (14, 8000)] {
    prices = [9000, 5000, 400] + List.filled(pins, Price(1)) + List.filled(80, Price(0))
    expect bill_of(prices).cost_after(List.filled_by(2 + pins, at => unwanted(at + 1))) == cost
  }

  var bulk = bill_of([9000, 5000])
  bulk.singles.push(Part { line: 2, price: 1, quantity: 999 })
  expect bulk.cost_after([unwanted(1), unwanted(2, 999)]) == 9000
}

test "a faulty part of a set counts at its list price only past the search's limit" {
  // The suit and the belt come to 95.00 at the till, and to 103.00 with the trousers at 40.00.
  bill = bundled_bill([6000, 4000, 1500, 5000] + List.filled(14, Price(0)), 8000, twenty_off)
  for (pins, cost, is_undone) in [(13, 6300, true), (14, 5040, false)] {
    parcel = [unwanted(3), faulty(1)] + List.filled_by(pins, at => unwanted(4 + at))
    expect bill.cost_after(parcel) == cost
    expect bill.undone_by(parcel).has("20 off") == is_undone
  }
}

test "one return can undo a bundle and an offer on the total" {
  suit = Bundle {
    title: "Suit",
    parts: [Part { line: 1, price: 6000, quantity: 1 }, Part { line: 2, price: 4000, quantity: 1 }],
    sets: 1,
    set_price: 9000,
    set_value: 10_000,
  }

  bill = Bill { ..bill_of([2500]), bundles: [suit] }
  expect bill.cost_after([]) == 9500
  expect bill.cost_after([unwanted(2)]) == 8500
  expect bill.cost_after([faulty(2)]) == 6320
}

test "faults after an unwanted return take the spares first, and leave both discounts on the rest" {
  // Seven pairs at 10.00, three for two, and a tenth off 40.00. Two unwanted leave a set and two
  // spares.
  pairs = Part { line: 0, price: 1000, quantity: 7, per_set: 3 }
  socks = Bundle { title: "3 for 2", parts: [pairs], sets: 2, set_price: 2000, set_value: 3000 }
  tenth_off = Spend { title: "10% off", threshold: 4000, saving: :percent_off(10) }
  free_goods = List.filled_by(each(0, 2), at => Part { line: at + 1, price: 0, quantity: 999 })
  bill = Bill { singles: free_goods, bundles: [socks], spend: tenth_off }

  earlier = List.filled(2, unwanted(0)) + free_goods.map(part => unwanted(part.line, 999))
  costs = List.filled_by(6, n => bill.cost_after(earlier + List.filled(n, faulty(0))))
  expect costs == [3600, 2700, 1800, 1200, 599, 0]
}

fn Bill.fee_after(self, parcel: [Goods], percent: FeePercent) -> Int {
  @fee(Tally {}.plus(parcel), percent)
}

test "a fee is on what unwanted goods give once the faulty ones are back, at any size of order" {
  bill = bill_of([6000, 4000, 3000] + List.filled(each(0, 13), Price(0)))
  expect bill.fee_after([unwanted(2)], 10) == 300
  expect bill.fee_after([unwanted(1)], 10) == 200  // It undoes the offer.
  expect bill.fee_after([faulty(0), faulty(1)], 100) == 0

  // The fault leaves 56.00 to pay, and the rest then costs 24.00.
  no_minimum = Spend { title: "20% off", threshold: 0, saving: :percent_off(20) }
  expect Bill { ..bill, spend: no_minimum }.fee_after([faulty(0), unwanted(1)], 10) == 320
}

test "a faulty unit that's worth more left out of her basket bears no fee of its own" {
  // With no fee, the 5.00 tie gives 10.00 for either reason. Had the faulty tie come first, it
  // would have given 4.29, and the boots 25.71 and not 20.00.
  (percent, if_unwanted, if_faulty) = each((10, 900, 943), (60, 400, 658))
  bill = bundled_bill([10_000, 500, 4000], 9000, twenty_off)
  no_boots = Tally {}.plus([unwanted(2)])
  was = bill.charge(no_boots, percent).total()
  expect was - bill.charge(no_boots.plus([unwanted(1)]), percent).total() == if_unwanted
  expect was - bill.charge(no_boots.plus([faulty(1)]), percent).total() == if_faulty
}

test "she's charged for her cheapest basket and its fee, by the till's model" (seed: Int) {
  set_time_limit(2m)
  var rng = random.new(seed)
  for _ in 0..10 {
    sample = Sample.draw(edit rng)
    (units, percent) = (sample.draw_units(edit rng, faulty_percent: 40), rng.below(101))
    expect make_bill(sample.order_lines(), sample.offers())
        .charge(Tally {}.plus(units), percent)
        .total()
      == sample.charge_after(units, percent)
  }
}
