import random
import ./builders { faulty, line_of, unwanted }
import ./money { Price }
import ./offer { make_bill }
import ./samples { LineNumber, Pick, Sample }
import ./tally { Goods }

fn Bill.cost_after(self, parcel: [Goods]) -> Int { @cost(Tally {}.plus(parcel)) }

const twenty_off = Spend { title: "20 off", threshold: 10_000, saving: :cents_off(2000) }

// One each of lines with these prices.
fn bill_of(prices: [Price], offer: Spend = twenty_off) -> Bill {
  singles = List.filled_by(prices.size, at => { Part { line: at, price: prices[at], quantity: 1 } })

  Bill { singles, bundles: [], spend: offer }
}

// One of each line, where lines 0 and 1 are sold together for `set_price`.
fn bundled_bill(prices: [Price], set_price: Price, offer: Spend) -> Bill {
  parts = bill_of(prices).singles
  set = Bundle {
    title: "Set",
    parts: copy parts[..2],
    sets: 1,
    set_price,
    set_value: prices[0] + prices[1],
  }

  Bill { singles: copy parts[2..], bundles: [set], spend: offer }
}

fn Bill.undone_by(self, parcel: [Goods]) -> List<Text> {
  @adjustments(Tally {}, parcel).filter(change => change.is_undone).map(change => change.title)
}

// Free goods make an order large, and change nothing at the till. Sending them back puts it past
// the search's limit.
type Scale = small | large | past_the_limit

fn sample_cost(sample: Sample, units: [Goods], scale: Scale) -> Int {
  var lines = sample.order_lines(), back = copy units
  if scale is not :small {
    lines.extend([line_of("pins", 0, 999), line_of("tags", 0, 999)])
  }

  if scale is :past_the_limit {
    for at in 4..6 { back.push(unwanted(at, 999)) }
  }

  make_bill(lines, sample.offers()).cost(Tally {}.plus(back))
}

test "an offer on the total stands down to its threshold, and is undone below it" {
  bill = bill_of([6000, 4000, 3000])
  expect bill.cost_after([]) == 11_000
  expect bill.cost_after([unwanted(2)]) == 8000
  expect bill.cost_after([unwanted(1)]) == 9000
  expect bill.cost_after([unwanted(0), unwanted(1), unwanted(2)]) == 0
}

test "a faulty item counts toward the threshold" {
  expect bill_of([6000, 5000]).cost_after([faulty(1)]) == 4800
  expect bill_of([15_000, 5000]).cost_after([faulty(1)]) == 13_000

  tenth_off = Spend { title: "10% off", threshold: 10_000, saving: :percent_off(10) }
  expect bill_of([6000, 5000], tenth_off).cost_after([faulty(1)]) == 5400
  expect bill_of([6000, 5000], tenth_off).cost_after([unwanted(1)]) == 6000
}

test "a return that costs less than the offer it undoes leaves the price as it was" {
  expect bill_of([9500, 1000]).cost_after([]) == 8500
  expect bill_of([9500, 1000]).cost_after([unwanted(1)]) == 8500
}

test "a later return never takes back what an earlier one gave" {
  bill = bill_of([9500, 500, 500])
  expect bill.cost_after([unwanted(1)]) == 8000
  expect bill.cost_after([unwanted(1), unwanted(2)]) == 8000
}

test "after an unwanted return, the rest's share is that of the basket that she paid for" {
  // A coat, a hat and a belt. Without the belt she pays as if she'd kept it, so the hat and the
  // belt have 4.00 of the saving. The hat by itself is cheaper than those two.
  fifth_off = Spend { title: "20% off", threshold: 10_000, saving: :percent_off(20) }
  bill = bill_of([8000, 1000, 1000], fifth_off)
  expect bill.cost_after([unwanted(2)]) == 8000
  expect bill.cost_after([faulty(0)]) == 1600
  expect bill.cost_after([unwanted(2), faulty(0)]) == 1000
}

test "the cheapest basket may give up a bundle to reach the threshold, whatever the reason" {
  // The coat costs 80.00 by itself, 90.00 with the tie, and 110.00 with the boots too.
  bill = bundled_bill([10_000, 500, 4000], 9000, twenty_off)
  expect bill.cost_after([]) == 11_000
  expect bill.cost_after([each(unwanted(1), faulty(1)), unwanted(2)]) == 8000
}

test "her baskets are searched if there are no more than 15 different returned units make" {
  // The coat alone costs 90.00. The bound lets the socks stand in for all that it lacks.
  for (pins, cost) in [(13, 9000), (14, 8000)] {
    prices = [9000, 5000, 400] + List.filled(pins, Price(1)) + List.filled(80, Price(0))
    expect bill_of(prices).cost_after(List.filled_by(2 + pins, at => unwanted(at + 1))) == cost
  }

  var bulk = bill_of([9000, 5000])
  bulk.singles.push(Part { line: 2, price: 1, quantity: 999 })
  expect bulk.cost_after([unwanted(1), unwanted(2, 999)]) == 9000
}

test "a faulty part of a set counts at its list price only past the search's limit" {
  // The suit and the belt come to 95.00 at the till, and to 103.00 with the trousers at 40.00.
  bill = bundled_bill([6000, 4000, 1500, 5000] + List.filled(14, Price(0)), 8000, twenty_off)
  for (pins, cost, is_undone) in [(13, 6300, true), (14, 5040, false)] {
    parcel = [unwanted(3), faulty(1)] + List.filled_by(pins, at => unwanted(4 + at))
    expect bill.cost_after(parcel) == cost
    expect bill.undone_by(parcel).has("20 off") == is_undone
  }
}

test "one return can undo a bundle and an offer on the total" {
  suit = Bundle {
    title: "Suit",
    parts: [Part { line: 1, price: 6000, quantity: 1 }, Part { line: 2, price: 4000, quantity: 1 }],
    sets: 1,
    set_price: 9000,
    set_value: 10_000,
  }

  bill = Bill { ..bill_of([2500]), bundles: [suit] }
  expect bill.cost_after([]) == 9500
  expect bill.cost_after([unwanted(2)]) == 8500
  expect bill.cost_after([faulty(2)]) == 6320
}

test "faults after an unwanted return take the spares first, and leave both discounts on the rest" {
  // Seven pairs at 10.00, three for two, and a tenth off 40.00. Two unwanted leave a set and two
  // spares.
  pairs = Part { line: 0, price: 1000, quantity: 7, per_set: 3 }
  socks = Bundle { title: "3 for 2", parts: [pairs], sets: 2, set_price: 2000, set_value: 3000 }
  tenth_off = Spend { title: "10% off", threshold: 4000, saving: :percent_off(10) }
  free_goods = List.filled_by(each(0, 2), at => Part { line: at + 1, price: 0, quantity: 999 })
  bill = Bill { singles: free_goods, bundles: [socks], spend: tenth_off }

  earlier = List.filled(2, unwanted(0)) + free_goods.map(part => unwanted(part.line, 999))
  costs = List.filled_by(6, n => bill.cost_after(earlier + List.filled(n, faulty(0))))
  expect costs == [3600, 2700, 1800, 1200, 599, 0]
}

test "a whole order costs what the till charged" (sample: Sample) {
  expect sample_cost(sample, [], each(Scale.all)) == sample.till(sample.bought())
}

test "after one unwanted unit, the rest costs what the till would charge, or what she paid" (
  sample: Sample,
  line: LineNumber,
) {
  units = sample.units([Pick { line, is_faulty: false }])
  expect sample_cost(sample, units, each(:small, :large))
    == min(sample.till(sample.kept(units)), sample.till(sample.bought()))
}

test "after any unwanted units, the rest costs what its cheapest basket would" (
  sample: Sample,
  lines: List<LineNumber>,
) {
  units = sample.units(lines.map(line => Pick { line, is_faulty: false }))
  expect sample_cost(sample, units, each(:small, :large))
    == sample.cheapest_basket(sample.kept(units))
}

test "the rest of an order that's near its threshold costs its cheapest basket" (seed: Int) {
  scale = each(Scale.small, Scale.large)
  var rng = random.new(seed)
  for _ in 0..30 {
    sample = Sample.draw(edit rng)
    units = sample.draw_units(edit rng, faulty_percent: 0)
    expect sample_cost(sample, units, scale) == sample.cheapest_basket(sample.kept(units))
  }
}

test "faulty units count in a basket, except those that she'd do better to call unwanted" (
  seed: Int,
) {
  scale = each(Scale.small, Scale.large)
  var rng = random.new(seed)
  for _ in 0..30 {
    sample = Sample.draw(edit rng)
    units = sample.draw_units(edit rng, faulty_percent: 40)
    expect sample_cost(sample, units, scale) == sample.cheapest_after(units)
  }
}

test "once too much has come back to search, the rest costs no more than its cheapest basket" (
  sample: Sample,
  lines: List<LineNumber>,
) {
  units = sample.units(lines.map(line => Pick { line, is_faulty: false }))
  cost = sample_cost(sample, units, :past_the_limit)
  cheapest = sample.cheapest_basket(sample.kept(units))

  // Under a threshold she may pay less, down to what the till charges at the threshold itself.
  subtotal = Sample { ..sample, threshold_percent: none }.cheapest_basket(sample.kept(units))
  if sample.threshold() is some(threshold) and subtotal < threshold {
    expect min(subtotal, sample.till_discounted(threshold)) <= cost <= cheapest
  } else {
    expect cost == cheapest
  }
}

test "after faults alone, the rest keeps its share of every discount" (
  sample: Sample,
  lines: List<LineNumber>,
) {
  units = sample.units(lines.map(line => Pick { line, is_faulty: true }))
  (bought, kept) = (sample.bought(), sample.kept(units))
  prices = sample.lines.map(line => Int(line.0))

  // A discount is spread over the units that earned it, and the faulty ones are the spares first.
  var share = 0.0
  for line, price in prices { share += F64(price * kept[line]) }
  if sample.bundle_price() is some(price) {
    sets = min(bought[0], bought[1])
    in_sets = prices[0] * min(kept[0], sets) + prices[1] * min(kept[1], sets)
    share -= F64(in_sets) * (1.0 - F64(price) / F64(prices[0] + prices[1]))
  }

  if sample.is_three_for_two() { share -= F64(prices[2] * min(kept[2], 3)) / 3.0 }
  cost = F64(sample_cost(sample, units, each(Scale.all)))
  if sample.threshold() is none {
    expect share - 2.0 < cost < share + 0.001  // Each bundle rounds down.
  } else {
    // What she paid and what she now pays may each be rounded by half a cent.
    share *= F64(sample.till(bought)) / F64(sample.till_subtotal(bought))
    expect cost < share + 1.0
  }
}
