import random
import ./builders { line_of, unwanted }
import ./samples { LineNumber, Pick, Sample }
import ./tally { Goods }

// Free goods make an order large, and change nothing at the till. Sending them back puts it past
// the search's limit.
type Scale = small | large | past_the_limit

fn cost_after(sample: Sample, units: [Goods], scale: Scale) -> Int {
  var lines = sample.order_lines(), back = copy units
  if scale is not :small {
    lines.extend([line_of("pins", 0, 999), line_of("tags", 0, 999)])
  }

  if scale is :past_the_limit {
    for at in 4..6 { back.push(unwanted(at, 999)) }
  }

  make_bill(lines, sample.offers()).cost(Tally {}.plus(back))
}

test "a whole order costs what the till charged" (sample: Sample) {
  expect cost_after(sample, [], each(Scale.all)) == sample.till(sample.bought())
}

test "after one unwanted unit, the rest costs what the till would charge, or what she paid" (
  sample: Sample,
  line: LineNumber,
) {
  units = sample.units([Pick { line, is_faulty: false }])
  expect cost_after(sample, units, each(:small, :large))
    == min(sample.till(sample.kept(units)), sample.till(sample.bought()))
}

test "after any unwanted units, the rest costs what its cheapest basket would" (
  sample: Sample,
  lines: List<LineNumber>,
) {
  units = sample.units(lines.map(line => Pick { line, is_faulty: false }))
  expect cost_after(sample, units, each(:small, :large))
    == sample.cheapest_basket(sample.kept(units))
}

test "the rest of an order that's near its threshold costs its cheapest basket" (seed: Int) {
  scale = each(Scale.small, Scale.large)
  var rng = random.new(seed)
  for _ in 0..30 {
    sample = Sample.draw(edit rng)
    units = sample.draw_units(edit rng, faulty_percent: 0)
    expect cost_after(sample, units, scale) == sample.cheapest_basket(sample.kept(units))
  }
}

test "faulty units count in a basket, except those that she'd do better to call unwanted" (
  seed: Int,
) {
  scale = each(Scale.small, Scale.large)
  var rng = random.new(seed)
  for _ in 0..30 {
    sample = Sample.draw(edit rng)
    units = sample.draw_units(edit rng, faulty_percent: 40)
    expect cost_after(sample, units, scale) == sample.cheapest_after(units)
  }
}

test "once too much has come back to search, the rest costs no more than its cheapest basket" (
  sample: Sample,
  lines: List<LineNumber>,
) {
  units = sample.units(lines.map(line => Pick { line, is_faulty: false }))
  cost = cost_after(sample, units, :past_the_limit)
  cheapest = sample.cheapest_basket(sample.kept(units))

  // Under a threshold she may pay less, down to what the till charges at the threshold itself.
  subtotal = Sample { ..sample, threshold_percent: none }.cheapest_basket(sample.kept(units))
  if sample.threshold() is some(threshold) and subtotal < threshold {
    expect min(subtotal, sample.till_discounted(threshold)) <= cost <= cheapest
  } else {
    expect cost == cheapest
  }
}

test "after faults alone, the rest keeps its share of every discount" (
  sample: Sample,
  lines: List<LineNumber>,
) {
  units = sample.units(lines.map(line => Pick { line, is_faulty: true }))
  (bought, kept) = (sample.bought(), sample.kept(units))
  prices = sample.lines.map(line => Int(line.0))

  // A discount is spread over the units that earned it, and the faulty ones are the spares first.
  var share = 0.0
  for line, price in prices { share += F64(price * kept[line]) }
  if sample.bundle_price() is some(price) {
    sets = min(bought[0], bought[1])
    in_sets = prices[0] * min(kept[0], sets) + prices[1] * min(kept[1], sets)
    share -= F64(in_sets) * (1.0 - F64(price) / F64(prices[0] + prices[1]))
  }

  if sample.is_three_for_two() { share -= F64(prices[2] * min(kept[2], 3)) / 3.0 }
  cost = F64(cost_after(sample, units, each(Scale.all)))
  if sample.threshold() is none {
    expect share - 2.0 < cost < share + 0.001  // Each bundle rounds down.
  } else {
    // What she paid and what she now pays may each be rounded by half a cent.
    share *= F64(sample.till(bought)) / F64(sample.till_subtotal(bought))
    expect cost < share + 1.0
  }
}

fn refusal(lines: [Line], deals: [Deal]) -> Text {
  _ = make_bill(lines, deals.map(deal => Offer { title: "Offer", deal })) catch e { return e.code }
  "none"
}

test "an order has to earn its offers, and they can't overlap" {
  lines: List<Line> = [line_of("a", 1000, 3), line_of("b", 500)]
  pair = Deal.bundle(BundleDeal {
    members: [Member { sku: "a" }, Member { sku: "b" }],
    price_cents: 1200,
  })

  three = Deal.multibuy(Multibuy { sku: "a", buy: 3, pay_for: 2 })
  spend = Deal.spend(SpendDeal { threshold_cents: 3200, saving: :percent_off(5) })
  expect refusal(lines, [spend, pair]) == "none"
  expect refusal(lines, [spend, three]) == "offer_not_earned"
  expect refusal(lines[..1], [pair]) == "offer_not_earned"
  expect refusal([line_of("a", 1000, 2)], [three]) == "offer_not_earned"
  expect refusal([line_of("a", 700), line_of("b", 500)], [pair]) == "offer_not_earned"
  expect refusal(lines, [pair, three]) == "offers_clash"
  expect refusal(lines, [spend, spend]) == "offers_clash"
}
