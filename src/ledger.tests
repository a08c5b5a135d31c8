import random
import ./builders { faulty, ledger_for, line_of, outfit, overcharged_outfit, unwanted }
import ./offer { Multibuy, Offer, SpendDeal, make_bill }
import ./samples { Pick, Sample }
import ./spend { Percent }
import ./statement { settle_and_explain }

// The ledger as an earlier pricing rule left it. Only this module can set a ledger's totals.
pub fn ledger_as_saved(opened: Ledger, returned: [Goods], refunded: Cents, fees: Cents) -> Ledger {
  Ledger { ..opened, returned: Tally {}.plus(returned), refunded, fees }
}

test "a ledger opens only for the amount that its bill comes to" (sample: Sample) {
  ledger = ledger_for(sample)
  expect Ledger.open(ledger.bill, ledger.paid + 1) is none
}

test "goods sent one by one, in either order, give what they give together" (
  sample: Sample,
  picks: List<Pick>,
  percent: FeePercent,
) {
  units = sample.units(picks)
  var together = ledger_for(sample, percent)
  total = together.settle(Parcel { for_refund: units }).total()
  expect total <= together.paid

  var apart = ledger_for(sample, percent), sum = 0
  for at, unit in if each(true, false) { units } else { units.reversed() } {
    parcel = if at % 2 == 0 { Parcel { for_refund: [unit] } } else { Parcel { for_credit: [unit] } }
    sum += apart.settle(parcel).total()
  }

  expect sum == total and apart.fees == together.fees
}

test "sending everything back gives back all that was paid" (sample: Sample, picks: List<Pick>) {
  var ledger = ledger_for(sample)
  units = sample.units(picks)
  rest = sample.units(picks + List.filled_by(16, at => Pick { line: at % 4, is_faulty: false }))
  first = ledger.settle(Parcel { for_credit: units })
  second = ledger.settle(Parcel { for_refund: copy rest[units.size..] })
  expect first.refund == 0 and second.credit == 0
  expect first.credit + second.refund == ledger.paid
}

test "a mixed return splits as its two halves would" (
  sample: Sample,
  picks: List<Pick>,
  percent: FeePercent,
) {
  units = sample.units(picks)
  half = units.size / 2
  parcel = Parcel { for_credit: copy units[..half], for_refund: copy units[half..] }
  var mixed = ledger_for(sample, percent), apart = ledger_for(sample, percent)
  credit = apart.settle(Parcel { for_credit: parcel.for_credit }).credit
  refund = apart.settle(Parcel { for_refund: parcel.for_refund }).refund
  expect mixed.settle(parcel) == Payout { credit, refund }
}

fn Ledger.gives_before_fees(edit self, unit: Goods) -> Int {
  earlier_fees = @fees
  @settle(Parcel { for_refund: [unit] }).refund + @fees - earlier_fees
}

test "a faulty unit gives no more than its list price, or than it would unwanted" (seed: Int) {
  set_time_limit(2m)
  has_fee = each(false, true)
  var rng = random.new(seed)
  for _ in 0..30 {
    sample = Sample.draw(edit rng)
    var ledger = ledger_for(sample, if has_fee { 1 + rng.below(100) } else { 0 })
    for unit in sample.draw_units(edit rng, faulty_percent: 50) {
      var other = copy ledger
      if_unwanted = other.gives_before_fees(Goods { ..unit, is_faulty: false })
      expect ledger.gives_before_fees(unit) <= max(sample.lines[unit.line].0, if_unwanted)
    }
  }
}

test "with just unwanted goods back, the fee is its percentage of what they'd have given" (
  sample: Sample,
  picks: List<Pick>,
  percent: FeePercent,
) {
  units = sample.units(picks.map(pick => Pick { ..pick, is_faulty: false }))
  otherwise = sample.till(sample.bought()) - sample.cheapest_basket(sample.kept(units))
  var ledger = ledger_for(sample, percent)
  refund = ledger.settle(Parcel { for_refund: units }).refund
  expect ledger.fees == otherwise * percent / 100 and refund == otherwise - ledger.fees
}

test "with just faulty goods back, there's no fee" (
  sample: Sample,
  picks: List<Pick>,
  percent: FeePercent,
) {
  var ledger = ledger_for(sample, percent), free = ledger_for(sample)
  for unit in sample.units(picks.map(pick => Pick { ..pick, is_faulty: true })) {
    parcel = Parcel { for_refund: [unit] }
    expect ledger.settle(parcel) == free.settle(parcel) and ledger.fees == 0
  }
}

test "an overpayment stands, and counts toward later returns without billing her" (
  sample: Sample,
  picks: List<Pick>,
  cuts: (u8, u8),
  overpaid_percent: Percent,
) {
  units = sample.units(picks)
  first = cuts.0 % (units.size + 1)
  second = first + cuts.1 % (units.size - first + 1)
  var fair = ledger_for(sample)
  _ = fair.settle(Parcel { for_refund: copy units[..first] })
  extra = (fair.paid - fair.refunded) * overpaid_percent / 100
  var ledger = Ledger { ..fair, refunded: fair.refunded + extra }

  parcel = Parcel { for_credit: copy units[first..second], for_refund: copy units[second..] }
  due = fair.settle(parcel)
  statement = settle_and_explain(edit ledger, sample.order_lines(), parcel)
  amount = statement.credit_cents + statement.refund_cents
  expect amount == max(due.total() - extra, 0)
  expect statement.credit_cents == max(due.credit - extra, 0)
  expect statement.explanation.sum(entry => entry.cents) == amount
  expect statement.explanation.any(entry => entry.text.contains("already given back"))
    == (amount < due.total())
}

test "socks that once won back an offer count toward her later returns" {
  lines = [line_of("coat", 9100), line_of("boots", 5000), line_of("socks", 400, 3)]
  twenty_off = SpendDeal { threshold_cents: 10_000, saving: :cents_off(2000) }
  offers: List<Offer> = [
    Offer { title: "3 for 2", deal: :multibuy(Multibuy { sku: "socks", buy: 3, pay_for: 2 }) },
    Offer { title: "20 off", deal: :spend(twenty_off) },
  ]

  (boots, faulty_pair) = (unwanted(1), faulty(2))
  var ledger = Ledger {
    bill: make_bill(lines, offers),
    paid: 12_900,
    returned: Tally {}.plus([boots, faulty_pair]),
    refunded: 3000 + 2194,
  }

  other_pairs = Parcel { for_refund: [unwanted(2, 2)] }
  socks = settle_and_explain(edit ledger, lines, other_pairs)
  expect socks.refund_cents == 0
  expect socks.explanation.map(entry => entry.cents) == [800, -267, -533]
  expect socks.explanation[2].text == "5.33 was already given back in an earlier return"

  coat = Parcel { for_refund: [unwanted(0)] }
  expect ledger.settle(coat).refund == 7706
  expect ledger.refunded == 12_900 and ledger.credited == 0
}

test "a shortfall from an earlier pricing rule is made up, and explained" (sample: Sample) {
  units = sample.units([Pick { line: 0, is_faulty: false }, Pick { line: 3, is_faulty: false }])
  var fair = ledger_for(sample)
  short = fair.settle(Parcel { for_refund: [units[0]] }).refund
  var ledger = Ledger { ..fair, refunded: 0 }

  parcel = Parcel { for_refund: [units[1]] }
  statement = settle_and_explain(edit ledger, sample.order_lines(), parcel)
  expect statement.refund_cents + statement.credit_cents == fair.settle(parcel).refund + short
  expect statement.explanation
      .filter(entry => entry.text.contains("still owed"))
      .map(it => it.cents)
    == [short].filter(cents => cents > 0)
}

test "a fee that was once more than its percentage is evened out, in an entry of its own" {
  var ledger = overcharged_outfit()
  coat = settle_and_explain(edit ledger, outfit(), Parcel { for_refund: [unwanted(0)] })
  expect (coat.credit_cents, coat.refund_cents, coat.fee_cents) == (140, 6300, 560)
  expect ledger.fees == 980
  expect coat.explanation.map(entry => entry.cents) == [10_000, -3000, -700, 140]
  expect coat.explanation[3].text
    == "1.40 was still owed from an earlier return, which bore more than the 10% restocking fee"
}

test "her fees are still the percentage after an overpayment" (
  sample: Sample,
  picks: List<Pick>,
  percent: FeePercent,
  overpaid_percent: Percent,
) {
  units = sample.units(picks)
  var fair = ledger_for(sample, percent)
  _ = fair.settle(Parcel { for_refund: copy units[..units.size / 2] })

  // No earlier rule gave away the part of her goods' price that a fee could come to.
  extra = fair.kept_price() * (100 - percent) / 100 * overpaid_percent / 100
  var ledger = Ledger { ..fair, refunded: fair.refunded + extra }
  parcel = Parcel { for_refund: copy units[units.size / 2..] }
  due = fair.settle(parcel).refund
  statement = settle_and_explain(edit ledger, sample.order_lines(), parcel)
  expect statement.refund_cents == max(due - extra, 0)
  expect statement.explanation.sum(entry => entry.cents) == statement.refund_cents
  expect ledger.fees == sample.fee_after(units, percent)
}

test "a cable that once gave 117.00 counts toward her later returns" {
  lines = [line_of("tv", 90_000), line_of("lamp", 70_000), line_of("cable", 400)]
    + List.filled_by(13, at => line_of("other-{at}", 100))
  spend = SpendDeal { threshold_cents: 100_000, saving: :cents_off(20_000) }
  var ledger = Ledger {
    bill: make_bill(lines, [Offer { title: "200 off", deal: :spend(spend) }]),
    paid: 141_700,
    returned: Tally {}.plus([unwanted(1), unwanted(2)]),
    refunded: 50_000 + 11_700,
  }

  expect ledger.settle(Parcel { for_refund: [unwanted(3)] }).total() == 0
  expect ledger.settle(Parcel { for_refund: [unwanted(0)] }) == Payout { credit: 0, refund: 78_800 }
}

test "a return that passes the limit leaves her total what it would be in one parcel" (
  sample: Sample,
  picks: List<Pick>,
  percent: FeePercent,
) {
  pins = List.filled_by(2, at => line_of("pins-{at}", 0, 999))
  bill = make_bill(sample.order_lines() + pins, sample.offers())
  var apart = Ledger.open(bill, sample.till(sample.bought()), percent) else panic("pins are free")
  var together = copy apart
  units = sample.units(picks)
  all_pins = List.filled_by(2, at => unwanted(4 + at, 999))
  _ = apart.settle(Parcel { for_refund: units })
  _ = apart.settle(Parcel { for_refund: all_pins })
  _ = together.settle(Parcel { for_refund: all_pins + units })
  expect apart == together
}
