import ./offer { make_bill }
import ./samples { Pick, Sample }

fn ledger_for(sample: Sample) -> Ledger {
  Ledger.open(make_bill(sample.order_lines(), sample.offers()), sample.till(sample.bought()))
    else panic("the till and the bill disagree")
}

test "a ledger opens only for the amount that its bill comes to" (sample: Sample) {
  ledger = ledger_for(sample)
  expect Ledger.open(ledger.bill, ledger.paid + 1) is none
}

test "goods sent one by one, in either order, give what they give together" (
  sample: Sample,
  picks: List<Pick>,
) {
  units = sample.units(picks)
  var together = ledger_for(sample)
  total = together.settle(Parcel { for_refund: units }).total()
  expect total <= together.paid

  var apart = ledger_for(sample), sum = 0
  for at, unit in if each(true, false) { units } else { units.reversed() } {
    parcel = if at % 2 == 0 { Parcel { for_refund: [unit] } } else { Parcel { for_credit: [unit] } }
    sum += apart.settle(parcel).total()
  }

  expect sum == total
}

test "sending everything back gives back all that was paid" (sample: Sample, picks: List<Pick>) {
  var ledger = ledger_for(sample)
  units = sample.units(picks)
  rest = sample.units(picks + List.filled_by(16, at => Pick { line: at % 4, is_faulty: false }))
  first = ledger.settle(Parcel { for_credit: units })
  second = ledger.settle(Parcel { for_refund: copy rest[units.size..] })
  expect first.refund == 0 and second.credit == 0
  expect first.credit + second.refund == ledger.paid
}

test "a mixed return splits as its two halves would" (sample: Sample, picks: List<Pick>) {
  units = sample.units(picks)
  half = units.size / 2
  parcel = Parcel { for_credit: copy units[..half], for_refund: copy units[half..] }
  var mixed = ledger_for(sample), apart = ledger_for(sample)
  credit = apart.settle(Parcel { for_credit: parcel.for_credit }).credit
  refund = apart.settle(Parcel { for_refund: parcel.for_refund }).refund
  expect mixed.settle(parcel) == Payout { credit, refund }
}
