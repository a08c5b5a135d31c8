import ./offer { BundleDeal, Member, Offer, make_bill }
import ./samples { Pick, Sample }

fn suit_statement(is_faulty: Bool) -> Statement {
  lines: List<Line> = [
    Line { sku: "jacket", name: "Jacket", price_cents: 120_000, quantity: 1, policy: "standard" },
    Line { sku: "tie", name: "Tie", price_cents: 5000, quantity: 1, policy: "standard" },
  ]

  deal = BundleDeal { members: lines.map(line => Member { sku: line.sku }), price_cents: 122_500 }
  bill = make_bill(lines, [Offer { title: "Suit deal", deal: :bundle(deal) }])
  var ledger = Ledger.open(bill, 122_500) else panic("that's the price")
  tie = Goods { line: 1, quantity: 1, is_faulty }
  settle_and_explain(edit ledger, lines, Parcel { for_refund: [tie] })
}

test "an unwanted item's statement shows the offer that it undoes" {
  expect suit_statement(false) == Statement {
    refund_cents: 2500,
    credit_cents: 0,
    explanation: [
      Entry { cents: 5000, text: "1 × Tie at 50.00" },
      Entry {
        cents: -2500,
        text: "Suit deal: 25.00 of the discount is undone, since what you keep doesn't earn it",
      },
    ],
    kept_list_price_cents: 120_000,
    kept_price_cents: 120_000,
  }
}

test "a faulty item's statement takes off only its own share" {
  statement = suit_statement(true)
  expect statement.refund_cents == 4900 and statement.kept_price_cents == 117_600
  expect statement.explanation[1].text.starts_with("Suit deal: 1.00 was these goods' own share")
}

test "the entries add up to the amount" (sample: Sample, picks: List<Pick>, cuts: (u8, u8)) {
  (lines, units) = (sample.order_lines(), sample.units(picks))
  var ledger = Ledger.open(make_bill(lines, sample.offers()), sample.till(sample.bought()))
    else panic("the till and the bill disagree")

  first = cuts.0 % (units.size + 1)
  second = first + cuts.1 % (units.size - first + 1)
  _ = ledger.settle(Parcel { for_refund: copy units[..first] })
  parcel = Parcel { for_credit: copy units[first..second], for_refund: copy units[second..] }
  statement = settle_and_explain(edit ledger, lines, parcel)
  expect statement.explanation.sum(entry => entry.cents)
    == statement.refund_cents + statement.credit_cents
  expect statement.kept_price_cents <= statement.kept_list_price_cents
}
