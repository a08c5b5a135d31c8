// Builds the goods, lines and ledgers that the tests of several modules start from.
import ./ledger { Ledger, ledger_as_saved }
import ./money { Price }
import ./names { Id }
import ./offer { BundleDeal, Line, Member, Offer, SpendDeal, make_bill }
import ./pricing { FeePercent }
import ./samples { Sample }
import ./tally { Goods, Quantity }

pub fn unwanted(line: Size, quantity: Quantity = 1) -> Goods {
  Goods { line, quantity, is_faulty: false }
}

pub fn faulty(line: Size, quantity: Quantity = 1) -> Goods {
  Goods { line, quantity, is_faulty: true }
}

pub fn line_of(sku: Id, price_cents: Price, quantity: Quantity = 1) -> Line {
  Line { sku, name: sku, price_cents, quantity, policy: "standard" }
}

// A new ledger for the sample, which was paid for at the till's price.
pub fn ledger_for(sample: Sample, percent: FeePercent = 0) -> Ledger {
  bill = make_bill(sample.order_lines(), sample.offers())
  Ledger.open(bill, sample.till(sample.bought()), percent)
    else panic("the till and the bill disagree")
}

pub fn outfit() -> List<Line> {
  [
    line_of("coat", 10_000),
    line_of("jacket", 9000),
    line_of("trousers", 4000),
    line_of("shirt", 4000),
  ]
}

// An earlier rule charged 4.20 on the shirt, where 10% is 2.80. She still has the coat.
pub fn overcharged_outfit() -> Ledger {
  lines = outfit()
  suit = BundleDeal {
    members: lines[1..3].map(line => Member { sku: line.sku }),
    price_cents: 6500,
  }

  spend = SpendDeal { threshold_cents: 18_000, saving: :percent_off(30) }
  offers: List<Offer> = [
    Offer { title: "Suit", deal: :bundle(suit) },
    Offer { title: "30%", deal: :spend(spend) },
  ]

  opened = Ledger.open(make_bill(lines, offers), 14_350, 10) else panic("that's the price")
  ledger_as_saved(opened, [faulty(1), faulty(2), unwanted(3)], refunded: 4550 + 2380, fees: 420)
}
