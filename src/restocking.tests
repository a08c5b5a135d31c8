// The bills that these tests use are made in pricing.tests.
import random
import ./builders { faulty, unwanted }
import ./money { Price }
import ./offer { make_bill }
import ./samples { Sample }

fn Bill.fee_after(self, parcel: [Goods], percent: FeePercent) -> Int {
  @fee(Tally {}.plus(parcel), percent)
}

test "a fee is on what unwanted goods give once the faulty ones are back, at any size of order" {
  bill = bill_of([6000, 4000, 3000] + List.filled(each(0, 13), Price(0)))
  expect bill.fee_after([unwanted(2)], 10) == 300
  expect bill.fee_after([unwanted(1)], 10) == 200  // It undoes the offer.
  expect bill.fee_after([faulty(0), faulty(1)], 100) == 0

  // The fault leaves 56.00 to pay, and the rest then costs 24.00.
  no_minimum = Spend { title: "20% off", threshold: 0, saving: :percent_off(20) }
  expect Bill { ..bill, spend: no_minimum }.fee_after([faulty(0), unwanted(1)], 10) == 320
}

test "a faulty unit that's worth more left out of her basket bears no fee of its own" {
  // With no fee, the 5.00 tie gives 10.00 for either reason. Had the faulty tie come first, it
  // would have given 4.29, and the boots 25.71 and not 20.00.
  (percent, if_unwanted, if_faulty) = each((10, 900, 943), (60, 400, 658))
  bill = bundled_bill([10_000, 500, 4000], 9000, twenty_off)
  no_boots = Tally {}.plus([unwanted(2)])
  was = bill.charge(no_boots, percent).total()
  expect was - bill.charge(no_boots.plus([unwanted(1)]), percent).total() == if_unwanted
  expect was - bill.charge(no_boots.plus([faulty(1)]), percent).total() == if_faulty
}

test "she's charged for her cheapest basket and its fee, by the till's model" (seed: Int) {
  set_time_limit(2m)
  var rng = random.new(seed)
  for _ in 0..10 {
    sample = Sample.draw(edit rng)
    (units, percent) = (sample.draw_units(edit rng, faulty_percent: 40), rng.below(101))
    expect make_bill(sample.order_lines(), sample.offers())
        .charge(Tally {}.plus(units), percent)
        .total()
      == sample.charge_after(units, percent)
  }
}
