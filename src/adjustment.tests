// The bills that these tests use are made in pricing.tests.
import ./builders { faulty, unwanted }
import ./money { Price }

test "an offer on the total isn't undone if what she keeps earns it without its bundle" {
  bill = bundled_bill([10_000, 500, 4000], 9000, twenty_off)
  expect bill.undone_by([each(unwanted(1), faulty(1)), unwanted(2)]) == ["Set"]
}

test "a saving that she trades for a set isn't called a faulty item's own share" {
  // The coat and the belt cost 88.00 with no set. Once the belt is faulty, the coat costs 80.00
  // with no set, or 79.00 in its set with no saving on the total.
  fifth_off = Spend { title: "20% off", threshold: 10_500, saving: :percent_off(20) }
  bill = bundled_bill([10_000, 500, 1000, 4000], 7900, fifth_off)
  changes = bill.adjustments(Tally {}.plus([unwanted(1), unwanted(3)]), [faulty(2)])
  expect changes.map(change => (change.for_faults, change.for_the_rest, change.is_undone))
    == [(0, 2100, false), (-100, -2100, true)]
}

test "an offer on the total is undone if what she keeps is cheaper in its bundle without it" {
  expect bundled_bill([10_000, 500, 4000], 7000, twenty_off).undone_by([unwanted(1), unwanted(2)])
    == ["Set", "20 off"]
}

test "an offer on the total isn't undone if what she keeps holds on to its share of the saving" {
  // Either way the coat goes on to save 19.00. Its share was 3.30, or else 19.80.
  expect bill_of([9900, 100, 50_000]).undone_by([unwanted(1), unwanted(2)]).is_empty()
  expect bill_of([9900, 100]).undone_by([unwanted(1)]) == ["20 off"]
}

test "past the limit, an offer isn't undone if what she keeps would earn it at the till" {
  // With the faulty hat, the jacket and the belt come to 101.00 there. They'd come to 91.00 if she
  // went on paying for the whole suit.
  bill = bundled_bill([6000, 4000, 3800, 5000, 300] + List.filled(13, Price(0)), 5000, twenty_off)
  parcel = [unwanted(1), unwanted(3), faulty(4)] + List.filled_by(13, at => unwanted(5 + at))
  expect bill.cost_after(parcel) == 7760 and bill.undone_by(parcel) == ["Set"]
}
