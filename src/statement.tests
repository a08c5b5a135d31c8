import random { Rng }
import ./builders { faulty, ledger_for, line_of, unwanted }
import ./offer { BundleDeal, Member, Offer, make_bill }
import ./pricing { FeePercent }
import ./samples { Pick, Sample, faults_in }

// The statement for the tie, which is line 1 of a bundle.
fn suit_statement(tie: Goods) -> Statement {
  lines = [line_of("jacket", 120_000), Line { ..line_of("tie", 5000), name: "Tie" }]
  deal = BundleDeal { members: lines.map(line => Member { sku: line.sku }), price_cents: 122_500 }
  bill = make_bill(lines, [Offer { title: "Suit deal", deal: :bundle(deal) }])
  var ledger = Ledger.open(bill, 122_500) else panic("that's the price")
  settle_and_explain(edit ledger, lines, Parcel { for_refund: [tie] })
}

test "an unwanted item's statement shows the offer that it undoes" {
  expect suit_statement(unwanted(1)) == Statement {
    refund_cents: 2500,
    credit_cents: 0,
    explanation: [
      Entry { cents: 5000, text: "1 × Tie at 50.00" },
      Entry {
        cents: -2500,
        text: "Suit deal: 25.00 of the discount is undone, since what you keep doesn't earn it",
      },
    ],
    kept_list_price_cents: 120_000,
    kept_price_cents: 120_000,
  }
}

test "a faulty item's statement takes off only its own share" {
  statement = suit_statement(faulty(1))
  expect statement.refund_cents == 4900 and statement.kept_price_cents == 117_600
  expect statement.explanation[1].text.starts_with("Suit deal: 1.00 was these goods' own share")
}

test "the entries add up to the amount" (
  sample: Sample,
  picks: List<Pick>,
  cuts: (u8, u8),
  percent: FeePercent,
) {
  (lines, units) = (sample.order_lines(), sample.units(picks))
  var ledger = ledger_for(sample, percent)
  first = cuts.0 % (units.size + 1)
  second = first + cuts.1 % (units.size - first + 1)
  _ = ledger.settle(Parcel { for_refund: copy units[..first] })
  parcel = Parcel { for_credit: copy units[first..second], for_refund: copy units[second..] }
  statement = settle_and_explain(edit ledger, lines, parcel)
  expect statement.explanation.sum(entry => entry.cents)
    == statement.refund_cents + statement.credit_cents
  expect statement.kept_price_cents <= statement.kept_list_price_cents

  fees = statement.explanation.filter(entry => entry.text.contains(" {percent}% restocking fee"))
  expect fees.sum(entry => -entry.cents) == statement.fee_cents and fees.all(it => it.cents != 0)
}

// A drawn order, and a return of `now` that follows one of `earlier`.
data Drawn { sample: Sample, earlier: List<Goods>, now: List<Goods>, statement: Statement }

fn draw_return(edit rng: Rng, faulty_percent: Int, fee: FeePercent = 0) -> Drawn {
  var sample = Sample.draw(edit rng)
  (lines, units) = (sample.order_lines(), sample.draw_units(edit rng, faulty_percent))

  // Often what she keeps only just reaches the threshold, where giving up a set can pay.
  whole = sample.till_subtotal(sample.bought())
  if rng.below(2) == 0 and whole > 0 {
    sample.threshold_percent =
      (sample.till_subtotal(sample.kept(units)) * 100 / whole).clamp(1, 100)
  }

  var ledger = ledger_for(sample, fee)
  cut = rng.below(units.size)
  (earlier, now) = (copy units[..cut], copy units[cut..])
  _ = ledger.settle(Parcel { for_refund: earlier })
  statement = settle_and_explain(edit ledger, lines, Parcel { for_refund: now })
  Drawn { sample, earlier, now, statement }
}

fn Drawn.entries(self, title: Str) -> List<Entry> {
  @statement.explanation.filter(entry => entry.text.starts_with("{title}:"))
}

fn Drawn.says_undone(self, title: Str) -> Bool {
  @entries(title).any(entry => entry.text.contains("undone"))
}

test "she's never told that she has lost a discount that she still has" (seed: Int) {
  var rng = random.new(seed)
  for _ in 0..100 {
    drawn = draw_return(edit rng, faulty_percent: 25)
    (sample, units) = (drawn.sample, drawn.earlier + drawn.now)
    (kept, faults) = (sample.kept(units), faults_in(units))
    saves = drawn.statement.kept_price_cents
      < Sample { ..sample, threshold_percent: none }.cheapest_after(units)
    if sample.list_price(kept) == 0 or (saves and sample.reaches_threshold(kept, faults)) {
      expect not drawn.says_undone("Spend")
    }

    if kept[0] <= kept[1] + faults[1] and kept[1] <= kept[0] + faults[0] {
      expect not drawn.says_undone("Pair") or drawn.gives_up(0)
    }

    if kept[2] == 0 or kept[2] + faults[2] >= 3 {
      expect not drawn.says_undone("3 for 2") or drawn.gives_up(1)
    }
  }
}

// Whether her basket does without a set that would save her something, by the till's model.
fn Drawn.gives_up(self, offer: Size) -> Bool {
  units = @earlier + @now
  in_full = Sample { ..@sample, threshold_percent: none }.savings(units)[0][offer]
  @sample.savings(units).any(savings => savings[offer] < in_full)
}

test "a set is called undone just if more is taken off than the goods earn by themselves" (
  seed: Int,
) {
  var rng = random.new(seed)
  for _ in 0..100 {
    drawn = draw_return(edit rng, faulty_percent: 0)
    goods = List.filled_by(4, line => Int(drawn.now.count(unit => unit.line == line)))
    sets_only = Sample { ..drawn.sample, threshold_percent: none }
    for (title, sample) in [
      ("Pair", Sample { ..sets_only, has_multibuy: false }),
      ("3 for 2", Sample { ..sets_only, bundle_percent: none }),
    ] {
      own_share = sample.list_price(goods) - sample.cheapest_basket(goods)
      taken_off = -drawn.entries(title).sum(entry => entry.cents)
      expect drawn.says_undone(title) == (taken_off > own_share)
    }
  }
}

test "an offer on the total is called undone if what she keeps loses all of it" (seed: Int) {
  var rng = random.new(seed)
  for _ in 0..100 {
    drawn = draw_return(edit rng, faulty_percent: 0)
    (sample, price) = (drawn.sample, drawn.statement.kept_price_cents)
    sets_only = Sample { ..sample, threshold_percent: none }
    was = sets_only.cheapest_basket(sample.kept(drawn.earlier))
    now = sets_only.cheapest_basket(sample.kept(drawn.earlier + drawn.now))

    // Below 5.00, her share of the smallest saving may have been less than a cent.
    if sample.till_discounted(was) < was and price == now and price >= 500 {
      expect drawn.says_undone("Spend")
    }
  }
}

const titles: List<Text> = ["Pair", "3 for 2", "Spend"]

// What each offer saved her before the return and after it, by the till's model, if the entries
// agree.
fn Drawn.savings_as_told(self) -> ([Int; 3], [Int; 3])? {
  told = titles.map(title => @entries(title).sum(entry => entry.cents))
  for was in @sample.savings(@earlier) {
    for now in @sample.savings(@earlier + @now) {
      if told == List.filled_by(3, at => now[at] - was[at]) { return (was, now) }
    }
  }

  none
}

test "each offer's entries say what became of her saving" (seed: Int) {
  set_time_limit(2m)
  var rng = random.new(seed)
  for _ in 0..50 {
    drawn = draw_return(edit rng, faulty_percent: 50)
    (before, after) = drawn.savings_as_told() else panic("the entries aren't the model's")
    for at, title in titles {
      (was, now, entries) = (before[at], after[at], drawn.entries(title))
      for entry in entries {
        expect entry.cents.sign() == (now - was).sign()
        expect entry.text.contains("saves more") == (now > was)
      }

      says_kept = entries.any(entry => entry.text.contains("holds on"))
      if now == 0 or drawn.says_undone(title) { expect not says_kept }
      if 0 < now < was and (drawn.earlier + drawn.now).all(unit => unit.is_faulty) {
        expect says_kept
      }
    }
  }
}

test "faults alone undo nothing, even if the rest's price is also the till's, by rounding" {
  sample = Sample {
    lines: [(47, 1), (3916, 1), (437, 3), (150, 4)],
    bundle_percent: 1,
    has_multibuy: true,
    threshold_percent: 28,
    saving_percent: 65,
    saves_cents: false,
  }

  lines = sample.order_lines()
  var ledger = ledger_for(sample)
  expect ledger.paid == 1889
  parcel = Parcel { for_refund: [faulty(1)] }
  expect settle_and_explain(edit ledger, lines, parcel).explanation[1..].map(entry => entry.text)
    == ["Pair: 0.40 {own_share}", "Spend: 25.19 {faults_share}"]
}

test "the fee's entries are those of her faulty goods coming alone, and then her unwanted ones" (
  seed: Int,
) {
  set_time_limit(2m)
  var rng = random.new(seed)
  for _ in 0..30 {
    percent = 1 + rng.below(100)
    Drawn { sample, earlier, now, statement } = draw_return(edit rng, faulty_percent: 50, percent)
    was = sample.fee_after(earlier, percent)
    midway = sample.fee_after(earlier + now.filter(unit => unit.is_faulty), percent)
    fee = sample.fee_after(earlier + now, percent)
    entries = statement.explanation.filter(entry => entry.text.contains("restocking fee"))
    expect entries.map(entry => (-entry.cents, entry.text.contains("earlier")))
      == [(midway - was, true), (fee - midway, false)].filter(entry => entry.0 != 0)
  }
}
