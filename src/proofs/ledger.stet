part of ledger

// Each of her baskets either leaves the new fault out, or is one that she had with that unit sound.
proof fn basket_gains_at_most_the_price(
  bill: Bill,
  offer: Spend,
  lines: [Line],
  line: Size,
  before: Tally,
  faulty: Tally,
  unwanted: Tally,
  basket: Tally,
) {
  require has_the_lines(bill, lines), line < lines.size, bill.spend == offer, is_well_made(bill)
  require has_one_more(faulty, before, line, is_faulty: true), covers(faulty, basket)
  require has_one_more(unwanted, before, line, is_faulty: false)

  claim till_total(bill, offer, basket)
    >= min(exact_cost(bill, before) - lines[line].price_cents, exact_cost(bill, unwanted))

  if basket.of(line).faulty <= before.of(line).faulty {
    no_basket_is_cheaper(bill, offer, unwanted, basket)
  } else {
    spec count = Count { gone: basket.of(line).gone - 1, faulty: basket.of(line).faulty - 1 }
    spec sound = Tally { counts: basket.counts.with_item_at(line, count) }
    no_basket_is_cheaper(bill, offer, before, sound)  // She was paying no more for it.
    faults_keep_the_offer_at_till(bill, offer, sound, basket)
    one_fault_is_worth_its_price(bill, lines, line, sound, basket)
  }
}

proof fn one_fault_is_worth_its_price(
  bill: Bill,
  lines: [Line],
  line: Size,
  earlier: Tally,
  later: Tally,
) {
  require has_the_lines(bill, lines), line < lines.size
  require has_one_more(later, earlier, line, is_faulty: true)

  claim exact_faulty_value(bill, later)
    == exact_faulty_value(bill, earlier) + lines[line].price_cents

  one_fault_in_parts(bill.singles, lines, line, earlier, later)
  one_fault_in_bundles(bill.bundles, lines, line, earlier, later)
}

proof fn one_fault_in_bundles(
  bundles: [Bundle],
  lines: [Line],
  line: Size,
  earlier: Tally,
  later: Tally,
) {
  require every bundle in bundles { are_lines(bundle.parts, lines) }, line < lines.size
  require has_one_more(later, earlier, line, is_faulty: true)

  claim bundles.sum(bundle => fault_value(bundle.parts, later))
    == bundles.sum(bundle => fault_value(bundle.parts, earlier))
      + lines[line].price_cents * bundles.sum(bundle => times_in(bundle.parts, line))

  if bundles.last() is some(last) {
    one_fault_in_bundles(bundles[..bundles.size - 1], lines, line, earlier, later)
    one_fault_in_parts(last.parts, lines, line, earlier, later)
  }
}

proof fn one_fault_in_parts(
  parts: [Part],
  lines: [Line],
  line: Size,
  earlier: Tally,
  later: Tally,
) {
  require are_lines(parts, lines), line < lines.size
  require has_one_more(later, earlier, line, is_faulty: true)

  claim fault_value(parts, later)
    == fault_value(parts, earlier) + lines[line].price_cents * times_in(parts, line)

  if parts.size > 0 {
    one_fault_in_parts(parts[..parts.size - 1], lines, line, earlier, later)
  }
}
