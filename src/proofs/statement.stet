part of statement

spec fn price_of(line: Int, lines: [Line]) -> Int {
  if 0 <= line < lines.size { lines[line].price_cents } else { 0 }
}

spec fn value_of(parcel: [Goods], lines: [Line]) -> Int {
  parcel.sum(goods => goods.quantity * price_of(goods.line, lines))
}

// The parcel's value, counting each of its goods once for each time that `parts` has its line.
spec fn value_among(parts: [Part], parcel: [Goods], lines: [Line]) -> Int {
  parcel.sum(goods => goods.quantity * price_of(goods.line, lines) * times_in(parts, goods.line))
}

spec fn value_in_sets(bundles: [Bundle], parcel: [Goods], lines: [Line]) -> Int {
  bundles.sum(bundle => value_among(bundle.parts, parcel, lines))
}

// The bill's list price falls by just what the order's lines say that the goods cost.
proof fn list_value_falls(bill: Bill, lines: [Line], before: Tally, after: Tally, parcel: [Goods]) {
  require has_added(after, before, parcel), has_the_lines(bill, lines), was_bought(after, lines)

  claim list_value(bill, before) - list_value(bill, after) == value_of(parcel, lines)

  kept_value_falls(bill.singles, lines, before, after, parcel)

  // Each bundle's list price falls in the same way.
  prove every bundle in bill.bundles {
    kept_value(bundle.parts, before) - kept_value(bundle.parts, after)
      == value_among(bundle.parts, parcel, lines)
  }

  each_counts_once(bill, lines, parcel)
}

proof fn kept_value_falls(
  parts: [Part],
  lines: [Line],
  before: Tally,
  after: Tally,
  parcel: [Goods],
) {
  require has_added(after, before, parcel), are_lines(parts, lines), was_bought(after, lines)

  claim kept_value(parts, before) - kept_value(parts, after) == value_among(parts, parcel, lines)

  if parts.last() is some(part) {
    kept_value_falls(parts[..parts.size - 1], lines, before, after, parcel)
    one_more_part(parts, lines, parcel)
    prove units_kept(part, before) - units_kept(part, after) == units_in(parcel, part.line)
  }
}

proof fn one_more_part(parts: [Part], lines: [Line], parcel: [Goods]) {
  require parts.size > 0

  spec line = parts[parts.size - 1].line
  claim value_among(parts, parcel, lines)
    == value_among(parts[..parts.size - 1], parcel, lines)
      + price_of(line, lines) * units_in(parcel, line)

  if parcel.size > 0 { one_more_part(parts, lines, parcel[..parcel.size - 1]) }
}

proof fn each_counts_once(bill: Bill, lines: [Line], parcel: [Goods]) {
  require has_the_lines(bill, lines)

  claim value_among(bill.singles, parcel, lines) + value_in_sets(bill.bundles, parcel, lines)
    == value_of(parcel, lines)

  if parcel.size > 0 {
    each_counts_once(bill, lines, parcel[..parcel.size - 1])
    more_goods(bill.bundles, lines, parcel)
  }
}

proof fn more_goods(bundles: [Bundle], lines: [Line], parcel: [Goods]) {
  require parcel.size > 0

  spec goods = parcel[parcel.size - 1]
  claim value_in_sets(bundles, parcel, lines)
    == value_in_sets(bundles, parcel[..parcel.size - 1], lines)
      + goods.quantity * price_of(goods.line, lines)
        * bundles.sum(bundle => times_in(bundle.parts, goods.line))

  if bundles.size > 0 { more_goods(bundles[..bundles.size - 1], lines, parcel) }
}
