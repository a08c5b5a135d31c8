part of tally

// What's within the limit was within it while less had come back.
pub proof fn fewer_goods_are_within_limit(earlier: Tally, later: Tally) {
  require every line: Size { earlier.of(line).gone <= later.of(line).gone }

  claim if is_within_limit(later) { is_within_limit(earlier) }

  fewer_goods_fewer_baskets(earlier, later, earlier.counts.size)
  other_lines_add_no_baskets(later, earlier.counts.size)
}

proof fn fewer_goods_fewer_baskets(earlier: Tally, later: Tally, lines: Size) {
  require every line: Size { earlier.of(line).gone <= later.of(line).gone }

  claim baskets_of(earlier, lines) <= baskets_of(later, lines)

  if lines > 0 {
    fewer_goods_fewer_baskets(earlier, later, lines - 1)
    prove earlier.of(lines - 1).gone <= later.of(lines - 1).gone
  }
}

proof fn other_lines_add_no_baskets(returned: Tally, lines: Size) {
  claim baskets_of(returned, lines) <= baskets_of(returned, returned.counts.size)
  decreases (lines - returned.counts.size).abs()

  if lines < returned.counts.size { other_lines_add_no_baskets(returned, lines + 1) }
  if lines > returned.counts.size { other_lines_add_no_baskets(returned, lines - 1) }
}

pub proof fn fifteen_units_are_searched(returned: Tally) {
  require returned.counts.sum(count => count.gone) <= 15

  claim is_within_limit(returned)

  a_unit_at_most_doubles(returned, returned.counts.size)
}

proof fn a_unit_at_most_doubles(returned: Tally, lines: Size) {
  require lines <= returned.counts.size, returned.counts[..lines].sum(count => count.gone) <= 15

  claim baskets_of(returned, lines) <= 1 << returned.counts[..lines].sum(count => count.gone)

  if lines > 0 { a_unit_at_most_doubles(returned, lines - 1) }
}
