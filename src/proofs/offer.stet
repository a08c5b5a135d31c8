part of offer

pub proof fn fifteen_units_are_searched(lines: [Line]) {
  require lines.sum(line => line.quantity) <= 15

  claim is_within_limit(lines)

  a_unit_at_most_doubles(lines)
}

proof fn a_unit_at_most_doubles(lines: [Line]) {
  require lines.sum(line => line.quantity) <= 15

  claim baskets_of(lines) <= 1 << lines.sum(line => line.quantity)

  if lines.last() is some(line) {
    spec rest = lines[..lines.size - 1]
    a_unit_at_most_doubles(rest)
  }
}

proof fn same_choices(parts: [Part], lines: [Line]) {
  require parts.size == lines.size, every at, part in parts { part.quantity == lines[at].quantity }

  claim choices(parts) == baskets_of(lines)

  if parts.size > 0 {
    same_choices(parts[..parts.size - 1], lines[..lines.size - 1])
  }
}

proof fn choices_without(parts: [Part], at: Size) {
  require at < parts.size

  claim choices(parts.without(at)) * (parts[at].quantity + 1) == choices(parts)

  if at < parts.size - 1 { choices_without(parts[..parts.size - 1], at) }
}
