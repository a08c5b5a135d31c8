part of inspection

spec fn units_on(items: [Item], line: Int) -> Int {
  items.sum(item => if item.line == line { item.quantity } else { 0 })
}

spec fn units_left_out(verdicts: [Verdict], number: Int) -> Int {
  verdicts.sum(verdict => {
    is_left_out = verdict.finding.item == number and verdict.outcome is not :accepted
    if is_left_out { verdict.finding.quantity } else { 0 }
  })
}

proof fn first_items_add_up(items: [Item], verdicts: [Verdict], count: Int, line: Int) {
  require fit_the_items(recorded(verdicts), items), 0 <= count <= items.size

  claim units_on(accepted_items(items[..count], verdicts), line)
    == units_declared(items[..count], line) - units_not_accepted(verdicts, items[..count], line)

  if count > 0 {
    first_items_add_up(items, verdicts, count - 1, line)
    findings_add_up(items[count - 1], count - 1, verdicts, line)
    one_more_item(items, verdicts, count - 1, line)
  }
}

proof fn findings_add_up(item: Item, number: Int, verdicts: [Verdict], line: Int) {
  spec found = units_found(recorded(verdicts), number)

  claim 0 <= units_left_out(verdicts, number) <= found
  claim units_on(found_units(item, number, verdicts), line)
    == if item.line == line { found - units_left_out(verdicts, number) } else { 0 }
  claim if found > 0 {
    any finding in recorded(verdicts) { finding.item == number }
  }

  if verdicts.size > 0 {
    findings_add_up(item, number, verdicts[..verdicts.size - 1], line)
  }
}

proof fn one_more_item(items: [Item], verdicts: [Verdict], number: Int, line: Int) {
  require 0 <= number < items.size

  claim units_not_accepted(verdicts, items[..number + 1], line)
    == units_not_accepted(verdicts, items[..number], line)
      + if items[number].line == line { units_left_out(verdicts, number) } else { 0 }

  if verdicts.size > 0 {
    one_more_item(items, verdicts[..verdicts.size - 1], number, line)
  }
}
