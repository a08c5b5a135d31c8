// The record of what an agent found in a parcel, and the goods that are accepted from it.
part proofs/inspection

import error
import ./finding { Finding, Outcome, as_found, can_be_judged, is_due }
import ./finding_text { describe }
import ./item { Item, Packed, are_packed_as, units_packed }
import ./money { Cents }
import ./order { Order }
import ./tally { max_quantity }

// `text` is saved, so that what she was told doesn't change with a later wording.
pub data Verdict { finding: Finding, outcome: Outcome, text: Text }

// `declared_cents` is what receiving the parcel with no findings would have given.
pub data Inspection { by: Text, at: Moment, declared_cents: Cents, verdicts: List<Verdict> }

// `age` is the order's on the return's day, which is that of her first request for an exception, or
// else the day that she confirmed.
pub fn judge_all(findings: [Finding], items: [Item], order: Order, age: Int) -> List<Verdict> {
  claim succeeds == can_all_be_judged(findings, items, order, age)
  claim if succeeds {
    recorded(result) == findings and are_judged_right(result, items, order, age)
  }

  check_units(findings, items)
  var verdicts = List<Verdict>()
  for position, finding in findings {
    invariant every verdict in verdicts { is_judged_right(verdict, items, order, age) }
    invariant every done in findings[..position] { is_complete(done, items, order, age) }

    item = items[finding.item]
    outcome = finding.judge(position, item, order.policy_for(item.line), age)
    text = describe(finding, outcome, item, order.sale.lines[item.line].name)
    verdicts.push(Verdict { finding, outcome, text })
  }

  verdicts
}

pub spec fn recorded(verdicts: [Verdict]) -> [Finding] { verdicts.map(it => it.finding) }

pub spec fn can_all_be_judged(findings: [Finding], items: [Item], order: Order, age: Int) -> Bool {
  fit_the_items(findings, items)
    and every finding in findings { is_complete(finding, items, order, age) }
}

spec fn is_complete(finding: Finding, items: [Item], order: Order, age: Int) -> Bool {
  items.get(finding.item) is some(item)
    and order.terms_of(item.line) is some(terms)
    and can_be_judged(finding, item, terms, age)
}

// Each verdict is on units of its own, and goes by their own line's policy.
pub spec fn are_judged_right(verdicts: [Verdict], items: [Item], order: Order, age: Int) -> Bool {
  fit_the_items(recorded(verdicts), items)
    and every verdict in verdicts { is_judged_right(verdict, items, order, age) }
}

spec fn is_judged_right(verdict: Verdict, items: [Item], order: Order, age: Int) -> Bool {
  items.get(verdict.finding.item) is some(item)
    and order.terms_of(item.line) is some(terms)
    and is_due(verdict.outcome, verdict.finding, item, terms, age)
}

spec fn fit_the_items(findings: [Finding], items: [Item]) -> Bool {
  (every finding in findings { items.get(finding.item)?.is_dropped == false })
    and every number, item in items { units_found(findings, number) <= item.quantity }
}

spec fn units_found(findings: [Finding], number: Int) -> Int {
  findings.sum(finding => if finding.item == number { finding.quantity } else { 0 })
}

// Each finding has to be for units of its own.
fn check_units(findings: [Finding], items: [Item]) {
  claim succeeds == fit_the_items(findings, items)

  var left = items.map(item => Int(item.quantity))
  for at, finding in findings {
    invariant every number, item in items {
      left[number] == item.quantity - units_found(findings[..at], number)
    }

    if items.get(finding.item) is not some(Item { is_dropped: false, .. }) {
      fail error.new(422, "findings[{at}] isn't for an item of the return", code: "unknown_item")
    }

    left[finding.item] -= finding.quantity
    if left[finding.item] < 0 {
      fail error.conflict("findings[{at}] is more than is left of its item", code: "too_many")
    }
  }
}

// Item by item: the units that have no finding, and then those that were accepted as found.
pub fn accepted_goods(items: [Item], verdicts: [Verdict]) -> List<Packed> {
  claim are_packed_as(accepted_items(items, verdicts), result)

  var goods = List<Packed>()
  for number, item in items {
    if not item.is_dropped { goods.append(accepted_from(item, number, verdicts)) }
  }

  goods
}

fn accepted_from(item: Item, number: Int, verdicts: [Verdict]) -> List<Packed> {
  claim are_packed_as(accepted_units(item, number, verdicts), result)

  var goods = List<Packed>(), others = Int(item.quantity)
  for at, verdict in verdicts {
    invariant others == item.quantity - units_found(recorded(verdicts[..at]), number)
    invariant are_packed_as(found_units(item, number, verdicts[..at]), goods)

    if verdict.finding.item != number { continue }
    others -= verdict.finding.quantity
    if verdict.outcome is :accepted { goods.push(verdict.finding.applied_to(item).packed()) }
  }

  if others != 0 {
    goods.insert(0, Packed { ..item.packed(), quantity: others })
  }

  goods
}

// The items that she'd have declared, had she declared just the accepted goods, as they were found.
pub spec fn accepted_items(items: [Item], verdicts: [Verdict]) -> [Item] {
  last = items.last() else return []
  earlier = accepted_items(items[..items.size - 1], verdicts)
  if last.is_dropped { earlier } else { earlier + accepted_units(last, items.size - 1, verdicts) }
}

spec fn accepted_units(item: Item, number: Int, verdicts: [Verdict]) -> [Item] {
  others = item.quantity - units_found(recorded(verdicts), number)
  found = found_units(item, number, verdicts)
  if 1 <= others <= max_quantity { [Item { ..item, quantity: others }] + found } else { found }
}

spec fn found_units(item: Item, number: Int, verdicts: [Verdict]) -> [Item] {
  verdicts
    .filter(verdict => verdict.finding.item == number and verdict.outcome is :accepted)
    .map(verdict => as_found(item, verdict.finding))
}

pub spec fn units_declared(items: [Item], line: Int) -> Int {
  items.sum(item => if item.line == line and not item.is_dropped { item.quantity } else { 0 })
}

// The units of a line that were refused or missing.
pub spec fn units_not_accepted(verdicts: [Verdict], items: [Item], line: Int) -> Int {
  verdicts.sum(verdict => {
    is_of_line = items.get(verdict.finding.item) is some(item) and item.line == line
    if is_of_line and verdict.outcome is not :accepted { verdict.finding.quantity } else { 0 }
  })
}

// Each unit that she sent is accepted, or else has a finding that calls it refused or missing.
pub proof fn no_unit_is_lost(items: [Item], verdicts: [Verdict], goods: [Packed], line: Int) {
  require fit_the_items(recorded(verdicts), items)
  require are_packed_as(accepted_items(items, verdicts), goods)

  claim units_packed(goods, line)
    == units_declared(items, line) - units_not_accepted(verdicts, items, line)

  first_items_add_up(items, verdicts, items.size, line)
}
