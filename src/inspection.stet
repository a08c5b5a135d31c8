// The record of what an agent found in a parcel, and the goods that are accepted from it.
import error
import ./finding { Finding, Outcome }
import ./finding_text { describe }
import ./item { Item, Packed }
import ./money { Cents }
import ./order { Order }

// `text` is saved, so that what she was told doesn't change with a later wording.
pub data Verdict { finding: Finding, outcome: Outcome, text: Text }

// `declared_cents` is what receiving the parcel with no findings would have given.
pub data Inspection { by: Text, at: Moment, declared_cents: Cents, verdicts: List<Verdict> }

// `age` is the order's when she confirmed.
pub fn judge_all(findings: [Finding], items: [Item], order: Order, age: Int) -> List<Verdict> {
  check_units(findings, items)
  var verdicts = List<Verdict>()
  for position, finding in findings {
    item = items[finding.item]
    outcome = finding.judge(position, item, order.policy_for(item.line), age)
    text = describe(finding, outcome, item, order.sale.lines[item.line].name)
    verdicts.push(Verdict { finding, outcome, text })
  }

  verdicts
}

// Each finding has to be for units of its own.
fn check_units(findings: [Finding], items: [Item]) {
  var left = items.map(item => Int(item.quantity))
  for at, finding in findings {
    if items.get(finding.item) is not some(Item { is_dropped: false, .. }) {
      fail error.new(422, "findings[{at}] isn't for an item of the return", code: "unknown_item")
    }

    left[finding.item] -= finding.quantity
    if left[finding.item] < 0 {
      fail error.conflict("findings[{at}] is more than is left of its item", code: "too_many")
    }
  }
}

// Item by item: the units that have no finding, and then those that were accepted as found.
pub fn accepted_goods(items: [Item], verdicts: [Verdict]) -> List<Packed> {
  var goods = List<Packed>()
  for number, item in items {
    if not item.is_dropped { goods.append(accepted_from(item, number, verdicts)) }
  }

  goods
}

fn accepted_from(item: Item, number: Int, verdicts: [Verdict]) -> List<Packed> {
  var goods = List<Packed>(), others = Int(item.quantity)
  for verdict in verdicts {
    if verdict.finding.item != number { continue }
    others -= verdict.finding.quantity
    if verdict.outcome is :accepted { goods.push(verdict.finding.applied_to(item).packed()) }
  }

  if others != 0 {
    goods.insert(0, Packed { ..item.packed(), quantity: others })
  }

  goods
}
