// A return: the items that a customer wants to send back from one order, and how far she has got.
part queues
part windows
part proofs/returns

import error
import json { Json }
import server/store
import ./exception { Decision, Exception, Plea }
import ./finding { Finding }
import ./inspection {
  Inspection, accepted_goods, accepted_items, are_judged_right, can_all_be_judged, judge_all,
  recorded, no_unit_is_lost, units_declared, units_not_accepted,
}
import ./item { Answers, Item, Packed, Step, are_packed_as, is_allowed, is_packed_as }
import ./names { Id }
import ./order {
  Order, Receipt, Shipment, only_those_items_count, receives, same_items_same_amount,
}
import ./statement { Statement }
import ./tally { Quantity }

const max_exceptions = 200

pub type Status = open | confirmed | received | canceled

// Who gave the return a status, and when.
pub data Event { status: Status, by: Text, at: Moment }
pub Event is Json

pub data Return {
  status: Status,
  items: List<Item>,
  history: List<Event>,
  settlement: Statement? = none,   // what the shop owes, once the return is received
  inspection: Inspection? = none,  // if it was received with findings
  // False if an earlier version packed its goods, under a rule by which even better goods lapsed an
  // approval. Only the store's recount reads this (src/safeguards.stet).
  was_packed_by_current_rule: Bool = false,
}

pub Return is store.Row { was_packed_by_current_rule as "allows_for_better_goods" }

pub data Wanted { sku: Id, quantity: Quantity = 1 }
pub Wanted is Json

// A product may be listed more than once, so that its units can have different reasons.
pub fn Return.open(order: Order, wanted: [Wanted], by: Str, now: Moment) -> Return {
  var items = List<Item>(), left = order.units_left()
  for at, each in wanted {
    line = order.sale.lines.find_where(line => line.sku == each.sku)
      else fail error.new(422, "items[{at}] isn't in the order", code: "unknown_sku")
    left[line] -= each.quantity
    if left[line] < 0 {
      fail error.conflict("items[{at}] is more than is left to return", code: "too_many")
    }

    items.push(Item { line, quantity: each.quantity })
  }

  Return { status: :open, items, history: [Event { status: :open, by, at: now }] }
}

pub fn Return.answer(edit self, number: Int, answers: Answers, order: Order, now: Moment) {
  item = @open_item(number)
  @items[number] = item.with_answers(answers, order.policy_for(item.line), @age(order, now))
}

pub fn Return.plead(edit self, number: Int, plea: Plea, by: Str, now: Moment) {
  item = @open_item(number)
  if @items.sum(each => each.exceptions.size) >= max_exceptions {
    fail error.conflict("this return has too many exceptions", code: "too_many_exceptions")
  }

  @items[number] = item.with_plea(plea, by, now)
}

pub fn Return.decide(edit self, number: Int, exception: Int, take decision: Decision) {
  _ = @open_item(number)
  @items[number].decide(exception, decision)
}

// Whether an agent can still decide this exception.
pub fn Return.is_pending(self, item: Item, exception: Exception) -> Bool {
  @status is :open and not item.is_dropped and exception.is_pending(item.facts)
}

pub fn Return.has_one_item(self) -> Bool { @items.count(item => not item.is_dropped) == 1 }

pub fn Return.drop_item(edit self, number: Int) {
  _ = @open_item(number)
  if @has_one_item() {
    fail error.conflict("a return needs an item", code: "last_item")
  }

  @items[number].is_dropped = true
}

// An item that can still be changed.
fn Return.open_item(self, number: Int) -> read Item {
  @require_open()
  item = @items.get(number) else fail error.not_found()
  if item.is_dropped { fail error.not_found() }
  item
}

// What each item that hasn't been dropped needs next, with its number.
pub fn Return.steps(self, order: Order, now: Moment) -> List<(Int, Step)> {
  @steps_at(order, @age(order, now))
}

fn Return.steps_at(self, order: Order, age: Int) -> List<(Int, Step)> {
  claim are_sound(result, not_dropped(@items), order, age)
  claim every line in 0..order.sale.lines.size {
    units_ready(result, line) <= order.units_free(line)
  }

  var steps = List<(Int, Step)>(), left = order.units_left()
  for number, item in @items {
    invariant are_sound(steps, not_dropped(@items[..number]), order, age)
    invariant every line, units in left {
      0 <= units <= order.units_free(line) - units_ready(steps, line)
    }

    if item.is_dropped { continue }
    if item.quantity > left[item.line] {
      steps.push((number, :taken))
      continue
    }

    left[item.line] -= item.quantity
    steps.push((number, item.step(order.policy_for(item.line), age)))
  }

  steps
}

spec fn not_dropped(items: [Item]) -> [Item] { items.filter(item => not item.is_dropped) }

spec fn units_ready(steps: [(Int, Step)], line: Int) -> Int {
  steps.sum(each => if each.1 is :ready(packed) and packed.line == line {
    packed.quantity
  } else {
    0
  })
}

spec fn are_sound(steps: [(Int, Step)], items: [Item], order: Order, age: Int) -> Bool {
  steps.size == items.size and every at, item in items {
    if steps[at].1 is :ready(packed) { may_send(item, packed, order, age) }
  }
}

// It's packed as she answered, with a remedy that its own line's policy or an agent allows.
spec fn may_send(item: Item, packed: Packed, order: Order, age: Int) -> Bool {
  is_packed_as(item, packed)
    and order.terms_of(item.line) is some(terms)
    and is_allowed(item, terms, age)
}

spec fn may_send_all(items: [Item], packed: [Packed], order: Order, age: Int) -> Bool {
  packed.size == items.size and every at, item in items { may_send(item, packed[at], order, age) }
}

// Returns none until every item is ready.
pub fn Return.packed(self, order: Order, now: Moment) -> List<Packed>? {
  claim if result is some(all) {
    may_send_all(not_dropped(@items), all, order, @age_at(order, now))
  }

  claim if result is some(all) { order.has_room_for(all, order.in_transit.size) }
  claim (result is none) == @steps(order, now).any(each => each.1 is not :ready(_))

  var all = List<Packed>()
  steps = @steps(order, now)
  for at, (_, step) in steps {
    invariant all.size == at and every done in 0..at { steps[done].1 == :ready(all[done]) }

    :ready(packed) = step else return none
    all.push(packed)
  }

  all
}

// `after` is `before` with one more shipment, which is of just these items.
pub spec fn ships(items: [Item], id: Str, before: Order, after: Order, age: Int) -> Bool {
  opaque

  sent = after.in_transit.last() else return false
  after.in_transit == before.in_transit + [sent]
    and after.ledger == before.ledger
    and sent.return_id == id
    and may_send_all(not_dropped(items), sent.items, before, age)
}

// The policy's windows aren't judged on any later day, so the parcel may take as long as it needs.
pub fn Return.confirm(edit self, id: Str, edit order: Order, by: Str, now: Moment) {
  claim succeeds == (old @status is :open and (old self).packed(old order, now) is not none)
  claim if succeeds {
    @status is :confirmed and ships(@items, id, old order, order, @age_at(old order, now))
  }

  claim if succeeds { @history.last()?.at == now }
  claim @items == old @items and order.differs_only_in_transit(old order)

  @require_open()
  items = @packed(order, now) else fail error.conflict("an item isn't ready", code: "not_ready")
  order.hold(Shipment { return_id: id, items })
  @move_to(:confirmed, by, now)
}

// `now` is `was` once it has been received. With no inspection, its whole shipment is settled.
pub spec fn arrives(id: Str, was: Return, now: Return, before: Order, after: Order) -> Bool {
  opaque

  statement = now.settlement else return false
  sent = before.shipment_of(id) else return false
  made = now.inspection else return receives(before, after, id, sent.items, statement)
  is_true_record(made, was, sent, before) and any goods: List<Packed> {
    are_packed_as(accepted_items(was.items, made.verdicts), goods)
      and receives(before, after, id, goods, statement)
  }
}

// Its findings were judged as they'd have been when she confirmed, which was its last event.
spec fn is_true_record(made: Inspection, was: Return, sent: Shipment, order: Order) -> Bool {
  opaque

  was.history.last() is some(confirming)
    and are_judged_right(made.verdicts, was.items, order, was.age_at(order, confirming.at))
    and order.would_give(sent.items, made.declared_cents)
}

pub fn Return.receive(
  edit self,
  id: Str,
  edit order: Order,
  by: Str,
  now: Moment,
  findings: [Finding] = [],
) {
  claim succeeds == (old @status is :confirmed and (old self).takes(findings, old order))
  claim if succeeds {
    @status is :received and arrives(id, old self, self, old order, order)
  }

  claim if succeeds {
    match @inspection {
      none => findings.is_empty()
      some(made) => not findings.is_empty()
        and recorded(made.verdicts) == findings
        and made.by == by
        and made.at == now
    }
  }

  claim @items == old @items
  claim if succeeds { order.in_transit.size == old order.in_transit.size - 1 }
  claim if succeeds {
    @was_packed_by_current_rule == (old @was_packed_by_current_rule or not findings.is_empty())
  }

  if @status is not :confirmed { fail @wrong_status() }
  declared = order.shipped(id)
  if findings.is_empty() {
    @settlement = order.receive(id, declared)
    @inspection = none
  } else {
    verdicts = judge_all(findings, @items, order, @age_when_confirmed(order))
    declared_cents = order.due_for(declared)
    @settlement = order.receive(id, accepted_goods(@items, verdicts))
    @inspection = Inspection { by, at: now, declared_cents, verdicts }
  }

  @move_to(:received, by, now)
}

spec fn Return.takes(self, findings: [Finding], order: Order) -> Bool {
  findings.is_empty()
    or (@history.last() is some(confirming)
      and can_all_be_judged(findings, @items, order, @age_at(order, confirming.at)))
}

pub fn Return.cancel(edit self, id: Str, edit order: Order, by: Str, now: Moment) {
  claim succeeds == (old @status is :open | :confirmed)
  claim order.differs_only_in_transit(old order) and @settlement == old @settlement

  match @status {
    :open => {}
    :confirmed => _ = order.release(id)
    :received | :canceled => fail @wrong_status()
  }

  @move_to(:canceled, by, now)
}

fn Return.move_to(edit self, status: Status, by: Str, now: Moment) {
  @status = status
  @history.push(Event { status, by, at: now })

  // Its goods are packed as it's confirmed, and packed again if they're inspected.
  if status is :confirmed or @inspection is not none { @was_packed_by_current_rule = true }
}

fn Return.require_open(self) {
  if @status is not :open { fail @wrong_status() }
}

fn Return.wrong_status(self) -> error.Error {
  error.conflict("the return is {@status}", code: "wrong_status")
}

// When the return got its status.
pub fn Return.since(self) -> Moment { @history.last()?.at else panic("opening it is an event") }
