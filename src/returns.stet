// A return: the items that a customer wants to send back from one order, and how far she has got.
import error
import json { Json }
import ./item { Answers, Item, Step }
import ./names { Id }
import ./order { Order }
import ./tally { Quantity }

pub type Status = open

// Who gave the return a status, and when.
pub data Event { status: Status, by: Text, at: Moment }
pub Event is Json

pub data Return { status: Status, items: List<Item>, history: List<Event> }

pub data Wanted { sku: Id, quantity: Quantity = 1 }
pub Wanted is Json

// A product may be listed more than once, so that its units can have different reasons.
pub fn Return.open(order: Order, wanted: [Wanted], by: Str, now: Moment) -> Return {
  var items = List<Item>()
  for at, each in wanted {
    line = order.sale.lines.find_where(line => line.sku == each.sku)
      else fail error.new(422, "items[{at}] isn't in the order", code: "unknown_sku")
    items.push(Item { line, quantity: each.quantity })
  }

  for item in items {
    if units_of(items, item.line) > order.units_left(item.line) {
      fail error.conflict("the order doesn't have that many left to return", code: "too_many")
    }
  }

  Return { status: :open, items, history: [Event { status: :open, by, at: now }] }
}

fn units_of(items: [Item], line: Size) -> Int {
  items.sum(item => if item.line == line and not item.is_dropped { Int(item.quantity) } else { 0 })
}

pub fn Return.answer(edit self, number: Int, answers: Answers, order: Order, now: Moment) {
  item = @open_item(number)
  @items[number] = item.with_answers(answers, order.policy_for(item.line), order.age(now))
}

pub fn Return.drop_item(edit self, number: Int) {
  _ = @open_item(number)
  if @items.count(item => not item.is_dropped) == 1 {
    fail error.conflict("a return needs an item", code: "last_item")
  }

  @items[number].is_dropped = true
}

// An item that can still be changed.
fn Return.open_item(self, number: Int) -> Item {
  item = error.found(@items.get(number))
  if item.is_dropped { fail error.not_found() }
  item
}

// What each item that hasn't been dropped needs next, with its number.
pub fn Return.steps(self, order: Order, now: Moment) -> List<(Int, Step)> {
  var steps = List<(Int, Step)>()
  for number, item in @items {
    if item.is_dropped { continue }
    steps.push((number, item.step(order.policy_for(item.line), order.age(now))))
  }

  steps
}
