// A return as callers see it.
import json { Json }
import ./order { Order }
import ./policy { Condition, Packaging, Reason, Remedy }
import ./prompt { Prompt, next_prompt }
import ./returns { Event, Return, Status }

data ItemView {
  item: Int,
  sku: Text,
  name: Text,
  quantity: Int,
  reason: Reason?,
  condition: Condition?,
  packaging: Packaging?,
  remedy: Remedy?,
  replacement: Text?,
}

pub data ReturnView {
  id: Text,
  status: Status,
  next: Prompt?,
  items: List<ItemView>,
  history: List<Event>,
}

pub ReturnView is Json

pub fn view_return(id: Str, returning: Return, order: Order, now: Moment) -> ReturnView {
  ReturnView {
    id,
    status: returning.status,
    next: next_prompt(returning, order, now),
    items: view_items(returning, order),
    history: returning.history,
  }
}

fn view_items(returning: Return, order: Order) -> List<ItemView> {
  var views = List<ItemView>()
  for number, item in returning.items {
    if item.is_dropped { continue }
    line = order.sale.lines[item.line]
    views.push(ItemView {
      item: number,
      sku: line.sku,
      name: line.name,
      quantity: item.quantity,
      reason: item.facts.reason,
      condition: item.facts.condition,
      packaging: item.facts.packaging,
      remedy: item.remedy,
      replacement: item.replacement,
    })
  }

  views
}
