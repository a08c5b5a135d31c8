// A return as callers see it.
import format { Flat }
import json { Json }
import ./exception { Decision, Plea, approves }
import ./finding { Finding }
import ./inspection { Inspection }
import ./interview { Facts }
import ./item { Packed }
import ./order { Order }
import ./policy { Condition, Packaging, Reason, Remedy }
import ./prompt { Prompt, next_prompt }
import ./returns { Event, Return, Status }
import ./statement { Statement, adds_up }

data ItemView {
  item: Int,
  sku: Text,
  name: Text,
  quantity: Int,
  reason: Reason?,
  condition: Condition?,
  packaging: Packaging?,
  remedy: Remedy?,
  replacement: Text?,
}

type ExceptionStatus = pending | approved | declined | lapsed

data ExceptionView {
  item: Int,
  exception: Int,
  sku: Text,
  status: ExceptionStatus,
  asked_for: Plea,
  answers: Facts,
  by: Text,
  at: Moment,
  decision: Decision?,
}

data PackingLine { sku: Text, quantity: Int, remedy: Remedy, text: Text }
data PackingList { reference: Text, lines: List<PackingLine> }

data FindingView { given: Flat<Finding>, outcome: Text, text: Text, choices: List<Remedy>? }
pub data InspectionView { by: Text, at: Moment, declared_cents: Int, findings: List<FindingView> }
pub InspectionView is Json

pub data ReturnView {
  id: Text,
  status: Status,
  next: Prompt?,
  items: List<ItemView>,
  exceptions: List<ExceptionView>,
  packing_list: PackingList?,
  amount: Statement?,
  inspection: InspectionView?,
  history: List<Event>,
}

pub ReturnView is Json

pub fn view_return(id: Str, returning: Return, order: Order, now: Moment) -> ReturnView {
  claim if returning.status is :received { result.amount == returning.settlement }
  claim if returning.status is not :received and result.amount is some(quote) { adds_up(quote) }

  var packing_list: PackingList? = none, amount: Statement? = none
  match returning.status {
    :open => if returning.packed(order, now) is some(items) {
      amount = order.quote(items, ahead: order.in_transit.size)
    }
    :confirmed => {
      place = order.place_in_transit(id)
      items = order.in_transit[place].items
      packing_list = PackingList {
        reference: id,
        lines: items.map(item => packing_line(item, order)),
      }

      amount = order.quote(items, ahead: place)
    }
    :received => amount = returning.settlement
    :canceled => {}
  }

  ReturnView {
    id,
    status: returning.status,
    next: next_prompt(returning, order, now),
    items: view_items(returning, order),
    exceptions: view_exceptions(returning, order),
    packing_list,
    amount,
    inspection: returning.inspection.map(view_inspection),
    history: returning.history,
  }
}

fn view_items(returning: Return, order: Order) -> List<ItemView> {
  var views = List<ItemView>()
  for number, item in returning.items {
    if item.is_dropped { continue }
    line = order.sale.lines[item.line]
    views.push(ItemView {
      item: number,
      sku: line.sku,
      name: line.name,
      quantity: item.quantity,
      reason: item.facts.reason,
      condition: item.facts.condition,
      packaging: item.facts.packaging,
      remedy: item.remedy,
      replacement: item.replacement,
    })
  }

  views
}

// Every exception that was asked for, even on an item that has been dropped since.
fn view_exceptions(returning: Return, order: Order) -> List<ExceptionView> {
  claim every view in result { (view.status is :approved) == stands(view, returning) }

  var views = List<ExceptionView>()
  for item_number, item in returning.items {
    for number, exception in item.exceptions {
      views.push(ExceptionView {
        item: item_number,
        exception: number,
        sku: order.sale.lines[item.line].sku,
        status: match exception.decision {
          some(decision) if not decision.is_approved => :declined
          some(_) => if exception.applies_to(item.facts) { :approved } else { :lapsed }
          none => if returning.is_pending(item, exception) { :pending } else { :lapsed }
        },
        asked_for: exception.plea,
        answers: exception.facts,
        by: exception.by,
        at: exception.at,
        decision: exception.decision,
      })
    }
  }

  views
}

// The exception that this shows gives its item the remedy that was asked for.
spec fn stands(view: ExceptionView, returning: Return) -> Bool {
  returning.items.get(view.item) is some(item)
    and item.exceptions.get(view.exception) is some(exception)
    and approves(exception, view.asked_for.remedy, item.facts)
}

pub fn view_inspection(inspection: Inspection) -> InspectionView {
  findings = inspection.verdicts.map(verdict => FindingView {
    given: Flat(verdict.finding),
    outcome: verdict.outcome.name,
    text: verdict.text,
    choices: if verdict.outcome is :refused(choices) { choices } else { none },
  })

  InspectionView {
    by: inspection.by,
    at: inspection.at,
    declared_cents: inspection.declared_cents,
    findings,
  }
}

fn packing_line(item: Packed, order: Order) -> PackingLine {
  line = order.sale.lines[item.line]
  var text = "{item.quantity} × {line.name}"
  if item.has_packaging { text += ", in the original packaging" }
  text += ", for {item.remedy.name}"
  if item.replacement is some(replacement) { text += " ({replacement})" }
  PackingLine { sku: line.sku, quantity: item.quantity, remedy: item.remedy, text }
}
