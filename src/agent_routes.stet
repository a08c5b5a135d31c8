// The routes that are only for staff.
import json { Json }
import server/http { Request, Response }
import server/verbs { Verbs }
import ./access { Agent }
import ./customer_routes { change_return }
import ./exception { Decision, Note }
import ./finding { Finding }
import ./names { Id }
import ./return_view { InspectionView, view_inspection }
import ./returns { Queue }
import ./state { database }
import ./statement { Statement }

pub fn add_routes(edit router: http.Router<Text>) {
  router.read("GET /returns", list_queue)
  router.write(
    "POST /orders/:order_id/returns/:id/items/:item/exceptions/:exception/decision",
    decide,
  )

  // The most findings, with every character of their texts escaped, come to about 900 KB.
  router.with(http.Options { max_body: 1 << 20 }, group => {
    group.write("POST /orders/:order_id/returns/:id/receive", receive)
    group.read("POST /orders/:order_id/returns/:id/receive/preview", preview)
  })
}

type PageSize = Int where 1 <= it <= 200
data Listing is http.Query { queue: Queue, from: Text = "", limit: PageSize = 50 }

data Queued { order: Text, id: Text, since: Moment }
data QueuePage { returns: List<Queued>, next: Text? }
QueuePage is Json { writes_null = true }

// Oldest first.
fn list_queue(agent: Agent, request: Request, listing: Listing) -> QueuePage {
  database.read(request, state => {
    rows = state.returns.all_by(it => it.queue).under(listing.queue.name)
    page = rows.page<Queued>(listing.from, listing.limit, ((order, id), _) => {
      Queued {
        order,
        id,
        since: access.viewer_for(agent.caller, order).find_return(state, id).since(),
      }
    })

    QueuePage { returns: page.items, next: page.next }
  })
}

type Findings = List<Finding> where it.size <= 200
data Receipt is Json { findings: Findings = [] }

// The body is optional.
fn findings_in(body: http.Body, receipt: http.Later<Receipt>) -> List<Finding> {
  if body.bytes.is_empty() { [] } else { receipt.read().findings }
}

fn receive(
  agent: Agent,
  request: Request,
  order_id: Id,
  id: Str,
  body: http.Body,
  receipt: http.Later<Receipt>,
) -> Response {
  findings = findings_in(body, receipt)
  change_return(agent.caller, request, order_id, id, (key, edit returning, edit order, tx) => {
    returning.receive(key, edit order, access.staff_name(tx), tx.now, findings)
  })
}

data Preview is Json { amount: Statement?, inspection: InspectionView? }

// Receives copies of the rows, so it can't differ from receiving them.
fn preview(
  agent: Agent,
  request: Request,
  order_id: Id,
  id: Str,
  body: http.Body,
  receipt: http.Later<Receipt>,
) -> Preview {
  (findings, now) = (findings_in(body, receipt), Clock.now())
  database.read(request, state => {
    viewer = access.viewer_for(agent.caller, order_id)
    var order = viewer.order(state), returning = viewer.find_return(state, id)
    returning.receive(id, edit order, agent.caller.id, now, findings)
    Preview { amount: returning.settlement, inspection: returning.inspection.map(view_inspection) }
  })
}

data NewDecision is Json { is_approved: Bool, note: Note }

fn decide(
  agent: Agent,
  request: Request,
  order_id: Id,
  id: Str,
  item: Int,
  exception: Int,
  new: NewDecision,
) -> Response {
  change_return(agent.caller, request, order_id, id, (_, edit returning, _, tx) => {
    decision = Decision { is_approved: new.is_approved, note: new.note, by: tx.user_id, at: tx.now }
    returning.decide(item, exception, decision)
  })
}
