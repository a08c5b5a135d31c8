// The routes that are only for staff.
import json { Json }
import server/http { Request, Response }
import server/verbs { Verbs }
import ./access { Agent }
import ./customer_routes { change_return }
import ./exception { Decision, Note }
import ./names { Id }

pub fn add_routes(edit router: http.Router<Text>) {
  router.write("POST /orders/:order_id/returns/:id/receive", receive)
  router.write(
    "POST /orders/:order_id/returns/:id/items/:item/exceptions/:exception/decision",
    decide,
  )
}

fn receive(agent: Agent, request: Request, order_id: Id, id: Str) -> Response {
  change_return(agent.caller, request, order_id, id, (edit returning, edit order, tx) => {
    returning.receive(id, edit order, tx.user_id, tx.now)
  })
}

data NewDecision is Json { is_approved: Bool, note: Note }

fn decide(
  agent: Agent,
  request: Request,
  order_id: Id,
  id: Str,
  item: Int,
  exception: Int,
  new: NewDecision,
) -> Response {
  change_return(agent.caller, request, order_id, id, (edit returning, _, tx) => {
    decision = Decision { is_approved: new.is_approved, note: new.note, by: tx.user_id, at: tx.now }
    returning.decide(item, exception, decision)
  })
}
