// The routes that are only for staff.
import server/http { Request, Response }
import server/verbs { Verbs }
import ./access { Agent }
import ./customer_routes { change_return }
import ./names { Id }

pub fn add_routes(edit router: http.Router<Text>) {
  router.write("POST /orders/:order_id/returns/:id/receive", receive)
}

fn receive(agent: Agent, request: Request, order_id: Id, id: Str) -> Response {
  change_return(agent.caller, request, order_id, id, (edit returning, edit order, tx) => {
    returning.receive(id, edit order, tx.user_id, tx.now)
  })
}
