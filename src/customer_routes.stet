// The routes that a customer uses on her order. Staff may use them on her behalf.
import server/http { Request, SignedIn }
import server/verbs { Verbs }
import ./access
import ./names { Id }
import ./order_view { OrderView, view_order }
import ./state { database }

pub fn add_routes(edit router: http.Router<Text>) {
  router.read("GET /orders/:order_id", show_order)
}

fn show_order(caller: SignedIn<Text>, request: Request, order_id: Id) -> OrderView {
  database.read(
    request,
    state => view_order(order_id, access.viewer_for(caller, order_id).order(state)),
  )
}
