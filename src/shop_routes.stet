// The routes by which the shop loads its data.
import codec
import error
import json
import server/auth
import server/http { Request, Response }
import server/private_rows { Private }
import server/verbs { Verbs }
import ./access { Shop }
import ./names { Id }
import ./offer { Offer }
import ./order { Order, Sale }
import ./order_view { view_order }
import ./policy { Policy }
import ./state { OrderKey, State, database }

pub fn add_routes(edit router: http.Router<Text>) {
  // allow(mass-assignment): every field of a policy is the shop's to set
  router.write("PUT /policies/:id", put_policy)

  // allow(mass-assignment): so is every field of an offer
  router.write("PUT /offers/:id", put_offer)

  // allow(mass-assignment): and of a sale
  router.write("PUT /orders/:order_id", put_order)
  router.write("POST /orders/:order_id/key", issue_key)
}

fn put_policy(shop: Shop, request: Request, id: Id, policy: Policy) -> Response {
  database.write(request, shop.caller, (state, _) => {
    state.policies.put(id, policy)
    http.json_of(200, policy)
  })
}

fn put_offer(shop: Shop, request: Request, id: Id, offer: Offer) -> Response {
  database.write(request, shop.caller, (state, _) => {
    state.offers.put(id, offer)
    http.json_of(200, offer)
  })
}

// An order can be sent again, but can't be changed, since money may have been given back on it.
fn put_order(shop: Shop, request: Request, order_id: Id, sale: Sale) -> Response {
  database.write(request, shop.caller, (state, _) => {
    if state.orders.has(order_id) {
      viewer = access.viewer_for(shop.caller, order_id)
      order = viewer.order(state)
      if order.sale != sale {
        fail error.conflict("an order can't be changed", code: "order_exists")
      }

      return http.json_of(200, view_order(order_id, order, viewer.statuses(state)))
    }

    order = new_order(state, sale)
    response = http.json_of(201, view_order(order_id, order, []))
    state.orders.insert(order_id, Private(order_id, order))
    response
  })
}

fn new_order(state: State, sale: Sale) -> Order {
  var offers = List<Offer>(), policies = Map<Text, Policy>()
  for at, id in sale.offers {
    offers.push(
      state.offers.get(id)
        else fail error.new(422, "offers[{at}] hasn't been loaded", code: "unknown_offer")
    )
  }

  for at, line in sale.lines {
    policies[line.policy] = state.policies.get(line.policy)
      else fail error.new(422, "lines[{at}].policy hasn't been loaded", code: "unknown_policy")
  }

  Order(sale, offers, policies)
}

// The shop passes the key on to its customer. It replaces any that the order had.
fn issue_key(shop: Shop, request: Request, order_id: Id) -> Response {
  token = auth.new_token()
  database.write(request, shop.caller, (state, _) => {
    if not state.orders.has(order_id) { fail error.not_found() }
    state.keys.put(order_id, OrderKey { hash: codec.hex(token.hash) })
    http.json(201, json.object().put("order", order_id).finish()).with_token("key", token)
  })
}
