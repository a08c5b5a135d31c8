// Who may call each route, and what one customer can learn of another.
import server/access_test { Customer }
import server/request_search
import server/scenarios { anonymous }
import server/two_worlds
import ./helpers/orders { customer, key_holder, sale, with_percent }
import ./helpers/terms { agent, shop, standard_policy, suit_offer, with_server }
import ./helpers/visits {
  Visit, answered, confirmed, discount_plea, faulty, found_missing, unwanted_and_sealed,
  used_poor_fit,
}

with scenarios

// One order, with a return at each stage. The next two tests find every route by themselves.
fn set_up_customer(name: Str) -> Customer {
  holder = customer(name, with_percent(sale, "10").replace("Socks", "Socks for {name}"))
  _ = confirmed(holder, ["socks"], faulty).receive()
  inspected = confirmed(holder, ["socks", "socks"], faulty)
  findings = [found_missing, `"item": 1, "remedy": "exchange", "replacement": "Blue"`]
  _ = inspected.preview(findings)
  _ = inspected.inspect(findings)
  _ = confirmed(holder, ["socks"], unwanted_and_sealed)
  _ = answered(holder, ["socks"], unwanted_and_sealed).post("cancel")
  _ = answered(holder, ["socks"], unwanted_and_sealed)

  visit = answered(holder, ["trousers", "jacket", "socks"], used_poor_fit)
  _ = visit.plead(0, discount_plea)
  _ = visit.plead(1, `{"remedy": "credit", "keeps_discount": false, "note": "A gift"}`)
  _ = visit.decide(agent(), 0, true)
  _ = holder.delete("{visit.path}/items/2")
  Customer {
    people: [holder],
    staff: [shop(), agent()],
    staff_only: [
      "/policies/*",
      "/offers/*",
      "PUT /orders/:order_id",
      "/orders/:order_id/key",
      "/returns",
      "/orders/:order_id/returns/:id/receive",
      "/orders/:order_id/returns/:id/receive/preview",
      "/orders/:order_id/returns/:id/items/:item/exceptions/:exception/decision",
    ],
  }
}

// Trying every word in each of these routes' many inputs takes minutes, so the scene sends them.
const item_routes: List<Str> = [
  "PATCH /orders/:order_id/returns/:id/items/:item",
  "DELETE /orders/:order_id/returns/:id/items/:item",
  "POST /orders/:order_id/returns/:id/items/:item/exceptions",
  "POST /orders/:order_id/returns/:id/items/:item/exceptions/:exception/decision",
]

test "a key opens its own order, until it's replaced" {
  with_server(() => {
    (ann, _) = (customer("ann"), customer("bo"))
    expect ann.get("/orders/ann").status() == 200
    expect ann.get("/orders/bo").status() == 404
    expect agent().get("/orders/bo").status() == 200
    expect anonymous().get("/orders/ann").status() == 401

    expect key_holder("ann").get("/orders/ann").status() == 200
    expect ann.get("/orders/ann").status() == 401
    expect shop().post("/orders/cy/key", "").status() == 404
  })
}

test "neither a customer nor an agent can do the shop's work" {
  with_server(() => {
    for caller in [customer("ann"), agent()] {
      expect caller.put("/policies/standard", standard_policy).status() == 403
      expect caller.put("/offers/suit", suit_offer).status() == 403
      expect caller.put("/orders/new", sale).status() == 403
      expect caller.post("/orders/ann/key", "").status() == 403
    }
  })
}

test "each route keeps customers apart" {
  set_time_limit(5m)
  access_test.run(with_server, set_up_customer)
}

test "nobody else can tell that she has an order, or what she has said about it" {
  set_time_limit(5m)
  two_worlds.run(with_server, worlds => {
    bo = customer("bo")
    hers = worlds.secretly(owner: shop(), outsiders: [bo, anonymous()], () => {
      answered(customer("ann"), ["jacket"], used_poor_fit).plead(0, discount_plea)
    })

    for client in [bo, anonymous()] {
      for order in ["ann", "bo"] {
        visit = Visit { client, path: "/orders/{order}/returns/{hers.text_at("id")}" }
        _ = visit.answer(0, faulty)
        _ = visit.plead(0, discount_plea)
        _ = visit.decide(client, 0, true)
        _ = client.delete("{visit.path}/items/0")
        for step in ["confirm", "receive/preview", "receive", "cancel"] { _ = visit.post(step) }
      }
    }
  }, except: item_routes)
}

test "no sequence of requests breaks a rule" (seed: request_search.Seed) {
  set_time_limit(5m)
  request_search.run(with_server, seed, set_up_customer)
}
