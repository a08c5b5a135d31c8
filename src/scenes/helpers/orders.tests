// The orders that scenes load, and their customers.
import server/scenarios { TestClient, as_user }
import ./terms { clothes_policy, load_policy, load_policy_for_used_goods, shop }

// A suit for 80.00 and socks for 20.00, delivered on the day that a scene starts.
pub const sale = """
  \{"delivered_on": "2027-03-01", "paid_cents": 10000, "offers": ["suit", "socks"], "lines": [
    \{"sku": "jacket", "name": "Jacket", "price_cents": 6000, "quantity": 1, "policy": "standard"},
    \{"sku": "trousers", "name": "Trousers", "price_cents": 4000, "quantity": 1, "policy": "standard"},
    \{"sku": "socks", "name": "Socks", "price_cents": 1000, "quantity": 3, "policy": "standard"}
  ]}
  """

// The same, with 9.00 off the total.
pub fn sale_with_spend_offer() -> Text {
  sale.replace(`"socks"]`, `"socks", "spend"]`).replace("10000", "9100")
}

// An order's body. Each of the goods is a sku, its price and its quantity.
pub fn sale_of(goods: [(Str, Int, Int)], offers: [Str], paid_cents: Int) -> Text {
  lines = goods.map(((sku, price, quantity)) => {
    """
      \{"sku": "{sku}", "name": "{sku}", "price_cents": {price}, "quantity": {quantity},
        "policy": "standard"}
      """
  })

  """
    \{"delivered_on": "2027-03-01", "paid_cents": {paid_cents}, "lines": [{lines.join(",")}],
      "offers": [{offers.map(id => "\"{id}\"").join(",")}]}
    """
}

pub fn sale_without_offers(goods: [(Str, Int, Int)]) -> Text {
  sale_of(goods, [], goods.sum(((_, price, quantity)) => price * quantity))
}

pub fn suit_sale() -> Text {
  sale_of([("jacket", 6000, 1), ("trousers", 4000, 1)], ["suit"], 8000)
}

// The order's body, with a restocking percentage.
pub fn with_percent(body: Str, percent: Str) -> Text {
  body.replace(`"paid_cents"`, "\"restocking_percent\": {percent}, \"paid_cents\"")
}

pub const coat_boots_socks: List<(Str, Int, Int)> = [
  ("coat", 9000, 1),
  ("boots", 5000, 1),
  ("socks", 400, 1),
]

// Issues a key for the order, and returns the customer who holds it.
pub fn key_holder(order_id: Str) -> TestClient {
  as_user(order_id).with_login(shop().post("/orders/{order_id}/key", ""), token_at: "key")
}

// Loads an order, and returns its customer.
pub fn customer(order_id: Str, body: Str = sale) -> TestClient {
  expect shop().put("/orders/{order_id}", body).status() == 201
  key_holder(order_id)
}

// A customer whose order is under the clothes policy.
pub fn clothes_buyer(order_id: Str, body: Str) -> TestClient {
  load_policy(clothes_policy)
  customer(order_id, body)
}

// A customer who bought just the suit, under the clothes policy with credit for used goods.
pub fn suit_buyer(name: Str) -> TestClient {
  load_policy_for_used_goods()
  customer(name, suit_sale())
}

pub fn order_total(client: TestClient, field: Str) -> Int {
  client.get("/orders/{client.name}").int_at(field)
}
