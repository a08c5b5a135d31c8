// The callers and the shop's data that the scenes share.
import server/scenarios { Reply, TestClient, as_user }

pub const staff_settings: List<Text> = [
  "SHOP_TOKENS=till:[REDACTED]till", "AGENT_TOKENS=agent:[REDACTED]agent",
]

fn staff(name: Str) -> TestClient {
  as_user(name).with_header("authorization", "Bearer [REDACTED]{name}")
}

pub fn shop() -> TestClient { staff("till") }
pub fn agent() -> TestClient { staff("agent") }

pub const standard_policy = """
  \{"rules": [
    \{"reasons": ["faulty", "damaged_in_transit", "wrong_item"], "within_days": 365,
      "remedies": ["repair", "exchange", "credit", "refund"]},
    \{"reasons": ["poor_fit", "changed_mind"], "within_days": 30, "conditions": ["unused"],
      "packaging": ["sealed", "opened"], "remedies": ["exchange", "refund"]},
    \{"reasons": ["poor_fit", "changed_mind"], "within_days": 60, "conditions": ["unused"],
      "remedies": ["credit"]}
  ]}
  """

// The policy in README.md.
pub const clothes_policy = """
  \{"rules": [
    \{"reasons": ["faulty"], "within_days": 365, "remedies": ["repair", "exchange", "refund"]},
    \{"reasons": ["poor_fit", "changed_mind"], "within_days": 30, "conditions": ["unused"],
      "remedies": ["exchange", "credit", "refund"]}
  ]}
  """

pub const suit_offer = """
  \{"title": "Suit deal", "deal": \{"type": "bundle", "price_cents": 8000,
    "members": [\{"sku": "jacket"}, \{"sku": "trousers"}]}}
  """

pub fn load_terms() {
  socks =
    `{"title": "3 for 2", "deal": {"type": "multibuy", "sku": "socks", "buy": 3, "pay_for": 2}}`
  spend = `{"type": "spend", "threshold_cents": 9000, "saving": {"cents_off": 900}}`
  expect shop().put("/policies/standard", standard_policy).status() == 200
  expect shop().put("/offers/suit", suit_offer).status() == 200
  expect shop().put("/offers/socks", socks).status() == 200
  expect shop().put("/offers/spend", "\{\"title\": \"9 off 90\", \"deal\": {spend}}").status()
    == 200
}

// A suit for 80.00 and socks for 20.00, delivered on the day that a scene starts.
pub const sale = """
  \{"delivered_on": "2027-03-01", "paid_cents": 10000, "offers": ["suit", "socks"], "lines": [
    \{"sku": "jacket", "name": "Jacket", "price_cents": 6000, "quantity": 1, "policy": "standard"},
    \{"sku": "trousers", "name": "Trousers", "price_cents": 4000, "quantity": 1, "policy": "standard"},
    \{"sku": "socks", "name": "Socks", "price_cents": 1000, "quantity": 3, "policy": "standard"}
  ]}
  """

// The same, with 9.00 off the total.
pub fn sale_with_spend_offer() -> Text {
  sale.replace(`"socks"]`, `"socks", "spend"]`).replace("10000", "9100")
}

// Issues a key for the order, and returns the customer who holds it.
pub fn key_holder(order_id: Str) -> TestClient {
  as_user(order_id).with_login(shop().post("/orders/{order_id}/key", ""), token_at: "key")
}

pub fn customer(order_id: Str, body: Str = sale) -> TestClient {
  expect shop().put("/orders/{order_id}", body).status() == 201
  key_holder(order_id)
}

// A return, and the customer whose it is.
pub data Visit { client: TestClient, path: Text }

pub fn open_return(client: TestClient, items: Str) -> Visit {
  opened = client.post("/orders/{client.name}/returns", "\{\"items\": {items}}")
  expect opened.status() == 201
  Visit { client, path: "/orders/{client.name}/returns/{opened.text_at("id")}" }
}

pub fn Visit.show(self) -> Reply { @client.get(@path) }

pub fn Visit.answer(self, item: Int, answers: Str) -> Reply {
  @client.patch("{@path}/items/{item}", answers)
}

pub fn Visit.post(self, step: Str) -> Reply { @client.post("{@path}/{step}", "") }

pub const unwanted =
  `{"reason": "changed_mind", "condition": "unused", "packaging": "sealed", "remedy": "refund"}`

pub const faulty = `{"reason": "faulty", "remedy": "refund"}`

// A return of one unit of each product, with the same answers for all, that's ready to confirm.
pub fn answered(client: TestClient, skus: [Str], answers: Str) -> Visit {
  items = skus.map(sku => "\{\"sku\": \"{sku}\"}")
  visit = open_return(client, "[{items.join(",")}]")
  for item in 0..skus.size { expect visit.answer(item, answers).status() == 200 }
  visit
}

pub fn confirmed(client: TestClient, skus: [Str], answers: Str) -> Visit {
  visit = answered(client, skus, answers)
  expect visit.post("confirm").status() == 200
  visit
}

pub fn Visit.receive(self) -> Reply { agent().post("{@path}/receive", "") }

// A body with these findings. Each is given as its fields, and gets a note.
pub fn findings_of(findings: [Str]) -> Text {
  noted = findings.map(fields => "\{\"note\": \"Seen\", {fields}}")
  "\{\"findings\": [{noted.join(",")}]}"
}

pub fn Visit.inspect(self, findings: [Str]) -> Reply {
  agent().post("{@path}/receive", findings_of(findings))
}

pub fn Visit.preview(self, findings: [Str]) -> Reply {
  agent().post("{@path}/receive/preview", findings_of(findings))
}

pub fn Visit.plead(self, item: Int, plea: Str) -> Reply {
  @client.post("{@path}/items/{item}/exceptions", plea)
}

pub fn Visit.decide(self, by: TestClient, item: Int, is_approved: Bool) -> Reply {
  decision = "\{\"is_approved\": {is_approved}, \"note\": \"Seen for {@client.name}\"}"
  by.post("{@path}/items/{item}/exceptions/0/decision", decision)
}

// Loads an offer, with its id for a title.
pub fn load_offer(id: Str, deal: Str) {
  expect shop().put("/offers/{id}", "\{\"title\": \"{id}\", \"deal\": {deal}}").status() == 200
}

// An order's body. Each of the goods is a sku, its price and its quantity.
pub fn sale_of(goods: [(Str, Int, Int)], offers: [Str], paid_cents: Int) -> Text {
  lines = goods.map(((sku, price, quantity)) => {
    """
      \{"sku": "{sku}", "name": "{sku}", "price_cents": {price}, "quantity": {quantity},
        "policy": "standard"}
      """
  })

  """
    \{"delivered_on": "2027-03-01", "paid_cents": {paid_cents}, "lines": [{lines.join(",")}],
      "offers": [{offers.map(id => "\"{id}\"").join(",")}]}
    """
}

// The order's body, with a restocking percentage.
pub fn with_percent(body: Str, percent: Str) -> Text {
  body.replace(`"paid_cents"`, "\"restocking_percent\": {percent}, \"paid_cents\"")
}
