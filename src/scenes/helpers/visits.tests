// The steps of a return, and what she and the agent say in them.
import server/scenarios { Reply, TestClient, day, wait }
import ./orders { clothes_buyer, sale_of }
import ./terms { agent }

// Her answers for an item. Those that she could confirm choose a refund.
pub const faulty = `{"reason": "faulty", "remedy": "refund"}`
pub const unwanted = `{"reason": "changed_mind", "condition": "unused", "remedy": "refund"}`

// The standard policy asks about the packaging, and so does a request for an exception.
pub const unwanted_and_sealed =
  `{"reason": "changed_mind", "condition": "unused", "packaging": "sealed", "remedy": "refund"}`

pub const used_poor_fit = `{"reason": "poor_fit", "condition": "used", "packaging": "opened"}`

pub const used_change_of_mind =
  `{"reason": "changed_mind", "condition": "used", "packaging": "opened"}`

// Requests for an exception.
pub const discount_plea = `{"remedy": "refund", "keeps_discount": true, "note": "Worn once"}`
pub const late_plea = `{"remedy": "refund", "note": "I was away"}`

// The fields of a finding.
pub const found_missing = `"item": 0, "is_missing": true`
pub const found_unwanted = `"item": 0, "reason": "changed_mind", "condition": "unused"`

// A return, and the customer whose it is.
pub data Visit { client: TestClient, path: Text }

pub fn open_return(client: TestClient, items: Str) -> Visit {
  opened = client.post("/orders/{client.name}/returns", "\{\"items\": {items}}")
  expect opened.status() == 201
  Visit { client, path: "/orders/{client.name}/returns/{opened.text_at("id")}" }
}

pub fn Visit.show(self) -> Reply { @client.get(@path) }

pub fn Visit.answer(self, item: Int, answers: Str) -> Reply {
  @client.patch("{@path}/items/{item}", answers)
}

pub fn Visit.post(self, step: Str) -> Reply { @client.post("{@path}/{step}", "") }

pub fn Visit.plead(self, item: Int, asked: Str) -> Reply {
  @client.post("{@path}/items/{item}/exceptions", asked)
}

pub fn Visit.decide(
  self,
  by: TestClient,
  item: Int,
  is_approved: Bool,
  exception: Int = 0,
) -> Reply {
  decision = "\{\"is_approved\": {is_approved}, \"note\": \"Seen for {@client.name}\"}"
  by.post("{@path}/items/{item}/exceptions/{exception}/decision", decision)
}

pub fn Visit.receive(self) -> Reply { agent().post("{@path}/receive", "") }

// A body with these findings. Each is given as its fields, and gets a note.
pub fn findings_of(findings: [Str]) -> Text {
  noted = findings.map(fields => "\{\"note\": \"Seen\", {fields}}")
  "\{\"findings\": [{noted.join(",")}]}"
}

pub fn Visit.inspect(self, findings: [Str]) -> Reply {
  agent().post("{@path}/receive", findings_of(findings))
}

pub fn Visit.preview(self, findings: [Str]) -> Reply {
  agent().post("{@path}/receive/preview", findings_of(findings))
}

// A return of one unit of each product, with the same answers for all, that's ready to confirm.
pub fn answered(client: TestClient, skus: [Str], answers: Str) -> Visit {
  items = skus.map(sku => "\{\"sku\": \"{sku}\"}")
  visit = open_return(client, "[{items.join(",")}]")
  for item in 0..skus.size { expect visit.answer(item, answers).status() == 200 }
  visit
}

pub fn confirmed(client: TestClient, skus: [Str], answers: Str) -> Visit {
  visit = answered(client, skus, answers)
  expect visit.post("confirm").status() == 200
  visit
}

// Sends back one of each in a return, which has to be settled as it was quoted.
pub fn send_back(client: TestClient, skus: [Str], answers: Str = unwanted_and_sealed) -> Reply {
  visit = confirmed(client, skus, answers)
  (quoted, settled) = (visit.show(), visit.receive())
  expect settled.json_at("amount") == quoted.json_at("amount")
  settled
}

// A return of a 90.00 coat that was delivered `days` ago, under the clothes policy.
pub fn coat_return(days: Int, answers: Str) -> Visit {
  ann = clothes_buyer("ann", sale_of([("coat", 9000, 1)], [], 9000))
  wait(day * days)
  answered(ann, ["coat"], answers)
}

// Has the first item's refund approved by exception, and confirms the return.
pub fn confirm_by_exception(visit: Visit, asked: Str) -> Reply {
  _ = visit.plead(0, asked)
  _ = visit.decide(agent(), 0, true)
  _ = visit.answer(0, `{"remedy": "refund"}`)
  visit.post("confirm")
}
