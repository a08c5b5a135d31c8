// The server that a scene runs, its staff, and the policies and offers that the shop loads.
import server/scenarios { TestClient, as_user }
import ../../main

// Runs the real server on a simulated network, disk and clock, with the standard terms loaded.
pub fn with_server(scene: fn()) {
  scenarios.run(main.main, settings: staff_settings, () => {
    load_terms()
    scene()
  })
}

const staff_settings: List<Text> = [
  "SHOP_TOKENS=till:[REDACTED]till", "AGENT_TOKENS=al:[REDACTED]al",
]

fn staff(name: Str) -> TestClient {
  as_user(name).with_header("authorization", "Bearer [REDACTED]{name}")
}

pub fn shop() -> TestClient { staff("till") }
pub fn agent() -> TestClient { staff("al") }

pub const standard_policy = """
  \{"rules": [
    \{"reasons": ["faulty", "damaged_in_transit", "wrong_item"], "within_days": 365,
      "remedies": ["repair", "exchange", "credit", "refund"]},
    \{"reasons": ["poor_fit", "changed_mind"], "within_days": 30, "conditions": ["unused"],
      "packaging": ["sealed", "opened"], "remedies": ["exchange", "refund"]},
    \{"reasons": ["poor_fit", "changed_mind"], "within_days": 60, "conditions": ["unused"],
      "remedies": ["credit"]}
  ]}
  """

// The policy in README.md.
pub const clothes_policy = """
  \{"rules": [
    \{"reasons": ["faulty"], "within_days": 365, "remedies": ["repair", "exchange", "refund"]},
    \{"reasons": ["poor_fit", "changed_mind"], "within_days": 30, "conditions": ["unused"],
      "remedies": ["exchange", "credit", "refund"]}
  ]}
  """

pub const suit_offer = """
  \{"title": "Suit deal", "deal": \{"type": "bundle", "price_cents": 8000,
    "members": [\{"sku": "jacket"}, \{"sku": "trousers"}]}}
  """

pub const twenty_off = `{"type": "spend", "threshold_cents": 10000, "saving": {"cents_off": 2000}}`

fn load_terms() {
  socks =
    `{"title": "3 for 2", "deal": {"type": "multibuy", "sku": "socks", "buy": 3, "pay_for": 2}}`
  spend = `{"type": "spend", "threshold_cents": 9000, "saving": {"cents_off": 900}}`
  load_policy(standard_policy)
  expect shop().put("/offers/suit", suit_offer).status() == 200
  expect shop().put("/offers/socks", socks).status() == 200
  expect shop().put("/offers/spend", "\{\"title\": \"9 off 90\", \"deal\": {spend}}").status()
    == 200
}

// Loads the policy that every line of the tests' orders names.
pub fn load_policy(policy: Str) {
  expect shop().put("/policies/standard", policy).status() == 200
}

// The clothes policy, with credit for used goods.
pub fn load_policy_for_used_goods() {
  rule = """
    \{"reasons": ["poor_fit", "changed_mind"], "within_days": 30, "conditions": ["used"],
      "remedies": ["credit"]}
    """

  load_policy("{clothes_policy.trim_suffix("]}")}, {rule}]}")
}

// Loads an offer, with its id for a title.
pub fn load_offer(id: Str, deal: Str) {
  expect shop().put("/offers/{id}", "\{\"title\": \"{id}\", \"deal\": {deal}}").status() == 200
}

pub fn load_bundle(id: Str, skus: [Str], price_cents: Int) {
  members = skus.map(sku => "\{\"sku\": \"{sku}\"}").join(",")
  load_offer(
    id,
    "\{\"type\": \"bundle\", \"price_cents\": {price_cents}, \"members\": [{members}]}",
  )
}
