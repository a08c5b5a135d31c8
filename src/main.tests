// These tests run the real server on a simulated network, disk and clock.
import server/scenarios { TestClient, anonymous, as_user }

with scenarios

fn with_server(scene: fn()) {
  scenarios.run(main, settings: ["SHOP_TOKENS=till:[REDACTED]till"], scene)
}

fn staff(name: Str) -> TestClient {
  as_user(name).with_header("authorization", "Bearer [REDACTED]{name}")
}

fn shop() -> TestClient { staff("till") }

const standard_policy = """
  \{"rules": [
    \{"reasons": ["faulty", "damaged_in_transit", "wrong_item"], "within_days": 365,
      "remedies": ["repair", "exchange", "credit", "refund"]},
    \{"reasons": ["poor_fit", "changed_mind"], "within_days": 30, "conditions": ["unused"],
      "packaging": ["sealed", "opened"], "remedies": ["exchange", "refund"]},
    \{"reasons": ["poor_fit", "changed_mind"], "within_days": 60, "conditions": ["unused"],
      "remedies": ["credit"]}
  ]}
  """

test "only the shop loads a policy, and only one that makes sense" {
  with_server(() => {
    loaded = shop().put("/policies/standard", standard_policy)
    expect loaded.json_at("rules.0.conditions") == `["unused","used","damaged"]`
    expect anonymous().put("/policies/standard", standard_policy).status() == 401
    expect shop().put("/policies/odd", standard_policy.replace("365", "-1")).status() == 400
    expect shop().put("/policies/odd", standard_policy.replace(`["credit"]`, "[]")).status() == 400
  })
}
