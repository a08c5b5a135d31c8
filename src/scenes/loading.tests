// Loading policies, offers and orders, and which terms an order then goes by.
import server/scenarios { anonymous }
import ./helpers/orders { customer, sale, sale_with_spend_offer }
import ./helpers/replies { refund, refusal }
import ./helpers/terms { shop, standard_policy, suit_offer, with_server }
import ./helpers/visits { confirmed, faulty, open_return, unwanted_and_sealed }

with scenarios

test "only the shop loads a policy, and only one that makes sense" {
  with_server(() => {
    loaded = shop().put("/policies/standard", standard_policy)
    expect loaded.json_at("rules.0.conditions") == `["unused","used","damaged"]`
    expect anonymous().put("/policies/standard", standard_policy).status() == 401
    expect shop().put("/policies/odd", standard_policy.replace("365", "-1")).status() == 400
    expect shop().put("/policies/odd", standard_policy.replace(`["credit"]`, "[]")).status() == 400
  })
}

test "an offer that makes no sense is refused" {
  with_server(() => {
    for deal in [
      `{"type": "multibuy", "sku": "socks", "buy": 2, "pay_for": 2}`,
      `{"type": "spend", "threshold_cents": 500, "saving": {"cents_off": 501}}`,
      `{"type": "spend", "threshold_cents": 500, "saving": {"percent_off": 101}}`,
      `{"type": "bundle", "price_cents": 500, "members": []}`,
    ] {
      expect shop().put("/offers/odd", "\{\"title\": \"Odd\", \"deal\": {deal}}").status() == 400
    }
  })
}

test "an order can be loaded again, even under new terms, but can't be changed" {
  with_server(() => {
    expect shop().put("/orders/1", sale).status() == 201
    _ = shop().put("/offers/suit", suit_offer.replace("8000", "7000"))
    expect shop().put("/orders/1", sale).status() == 200
    expect refusal(shop().put("/orders/1", sale_with_spend_offer())) == "409 order_exists"
    expect shop().get("/orders/1").int_at("paid_cents") == 10_000
  })
}

test "an order has to add up" {
  with_server(() => {
    wrong = shop().put("/orders/1", sale.replace("10000", "10001"))
    expect refusal(wrong) == "422 wrong_total" and wrong.contains("come to 10000 cents")
    expect refusal(shop().put("/orders/1", sale.replace(`"suit"`, `"hat"`))) == "422 unknown_offer"
    expect refusal(shop().put("/orders/1", sale.replace("standard", "x"))) == "422 unknown_policy"
    expect refusal(shop().put("/orders/1", sale.replace("jacket", "socks"))) == "422 repeated_sku"
    expect shop().get("/orders/1").status() == 404
    expect shop().put("/orders/1", sale_with_spend_offer()).status() == 201
  })
}

test "each line goes by its own policy" {
  with_server(() => {
    _ = shop().put("/policies/final", `{"rules": []}`)
    ann = customer("ann", sale.replace(`3, "policy": "standard"`, `3, "policy": "final"`))
    visit = open_return(ann, `[{"sku": "socks"}, {"sku": "jacket"}]`)
    expect refusal(visit.answer(0, faulty)) == "409 not_offered"
    expect visit.answer(1, faulty).status() == 200
  })
}

test "an order keeps the terms that it was loaded with" {
  with_server(() => {
    ann = customer("ann")
    _ = shop().put("/policies/standard", `{"rules": []}`)
    _ = shop().put("/offers/suit", suit_offer.replace("8000", "7000"))
    expect refund(confirmed(ann, ["trousers"], unwanted_and_sealed).receive()) == 2000
  })
}
