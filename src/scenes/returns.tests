// Opening a return, answering for its items, and confirming or canceling it.
import json
import tasks
import server/scenarios
import ./helpers/orders { customer }
import ./helpers/replies { refund, refusal }
import ./helpers/terms { agent, with_server }
import ./helpers/visits {
  answered, coat_return, confirmed, discount_plea, faulty, open_return, unwanted_and_sealed,
  used_poor_fit,
}

with scenarios

test "a customer is questioned item by item" {
  with_server(() => {
    visit = open_return(customer("ann"), `[{"sku": "jacket"}, {"sku": "socks", "quantity": 2}]`)
    expect visit.show().text_at("next.text") == "Why are you returning Jacket?"
    expect visit.answer(0, `{"reason": "poor_fit"}`).text_at("next.field") == "condition"
    expect visit.answer(0, `{"condition": "unused"}`).text_at("next.field") == "packaging"
    expect visit.answer(0, `{"packaging": "opened"}`).json_at("next.choices")
      == `["exchange","credit","refund"]`
    expect refusal(visit.answer(0, `{"remedy": "repair"}`)) == "409 not_offered"
    expect visit.answer(0, `{"remedy": "exchange"}`).text_at("next.field") == "replacement"
    expect visit.answer(0, `{"replacement": "Size L"}`).int_at("next.item") == 1

    expect visit.answer(1, `{"reason": "changed_mind", "condition": "used"}`).text_at("next.action")
      == "drop_item"
    expect visit.client.delete("{visit.path}/items/1").text_at("next.action") == "confirm"
    expect visit.answer(each(-1, 1, 2), `{"reason": "faulty"}`).status() == 404
    expect refusal(visit.client.delete("{visit.path}/items/0")) == "409 last_item"
    expect visit.client.get("/orders/ann").text_at("returns.0.status") == "open"
  })
}

test "a return holds only what the order has" {
  with_server(() => {
    ann = customer("ann")
    too_many = `{"items": [{"sku": "socks", "quantity": 2}, {"sku": "socks", "quantity": 2}]}`
    expect refusal(ann.post("/orders/ann/returns", too_many)) == "409 too_many"
    expect refusal(ann.post("/orders/ann/returns", `{"items": [{"sku": "hat"}]}`))
      == "422 unknown_sku"
    expect ann.post("/orders/ann/returns", `{"items": []}`).status() == 400
  })
}

test "a replacement that's only white space is refused, as an empty one is" {
  with_server(() => {
    visit = coat_return(days: 1, `{"reason": "faulty"}`)
    was = visit.show()
    for blank in ["", "   ", "\t\n", "\u{a0}\u{3000}", "\u{85}\u{2028}", "\u{200b}"] {
      answers = json.object().put("remedy", "exchange").put("replacement", blank).finish()
      expect visit.answer(0, answers).status() == 400
      expect visit.show().body == was.body
    }

    expect visit.answer(0, `{"remedy": "exchange", "replacement": "Size L"}`).status() == 200
    expect visit.post("confirm").text_at("packing_list.lines.0.text")
      == "1 × coat, for exchange (Size L)"
  })
}

test "she isn't told to drop the only item of a return" {
  with_server(() => {
    ann = customer("ann")
    expect answered(ann, ["trousers"], used_poor_fit).show().text_at("next.action") == "cancel"

    second = answered(ann, ["jacket"], unwanted_and_sealed)
    _ = confirmed(ann, ["jacket"], unwanted_and_sealed)
    expect second.show().text_at("next.action") == "cancel"
  })
}

test "she sees the amount before she confirms, and then gets a packing list" {
  with_server(() => {
    visit = open_return(customer("ann"), `[{"sku": "trousers"}, {"sku": "socks"}]`)
    _ = visit.answer(0, unwanted_and_sealed)
    expect refusal(visit.post("confirm")) == "409 not_ready"
    quoted = visit.answer(1, `{"reason": "faulty", "remedy": "exchange", "replacement": "Blue"}`)
    expect refund(quoted) == 2000 and quoted.int_at("amount.explanation.1.cents") == -2000

    done = visit.post("confirm")
    expect done.json_at("amount") == quoted.json_at("amount")
    expect done.text_at("packing_list.lines.0.text")
      == "1 × Trousers, in the original packaging, for refund"
    expect done.text_at("packing_list.lines.1.text") == "1 × Socks, for exchange (Blue)"
    expect refusal(visit.answer(0, faulty)) == "409 wrong_status"
    expect refusal(visit.post("confirm")) == "409 wrong_status"
  })
}

test "of two returns that race for one unit, one gets it, until it's canceled" {
  with_server(() => {
    ann = customer("ann")
    visits = [answered(ann, ["jacket"], unwanted_and_sealed), answered(ann, ["jacket"], faulty)]
    statuses = simulate(only: [], () => tasks.map_index(2, i => visits[i].post("confirm").status()))
    expect statuses.sorted() == [200, 409]

    winner = if statuses[0] == 200 { 0 } else { 1 }
    expect visits[1 - winner].show().text_at("next.text") == "Jacket is already in another return."
    _ = visits[winner].post("cancel")
    expect visits[1 - winner].post("confirm").status() == 200
  })
}

test "an order can't have endless returns, nor a return endless exceptions" {
  set_time_limit(2m)
  with_server(() => {
    ann = customer("ann")
    for _ in 0..250 { _ = open_return(ann, `[{"sku": "socks"}]`) }
    expect refusal(ann.post("/orders/ann/returns", `{"items": [{"sku": "socks"}]}`))
      == "409 too_many_returns"

    visit = answered(customer("bo"), ["socks"], used_poor_fit)
    for number in 0..200 {
      _ = visit.plead(0, discount_plea)
      _ = visit.decide(agent(), 0, false, exception: number)
    }

    expect refusal(visit.plead(0, discount_plea)) == "409 too_many_exceptions"
  })
}
