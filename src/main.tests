// These tests run the real server on a simulated network, disk and clock.
import json
import random { Rng }
import tasks
import server/scenarios { Reply, TestClient, day, wait }
import ./finding { Finding }
import ./item { Answers }
import ./policy { Condition, Packaging, Reason, Remedy }
import ./samples { Sample }
import ./tally { Goods }
import ./scenes/helpers/orders {
  clothes_buyer, customer, sale, sale_of, sale_without_offers, suit_buyer, with_percent,
}
import ./scenes/helpers/replies {
  declared, entries_of, outcomes, payout, refund, refund_and_kept, refusal,
}
import ./scenes/helpers/terms { agent, load_policy_for_used_goods, shop, with_server }
import ./scenes/helpers/visits {
  Visit, answered, coat_return, confirm_by_exception, confirmed, discount_plea, faulty, findings_of,
  found_missing, found_unwanted, late_plea, open_return, send_back, unwanted, unwanted_and_sealed,
  used_change_of_mind, used_poor_fit,
}

with scenarios

test "a window is judged when the return is confirmed" {
  with_server(() => {
    ann = customer("ann")
    (early, late) = (
      answered(ann, ["jacket"], unwanted_and_sealed),
      answered(ann, ["socks"], unwanted_and_sealed),
    )
    wait(day * 30)
    expect early.post("confirm").status() == 200
    wait(day)
    expect refund(early.show()) == 4000
    expect refusal(late.post("confirm")) == "409 not_ready"
    expect late.show().json_at("next.choices") == `["credit"]`
  })
}

test "a window's days end at midnight in UTC, and it's open before delivery" {
  with_server(() => {
    ann = customer("ann")
    (early, late) = (
      answered(ann, ["jacket"], unwanted_and_sealed),
      answered(ann, ["socks"], unwanted_and_sealed),
    )
    wait(day * 30 + 14h + 58m)  // A scene starts just after 09:00.
    expect early.post("confirm").status() == 200
    wait(2m)
    expect refusal(late.post("confirm")) == "409 not_ready"

    bo = customer("bo", sale.replace("2027-03-01", "9999-12-31"))
    expect refund(confirmed(bo, ["jacket"], unwanted_and_sealed).show()) == 4000
  })
}

test "an agent approves an exception, which goes on record" {
  with_server(() => {
    ann = customer("ann")
    visit = answered(ann, ["trousers"], used_poor_fit)
    expect visit.plead(0, discount_plea).text_at("next.action") == "wait"
    expect refusal(visit.answer(0, `{"remedy": "refund"}`)) == "409 not_offered"
    expect visit.decide(ann, 0, true).status() == 403
    expect visit.decide(agent(), 0, true).json_at("next.choices") == `["refund"]`

    _ = visit.answer(0, `{"remedy": "refund"}`)
    _ = visit.post("confirm")
    done = visit.receive()
    expect refund(done) == 3200
    expect done.text_at("exceptions.0.status") == "approved"
    expect done.text_at("exceptions.0.by") == "order:ann"
    expect done.text_at("exceptions.0.answers.condition") == "used"
    expect done.text_at("exceptions.0.decision.by") == "agent:al"
  })
}

test "an approval that has lapsed says so, and keeps its decision on record" {
  with_server(() => {
    visit = answered(customer("ann"), ["trousers"], unwanted_and_sealed)
    _ = visit.plead(0, discount_plea)
    _ = visit.decide(agent(), 0, true)
    expect refund(visit.answer(0, `{"remedy": "refund"}`)) == 3200

    changed = visit.answer(0, `{"packaging": "opened"}`)
    expect refund(changed) == 2000
    expect changed.text_at("exceptions.0.status") == "lapsed"
    expect changed.json_at("exceptions.0.decision.is_approved") == "true"

    restored = visit.answer(0, `{"packaging": "sealed"}`)
    expect refund(restored) == 3200 and restored.text_at("exceptions.0.status") == "approved"
  })
}

const changed_mind = `{"reason": "changed_mind"}`

test "nobody can ask for an exception until all three questions are answered" {
  with_server(() => {
    visit = coat_return(days: 40, changed_mind)
    for (topic, choice) in [("condition", "unused"), ("packaging", "opened")] {
      was = visit.show()
      for client in [visit.client, agent()] {
        reply = Visit { ..visit, client }.plead(0, late_plea)
        expect reply.status() == 409 and reply.text_at("error") == "answer_needed"
        expect reply.text_at("message") == "the {topic} is needed first"
      }

      expect visit.show().body == was.body and was.int_at("exceptions.size") == 0
      _ = visit.answer(0, json.object().put(topic, choice).finish())
    }

    expect visit.plead(0, late_plea).json_at("exceptions.0.answers")
      == `{"reason":"changed_mind","condition":"unused","packaging":"opened"}`
  })
}

test "a prompt that suggests an exception says which answers it still needs" {
  with_server(() => {
    visit = coat_return(days: 40, changed_mind)
    suggestion = "The return policy doesn't cover coat. Cancel the return, or ask for an exception."
    for (answers, needs) in [
      (changed_mind, " An exception needs the condition and the packaging first."),
      (`{"condition": "unused"}`, " An exception needs the packaging first."),
      (`{"packaging": "opened"}`, ""),
    ] {
      reply = visit.answer(0, answers)
      expect reply.text_at("next.action") == "cancel"
      expect reply.text_at("next.text") == suggestion + needs
    }
  })
}

test "forgiving lateness doesn't refund a coat that turns out to be damaged" {
  with_server(() => {
    visit = coat_return(days: 40, changed_mind)
    _ = visit.answer(0, `{"condition": "unused", "packaging": "opened"}`)
    _ = visit.plead(0, late_plea)
    _ = visit.decide(agent(), 0, true)
    expect refund(visit.answer(0, `{"remedy": "refund"}`)) == 9000

    expect visit.answer(0, `{"condition": "damaged"}`).text_at("exceptions.0.status") == "lapsed"
    expect refusal(visit.post("confirm")) == "409 not_ready"

    expect visit.answer(0, `{"condition": "unused"}`).text_at("exceptions.0.status") == "approved"
    expect visit.post("confirm").status() == 200
    expect refund(visit.receive()) == 9000
  })
}

test "she goes on with other items while she waits, and a dropped item's exception lapses" {
  with_server(() => {
    visit = answered(customer("ann"), ["trousers", "jacket"], used_poor_fit)
    expect visit.plead(0, discount_plea).int_at("next.item") == 1
    expect visit.client.delete("{visit.path}/items/0").text_at("exceptions.0.status") == "lapsed"
    expect visit.decide(agent(), 0, true).status() == 404
  })
}

test "of two decisions at once, one stands" {
  with_server(() => {
    visit = answered(customer("ann"), ["trousers"], used_poor_fit)
    _ = visit.plead(0, discount_plea)
    statuses =
      simulate(only: [], () => tasks.map_index(2, i => visit.decide(agent(), 0, i == 0).status()))
    expect statuses.sorted() == [200, 409]
    expected = if statuses[0] == 200 { "approved" } else { "declined" }
    expect visit.show().text_at("exceptions.0.status") == expected
  })
}

const found_damaged = `"item": 0, "reason": "changed_mind", "condition": "damaged"`

test "a missing jacket counts as kept, and is free for another return" {
  with_server(() => {
    ann = suit_buyer("ann")
    done = confirmed(ann, ["jacket", "trousers"], unwanted).inspect([found_missing])
    expect (outcomes(done), refund(done), declared(done)) == ("missing", 2000, 8000)
    expect not done.json_at("amount").contains("jacket")
    expect refund(send_back(ann, ["jacket"], unwanted)) == 6000
  })
}

test "a quote follows from what was accepted of the return ahead of it" {
  with_server(() => {
    ann = suit_buyer("ann")
    (first, second) = (confirmed(ann, ["trousers"], unwanted), confirmed(ann, ["jacket"], unwanted))
    expect (refund(first.show()), refund(second.show())) == (2000, 6000)

    done = first.inspect([found_missing])
    expect done.text_at("status") == "received" and refund(done) == 0
    expect refund(second.show()) == 4000 and refund(second.receive()) == 4000
  })
}

// Five faulty pairs, of six that were bought at 5.00 on three for two.
fn socks_return() -> Visit {
  load_policy_for_used_goods()
  ann = customer("ann", sale_of([("socks", 500, 6)], ["socks"], 2000))
  visit = open_return(ann, `[{"sku": "socks", "quantity": 5}]`)
  _ = visit.answer(0, faulty)
  expect visit.post("confirm").status() == 200
  visit
}

test "an item may have several findings, and its other units are accepted as declared" {
  with_server(() => {
    visit = socks_return()
    done = visit.inspect([found_missing, found_unwanted, found_damaged])
    expect outcomes(done) == "missing, accepted, refused []"
    expect refund_and_kept(done) == (1000, 1000) and declared(done) == 1667
    expect visit.client.get("/orders/ann").int_at("lines.0.returned") == 3
    expect visit.show().body == done.body
    expect done.text_at("inspection.by") == "agent:al"
    expect done.text_at("inspection.at") == done.text_at("history.2.at")
    expect done.json_at("inspection.findings.1")
      == `{"item":0,"quantity":1,"note":"Seen","is_missing":false,"reason":"changed_mind",`
        + `"condition":"unused","outcome":"accepted",`
        + `"text":"1 × socks: found not faulty (a change of mind) and unused. Accepted for a refund."}`
  })
}

test "findings that don't fit the return are refused, and change nothing" {
  with_server(() => {
    visit = socks_return()
    was = visit.show()
    for (body, expected) in [
      (findings_of([`"item": 0, "quantity": 5`, found_missing]), "409 too_many"),
      (findings_of([found_missing, `"item": 1`]), "422 unknown_item"),
      (findings_of([`"item": -1`]), "422 unknown_item"),
      (findings_of([found_missing, `"item": 0, "remedy": "credit"`]), "409 not_offered"),
      (findings_of([found_missing]).replace("Seen", " "), "400"),
      (findings_of([found_missing + `, "reason": "faulty"`]), "400"),
      (findings_of([found_missing + `, "replacement": "Blue"`]), "400"),
      (findings_of([`"item": 0, "replacement": " "`]), "400"),
      (findings_of([`"item": 0, "quantity": 0`]), "400"),
      (findings_of(List.filled(201, found_missing)), "400"),
    ] {
      reply = agent().post("{visit.path}/receive", body)
      expect refusal(reply).starts_with(expected)
      previewed = agent().post("{visit.path}/receive/preview", body)
      expect previewed.status() == reply.status() and previewed.body == reply.body
      expect visit.show().body == was.body
    }
  })
}

test "a dropped item takes no finding, and the others keep their numbers" {
  with_server(() => {
    visit = answered(suit_buyer("ann"), ["jacket", "trousers"], faulty)
    _ = visit.client.delete("{visit.path}/items/0")
    _ = visit.post("confirm")
    expect refusal(visit.inspect([found_unwanted])) == "422 unknown_item"
    expect refund(visit.inspect([found_unwanted.replace("0", "1")])) == 2000
  })
}

test "a body with no findings leaves no inspection" {
  with_server(() => {
    visit = confirmed(suit_buyer("ann"), ["trousers"], faulty)
    done = agent().post("{visit.path}/receive", each("", `{}`, `{"findings": []}`))
    expect refund(done) == 3200 and not done.contains("inspection")
  })
}

test "goods that turn out to be faulty get another remedy, and aren't refused" {
  with_server(() => {
    visit = confirmed(suit_buyer("ann"), ["trousers"], unwanted.replace("refund", "credit"))
    expect visit.show().int_at("amount.credit_cents") == 2000

    found_faulty = `"item": 0, "reason": "faulty"`
    for (more, needed) in [
      ("", "a remedy: repair or exchange or refund"),
      (`, "remedy": "exchange"`, "the replacement"),
    ] {
      reply = visit.inspect([found_faulty + more])
      expect refusal(reply) == "409 answer_needed"
      expect reply.text_at("message") == "findings[0] needs {needed}"
    }

    expect refund(visit.inspect([found_faulty + `, "remedy": "refund"`])) == 3200
  })
}

test "an exchange that has sold out becomes a refund" {
  with_server(() => {
    swap = `{"reason": "faulty", "remedy": "exchange", "replacement": "Size L"}`
    done =
      confirmed(suit_buyer("ann"), ["trousers"], swap).inspect([`"item": 0, "remedy": "refund"`])
    expect (refund(done), declared(done)) == (3200, 0)
    expect done.text_at("items.0.remedy") == "exchange"
  })
}

test "an approval counts at an inspection, unless what's found would have lapsed it" {
  (finding, outcome, cents) = each(
    (`"item": 0, "condition": "damaged"`, "refused []", 0),
    (`"item": 0, "condition": "unused"`, "accepted", 9000),
    (`"item": 0`, "accepted", 9000),
  )

  with_server(() => {
    visit = coat_return(
      days: 40,
      `{"reason": "changed_mind", "condition": "unused", "packaging": "opened"}`,
    )
    _ = confirm_by_exception(visit, late_plea)
    done = visit.inspect([finding])
    expect outcomes(done) == outcome and refund(done) == cents
    expect done.text_at("exceptions.0.status") == "approved"
  })
}

test "an approval covers goods that are found better than she said, and no worse" {
  (found, outcome, cents) = each(
    (`"condition": "unused"`, "accepted", 9000),
    (`"packaging": "sealed"`, "accepted", 9000),
    (`"condition": "unused", "packaging": "sealed"`, "accepted", 9000),
    (`"condition": "unused", "packaging": "missing"`, "refused []", 0),
    (`"condition": "damaged"`, "refused []", 0),
    (`"reason": "poor_fit"`, "refused []", 0),
  )

  with_server(() => {
    visit = coat_return(days: 40, used_change_of_mind)
    _ = confirm_by_exception(visit, late_plea)
    done = visit.inspect([`"item": 0, ` + found])
    expect outcomes(done) == outcome and refund(done) == cents
  })
}

test "an approval stands if she corrects her own answer to a better one" {
  with_server(() => {
    visit = coat_return(days: 40, used_change_of_mind)
    _ = visit.plead(0, late_plea)
    _ = visit.decide(agent(), 0, true)
    _ = visit.answer(0, `{"remedy": "refund"}`)
    expect visit.answer(0, `{"condition": "damaged"}`).text_at("exceptions.0.status") == "lapsed"
    expect visit.answer(0, `{"condition": "unused"}`).text_at("exceptions.0.status") == "approved"
    _ = visit.post("confirm")
    expect refund(visit.receive()) == 9000
  })
}

test "goods that no longer fit their approval go by the policy, without its discount" {
  with_server(() => {
    visit = answered(
      suit_buyer("ann"),
      ["trousers"],
      unwanted_and_sealed.replace("changed_mind", "poor_fit"),
    )
    expect refund(confirm_by_exception(visit, discount_plea)) == 3200
    done = visit.inspect([`"item": 0, "packaging": "opened"`])
    expect outcomes(done) == "accepted" and refund(done) == 2000
  })
}

test "findings are judged as of the day that she confirmed" {
  (days, outcome, cents) = each((30, "accepted", 2000), (31, "refused []", 0))
  with_server(() => {
    visit = answered(suit_buyer("ann"), ["trousers"], faulty)
    wait(day * days)
    _ = visit.post("confirm")
    wait(day * (35 - days))
    done = visit.inspect([found_unwanted])
    expect outcomes(done) == outcome and refund(done) == cents
  })
}

// On this day she returns an unwanted coat, and asks for an exception on a used hat, as item 1.
fn coat_and_hat_return(days: Int) -> Visit {
  ann = clothes_buyer("ann", sale_without_offers([("coat", 9000, 1), ("hat", 2000, 1)]))
  wait(day * 28)
  visit = open_return(ann, `[{"sku": "coat"}, {"sku": "hat"}]`)
  _ = visit.answer(0, unwanted)
  _ = visit.answer(1, used_change_of_mind)
  wait(day * (days - 28))
  expect visit.plead(1, late_plea).status() == 200
  visit
}

test "her coat stays in time while she waits for an agent to approve her hat" {
  with_server(() => {
    visit = coat_and_hat_return(days: 28)
    wait(day * 3)
    expect visit.show().text_at("next.action") == "wait"
    _ = visit.decide(agent(), 1, true)
    _ = visit.answer(1, `{"remedy": "refund"}`)
    expect visit.post("confirm").status() == 200
    expect refund(visit.receive()) == 11_000
  })
}

test "her coat stays in time if an agent declines her hat, even at a later inspection" {
  with_server(() => {
    visit = coat_and_hat_return(days: 28)
    wait(day * 3)
    _ = visit.decide(agent(), 1, false)
    _ = visit.client.delete("{visit.path}/items/1")
    expect visit.post("confirm").status() == 200
    wait(day * 9)
    expect refund(visit.preview([])) == 9000
    done = visit.inspect([`"item": 0, "reason": "poor_fit"`])
    expect outcomes(done) == "accepted" and refund(done) == 9000
  })
}

test "asking for an exception opens no window that had closed, and holds none for another return" {
  with_server(() => {
    if each(true, false) {
      visit = coat_and_hat_return(days: 31)
      expect visit.show().text_at("next.text").starts_with("The return policy doesn't cover coat")
      expect refusal(visit.answer(0, unwanted)) == "409 not_offered"
    } else {
      other = answered(coat_and_hat_return(days: 28).client, ["coat"], unwanted)
      wait(day * 3)
      expect refusal(other.post("confirm")) == "409 not_ready"
    }
  })
}

test "a preview shows what receiving would give, and changes nothing" {
  with_server(() => {
    visit = confirmed(suit_buyer("ann"), ["trousers"], faulty)
    was = visit.show()
    expect refund(was) == 3200 and not was.contains("inspection")
    expect agent().post("{visit.path}/receive/preview", "").body
      == "\{\"amount\":{was.json_at("amount")}}"

    partial = visit.preview([`"item": 0, "reason": "changed_mind"`])
    expect refusal(partial) == "409 answer_needed" and partial.contains("the condition")

    previewed = visit.preview([found_unwanted])
    expect (outcomes(previewed), refund(previewed), declared(previewed)) == ("accepted", 2000, 3200)
    for step in ["receive", "receive/preview"] {
      expect visit.client.post("{visit.path}/{step}", findings_of([found_unwanted])).status() == 403
    }

    expect visit.show().body == was.body

    done = visit.inspect([found_unwanted])
    for part in ["amount", "inspection.by", "inspection.declared_cents", "inspection.findings"] {
      expect done.json_at(part) == previewed.json_at(part)
    }

    expect done.json_at("items") == was.json_at("items")
    expect refusal(visit.preview([found_unwanted])) == "409 wrong_status"
    expect refusal(visit.inspect([found_unwanted])) == "409 wrong_status"
  })
}

test "a preview shows the remedies that the agent could offer her for used goods" {
  with_server(() => {
    visit = confirmed(suit_buyer("ann"), ["trousers"], faulty)
    found_used = found_unwanted.replace("unused", "used")
    previewed = visit.preview([found_used])
    expect outcomes(previewed) == `refused ["credit"]` and payout(previewed) == (0, 0)
    expect refusal(visit.inspect([found_used + `, "remedy": "refund"`])) == "409 not_offered"
    expect payout(visit.inspect([found_used + `, "remedy": "credit"`])) == (2000, 0)

    bo = suit_buyer("bo")
    done = confirmed(bo, ["trousers"], faulty).inspect([found_damaged])
    expect outcomes(done) == "refused []" and payout(done) == (0, 0)
    expect done.text_at("status") == "received"
    expect bo.get("/orders/bo").int_at("lines.1.returned") == 0
  })
}

test "what she declared is priced as the parcel arrives, and not as it was quoted" {
  with_server(() => {
    ann = suit_buyer("ann")
    _ = confirmed(ann, ["trousers"], unwanted)
    second = confirmed(ann, ["jacket"], unwanted)
    expect refund(second.show()) == 6000 and refund(second.preview([])) == 4000
    expect declared(second.inspect([found_missing])) == 4000
  })
}

test "of two inspections at once, one stands, whatever fails" {
  with_server(() => {
    ann = suit_buyer("ann")
    visit = confirmed(ann, ["trousers"], faulty)
    findings: List<Str> = [found_unwanted, found_missing]
    replies = simulate(() => tasks.map_index(2, i => visit.inspect([findings[i]])))
    was_saved = visit.show().text_at("status") == "received"
    for reply in replies {
      if reply.end is :status(200) { expect visit.show().body == reply.body }
    }

    expect visit.inspect([found_unwanted]).status() == if was_saved { 409 } else { 200 }
    done = visit.show()
    expect (outcomes(done), refund(done)) is ("accepted", 2000) | ("missing", 0)
    expect ann.get("/orders/ann").int_at("refunded_cents") == refund(done)
  })
}

// A drawn return, with the units that it has for credit and for a refund.
data Sent { visit: Visit, for_credit: List<Goods>, for_refund: List<Goods> }

fn load_sample(sample: Sample, percent: Int, name: Str = "ann") -> TestClient {
  var offers = List<Text>()
  for at, offer in sample.offers() {
    expect shop().put("/offers/drawn-{at}", json.encode(offer)).status() == 200
    offers.push("drawn-{at}")
  }

  goods =
    sample.order_lines().map(line => (line.sku[..], Int(line.price_cents), Int(line.quantity)))
  order = sale_of(goods, offers.map(id => id[..]), sample.till(sample.bought()))
  customer(name, with_percent(order, "{percent}"))
}

// Answers for an item in one of four ways, and returns whether it should be priced as faulty.
fn answer_somehow(edit rng: Rng, visit: Visit, item: Int, remedy: Str) -> Bool {
  way = rng.below(4)
  answers = if way == 0 { faulty } else if way == 1 { unwanted_and_sealed } else { used_poor_fit }
  _ = visit.answer(item, answers)
  if way >= 2 {
    _ = visit.plead(item, discount_plea.replace("refund", remedy).replace("true", "{way == 2}"))
    _ = visit.decide(agent(), item, true)
  }

  expect visit.answer(item, "\{\"remedy\": \"{remedy}\", \"replacement\": \"Blue\"}").status()
    == 200
  way == 0 or way == 2
}

// Confirms a return of one unit for each of `lines`, after dropping some of them.
fn confirm_somehow(edit rng: Rng, client: TestClient, lines: [Size]) -> Sent {
  items = lines.map(line => "\{\"sku\": \"sku-{line}\"}")
  var sent = Sent {
    visit: open_return(client, "[{items.join(",")}]"),
    for_credit: [],
    for_refund: [],
  }

  for item, line in lines {
    remedy = ["refund", "refund", "credit", "exchange"][rng.below(4)]
    goods = Goods {
      line,
      quantity: 1,
      is_faulty: answer_somehow(edit rng, sent.visit, item, remedy),
    }

    if item > 0 and rng.below(5) == 0 {
      expect client.delete("{sent.visit.path}/items/{item}").status() == 200
    } else if remedy == "credit" {
      sent.for_credit.push(goods)
    } else if remedy == "refund" {
      sent.for_refund.push(goods)
    }
  }

  expect sent.visit.post("confirm").status() == 200
  sent
}

test "the server pays what a model of the till does, however the returns are made" (seed: Int) {
  set_time_limit(2m)
  has_fee = each(false, true)
  with_server(() => {
    var rng = random.new(seed)
    sample = Sample.draw(edit rng)
    percent = if has_fee { 1 + rng.below(100) } else { 0 }
    ann = load_sample(sample, percent)
    lines = sample.draw_units(edit rng, faulty_percent: 0).map(unit => unit.line)
    var in_transit = List<Sent>()
    for some_lines in lines.chunks(1 + rng.below(3)) {
      in_transit.push(confirm_somehow(edit rng, ann, some_lines))
    }

    rng.shuffle(edit in_transit)
    var back = List<Goods>()
    for sent in in_transit {
      if rng.below(6) == 0 {
        expect sent.visit.post("cancel").status() == 200
        continue
      }

      was = sample.charge_after(back, percent)
      midway = sample.charge_after(back + sent.for_credit, percent)
      earlier_fees = was - sample.cheapest_after(back)
      back.extend(sent.for_credit + sent.for_refund)
      (now, kept) = (sample.charge_after(back, percent), sample.cheapest_after(back))
      reply = sent.visit.receive()
      expect reply.int_at("amount.credit_cents") == was - midway
      expect refund_and_kept(reply) == (midway - now, kept)
      expect reply.int_at("amount.fee_cents") == now - kept - earlier_fees
      expect reply.int_at("amount.kept_list_price_cents") == sample.list_price(sample.kept(back))
      expect entries_of(reply).sum() == was - now
    }

    order = ann.get("/orders/ann")
    expect order.int_at("refunded_cents")
        + order.int_at("credited_cents")
        + order.int_at("fees_cents")
      == sample.till(sample.bought()) - sample.cheapest_after(back)
    expect List.filled_by(
      4,
      at => order.int_at("lines.{at}.quantity") - order.int_at("lines.{at}.returned"),
    ) == sample.kept(back)
  })
}

// Some units of a drawn order's line, with any finding about them.
data Piece { line: Int, quantity: Int, finding: Finding? = none }

// Opens a return of the pieces. Each line's answers and exception depend only on the seed.
fn declare(client: TestClient, pieces: [Piece], seed: Int) -> Visit {
  items = pieces.map(piece => "\{\"sku\": \"sku-{piece.line}\", \"quantity\": {piece.quantity}}")
  visit = open_return(client, "[{items.join(",")}]")
  for item, piece in pieces {
    var rng = random.new(seed +% piece.line)
    remedy = ["refund", "refund", "credit", "exchange"][rng.below(4)]
    _ = answer_somehow(edit rng, visit, item, remedy)
  }

  visit
}

fn draw_finding(edit rng: Rng, item: Int, units: Int) -> Finding {
  noted = Finding { item, quantity: 1 + rng.below(units), note: "Seen" }
  if rng.below(6) == 0 { return Finding { ..noted, is_missing: true } }

  // A draw past the end of a list leaves her answer as it was.
  Finding {
    ..noted,
    reason: Reason.all.get(rng.below(8)),
    condition: Condition.all.get(rng.below(5)),
    packaging: Packaging.all.get(rng.below(5)),
    remedy: Remedy.all.get(rng.below(12)),
  }
}

fn body_of(findings: [Finding]) -> Text { "\{\"findings\": {json.encode(copy findings)}}" }

// Splits each line into the units that have no finding, and then findings that can be judged.
fn draw_pieces(edit rng: Rng, visit: Visit, bought: [Int]) -> List<Piece> {
  var pieces = List<Piece>()
  for line, units in bought {
    var found = List<Piece>(), left = units
    while left > 0 and rng.below(5) > 0 {
      finding = draw_finding(edit rng, line, left)
      previewed = agent().post("{visit.path}/receive/preview", body_of([finding]))
      if previewed.status() != 200 {
        expect refusal(previewed) is "409 answer_needed" | "409 not_offered"
        continue
      }

      found.push(Piece { line, quantity: finding.quantity, finding })
      left -= finding.quantity
    }

    if left > 0 { pieces.push(Piece { line, quantity: left }) }
    pieces.append(found)
  }

  pieces
}

// She corrects the item as the finding does. Returns the outcome that her interview calls for.
fn Visit.own_up(self, item: Int, finding: Finding) -> Str {
  if finding.is_missing { return "missing" }
  Finding { reason, condition, packaging, .. } = finding
  remedy = finding.remedy else Remedy.from_name(@show().text_at("items.{item}.remedy"))
  reply = @answer(item, json.encode(Answers { reason, condition, packaging, remedy }))
  if reply.status() == 200 { return "accepted" }
  expect refusal(reply) == "409 not_offered"
  "refused"
}

test "an inspected return pays what declaring just the accepted goods would have" (seed: Int) {
  set_time_limit(2m)
  percent = each(0, 15)
  with_server(() => {
    var rng = random.new(seed)
    sample = Sample.draw(edit rng)
    (ann, bo) = (load_sample(sample, percent), load_sample(sample, percent, "bo"))
    bought = sample.bought()
    hers = declare(ann, List.filled_by(4, line => Piece { line, quantity: bought[line] }), seed)
    (credit, cash) = payout(hers.post("confirm"))
    pieces = draw_pieces(edit rng, hers, bought)
    done = agent().post("{hers.path}/receive", body_of(pieces.filter_map(piece => piece.finding)))

    honest = declare(bo, pieces, seed)
    var not_accepted = List<Int>(), position = 0
    for item, piece in pieces {
      outcome = honest.own_up(item, piece.finding else continue)
      expect done.text_at("inspection.findings.{position}.outcome") == outcome
      expect declared(done) == credit + cash
      if outcome != "accepted" { not_accepted.push(item) }
      position += 1
    }

    if not_accepted.size == pieces.size {
      expect payout(done) == (0, 0) and done.json_at("amount.explanation") == "[]"
    } else {
      for item in not_accepted { _ = bo.delete("{honest.path}/items/{item}") }
      _ = honest.post("confirm")
      expect done.json_at("amount") == honest.receive().json_at("amount")
    }

    for part in ["lines", "refunded_cents", "credited_cents", "fees_cents"] {
      expect ann.get("/orders/ann").json_at(part) == bo.get("/orders/bo").json_at(part)
    }
  })
}

// Does what `next` says, with a drawn answer to any question.
fn follow_prompt(edit rng: Rng, visit: Visit, shown: Reply) -> Reply {
  match shown.text_at("next.action") {
    "answer" => {
      field = shown.text_at("next.field")
      choice = if field == "replacement" {
        "Blue"
      } else {
        shown.text_at("next.choices.{rng.below(shown.int_at("next.choices.size"))}")
      }

      visit.answer(shown.int_at("next.item"), json.object().put(field, choice).finish())
    }
    "drop_item" => visit.client.delete("{visit.path}/items/{shown.int_at("next.item")}")
    step => visit.post(step)
  }
}

test "whoever does just what she's told is never refused, and gets to the end" (seed: Int) {
  set_time_limit(2m)
  with_server(() => {
    var rng = random.new(seed)
    ann = customer("ann")

    // The returns take turns and want the same units, and windows close as she answers.
    var unfinished = List<Visit>()
    for _ in 0..3 {
      var items = ["jacket", "trousers", "socks"].map(sku => "\{\"sku\": \"{sku}\"}")
      rng.shuffle(edit items)
      unfinished.push(open_return(ann, "[{items[..1 + rng.below(3)].join(",")}]"))
    }

    for _ in 0..200 {
      if unfinished.is_empty() { break }
      if rng.below(20) == 0 { wait(day * 31) }
      at = rng.below(unfinished.size)
      reply = follow_prompt(edit rng, unfinished[at], unfinished[at].show())
      expect reply.status() == 200
      if reply.text_at("status") != "open" { _ = unfinished.remove(at) }
    }

    expect unfinished.is_empty()
  })
}

// Takes a drawn step with a return of three items, and returns all of the reply that a window could
// affect.
fn take_a_step(edit rng: Rng, visit: Visit) -> Text {
  (shown, item) = (visit.show(), rng.below(3))
  reply = match shown.text_at("status") {
    "confirmed" => agent().post("{visit.path}/receive", body_of([draw_finding(edit rng, item, 1)]))
    "open" => match rng.below(8) {
      0 => visit.answer(item, [used_poor_fit, unwanted_and_sealed, faulty][rng.below(3)])
      1 => visit.plead(item, late_plea)
      2 => visit.client.delete("{visit.path}/items/{item}")
      3 => visit.decide(agent(), item, rng.below(2) == 0)
      else => if shown.text_at("next.action") == "wait" {
        visit.decide(agent(), shown.int_at("next.item"), rng.below(2) == 0)
      } else {
        follow_prompt(edit rng, visit, shown)
      }
    }
    else => return "over"
  }

  if reply.status() != 200 { return refusal(reply) }
  match reply.text_at("status") {
    "received" => "{outcomes(reply)}: {reply.json_at("amount")}"
    "canceled" => "canceled"
    else => reply.json_at("next")
  }
}

test "once she has asked for an exception, her return goes as if no more days passed" (seed: Int) {
  set_time_limit(2m)
  with_server(() => {
    var days = random.new(seed)
    buyers = [customer("ann"), customer("bo")]
    wait(day * [0, 29, 30, 31, 60][days.below(5)])
    visits = buyers.map(buyer => answered(buyer, ["jacket", "trousers", "socks"], used_poor_fit))
    for visit in visits {
      _ = visit.plead(1, late_plea)
      _ = visit.answer(0, unwanted_and_sealed)
    }

    var hers = random.new(seed), his = random.new(seed)
    at_once = List.filled_by(12, _ => take_a_step(edit his, visits[1]))
    for expected in at_once {
      wait(day * days.below(12))
      expect take_a_step(edit hers, visits[0]) == expected
    }
  })
}
