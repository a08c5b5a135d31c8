// Receiving a return with findings, and previewing that.
import tasks
import server/scenarios
import ./helpers/orders { customer, sale_of, suit_buyer }
import ./helpers/replies { declared, outcomes, payout, refund, refund_and_kept, refusal }
import ./helpers/terms { agent, load_policy_for_used_goods, with_server }
import ./helpers/visits {
  Visit, answered, coat_return, confirm_by_exception, confirmed, discount_plea, faulty, findings_of,
  found_missing, found_unwanted, late_plea, open_return, send_back, unwanted, unwanted_and_sealed,
  used_change_of_mind,
}

with scenarios

const found_damaged = `"item": 0, "reason": "changed_mind", "condition": "damaged"`

// Five faulty pairs, of six that were bought at 5.00 on three for two.
fn socks_return() -> Visit {
  load_policy_for_used_goods()
  ann = customer("ann", sale_of([("socks", 500, 6)], ["socks"], 2000))
  visit = open_return(ann, `[{"sku": "socks", "quantity": 5}]`)
  _ = visit.answer(0, faulty)
  expect visit.post("confirm").status() == 200
  visit
}

test "a missing jacket counts as kept, and is free for another return" {
  with_server(() => {
    ann = suit_buyer("ann")
    done = confirmed(ann, ["jacket", "trousers"], unwanted).inspect([found_missing])
    expect (outcomes(done), refund(done), declared(done)) == ("missing", 2000, 8000)
    expect not done.json_at("amount").contains("jacket")
    expect refund(send_back(ann, ["jacket"], unwanted)) == 6000
  })
}

test "a quote follows from what was accepted of the return ahead of it" {
  with_server(() => {
    ann = suit_buyer("ann")
    (first, second) = (confirmed(ann, ["trousers"], unwanted), confirmed(ann, ["jacket"], unwanted))
    expect (refund(first.show()), refund(second.show())) == (2000, 6000)

    done = first.inspect([found_missing])
    expect done.text_at("status") == "received" and refund(done) == 0
    expect refund(second.show()) == 4000 and refund(second.receive()) == 4000
  })
}

test "an item may have several findings, and its other units are accepted as declared" {
  with_server(() => {
    visit = socks_return()
    done = visit.inspect([found_missing, found_unwanted, found_damaged])
    expect outcomes(done) == "missing, accepted, refused []"
    expect refund_and_kept(done) == (1000, 1000) and declared(done) == 1667
    expect visit.client.get("/orders/ann").int_at("lines.0.returned") == 3
    expect visit.show().body == done.body
    expect done.text_at("inspection.by") == "agent:al"
    expect done.text_at("inspection.at") == done.text_at("history.2.at")
    expect done.json_at("inspection.findings.1")
      == `{"item":0,"quantity":1,"note":"Seen","is_missing":false,"reason":"changed_mind",`
        + `"condition":"unused","outcome":"accepted",`
        + `"text":"1 × socks: found not faulty (a change of mind) and unused. Accepted for a refund."}`
  })
}

test "findings that don't fit the return are refused, and change nothing" {
  with_server(() => {
    visit = socks_return()
    was = visit.show()
    for (body, expected) in [
      (findings_of([`"item": 0, "quantity": 5`, found_missing]), "409 too_many"),
      (findings_of([found_missing, `"item": 1`]), "422 unknown_item"),
      (findings_of([`"item": -1`]), "422 unknown_item"),
      (findings_of([found_missing, `"item": 0, "remedy": "credit"`]), "409 not_offered"),
      (findings_of([found_missing]).replace("Seen", " "), "400"),
      (findings_of([found_missing + `, "reason": "faulty"`]), "400"),
      (findings_of([found_missing + `, "replacement": "Blue"`]), "400"),
      (findings_of([`"item": 0, "replacement": " "`]), "400"),
      (findings_of([`"item": 0, "quantity": 0`]), "400"),
      (findings_of(List.filled(201, found_missing)), "400"),
    ] {
      reply = agent().post("{visit.path}/receive", body)
      expect refusal(reply).starts_with(expected)
      previewed = agent().post("{visit.path}/receive/preview", body)
      expect previewed.status() == reply.status() and previewed.body == reply.body
      expect visit.show().body == was.body
    }
  })
}

test "a dropped item takes no finding, and the others keep their numbers" {
  with_server(() => {
    visit = answered(suit_buyer("ann"), ["jacket", "trousers"], faulty)
    _ = visit.client.delete("{visit.path}/items/0")
    _ = visit.post("confirm")
    expect refusal(visit.inspect([found_unwanted])) == "422 unknown_item"
    expect refund(visit.inspect([found_unwanted.replace("0", "1")])) == 2000
  })
}

test "a body with no findings leaves no inspection" {
  with_server(() => {
    visit = confirmed(suit_buyer("ann"), ["trousers"], faulty)
    done = agent().post("{visit.path}/receive", each("", `{}`, `{"findings": []}`))
    expect refund(done) == 3200 and not done.contains("inspection")
  })
}

test "goods that turn out to be faulty get another remedy, and aren't refused" {
  with_server(() => {
    visit = confirmed(suit_buyer("ann"), ["trousers"], unwanted.replace("refund", "credit"))
    expect visit.show().int_at("amount.credit_cents") == 2000

    found_faulty = `"item": 0, "reason": "faulty"`
    for (more, needed) in [
      ("", "a remedy: repair or exchange or refund"),
      (`, "remedy": "exchange"`, "the replacement"),
    ] {
      reply = visit.inspect([found_faulty + more])
      expect refusal(reply) == "409 answer_needed"
      expect reply.text_at("message") == "findings[0] needs {needed}"
    }

    expect refund(visit.inspect([found_faulty + `, "remedy": "refund"`])) == 3200
  })
}

test "an exchange that has sold out becomes a refund" {
  with_server(() => {
    swap = `{"reason": "faulty", "remedy": "exchange", "replacement": "Size L"}`
    done =
      confirmed(suit_buyer("ann"), ["trousers"], swap).inspect([`"item": 0, "remedy": "refund"`])
    expect (refund(done), declared(done)) == (3200, 0)
    expect done.text_at("items.0.remedy") == "exchange"
  })
}

test "an approval counts at an inspection, unless what's found would have lapsed it" {
  (finding, outcome, cents) = each(
    (`"item": 0, "condition": "damaged"`, "refused []", 0),
    (`"item": 0, "condition": "unused"`, "accepted", 9000),
    (`"item": 0`, "accepted", 9000),
  )

  with_server(() => {
    visit = coat_return(
      days: 40,
      `{"reason": "changed_mind", "condition": "unused", "packaging": "opened"}`,
    )
    _ = confirm_by_exception(visit, late_plea)
    done = visit.inspect([finding])
    expect outcomes(done) == outcome and refund(done) == cents
    expect done.text_at("exceptions.0.status") == "approved"
  })
}

test "an approval covers goods that are found better than she said, and no worse" {
  (found, outcome, cents) = each(
    (`"condition": "unused"`, "accepted", 9000),
    (`"packaging": "sealed"`, "accepted", 9000),
    (`"condition": "unused", "packaging": "sealed"`, "accepted", 9000),
    (`"condition": "unused", "packaging": "missing"`, "refused []", 0),
    (`"condition": "damaged"`, "refused []", 0),
    (`"reason": "poor_fit"`, "refused []", 0),
  )

  with_server(() => {
    visit = coat_return(days: 40, used_change_of_mind)
    _ = confirm_by_exception(visit, late_plea)
    done = visit.inspect([`"item": 0, ` + found])
    expect outcomes(done) == outcome and refund(done) == cents
  })
}

test "goods that no longer fit their approval go by the policy, without its discount" {
  with_server(() => {
    visit = answered(
      suit_buyer("ann"),
      ["trousers"],
      unwanted_and_sealed.replace("changed_mind", "poor_fit"),
    )
    expect refund(confirm_by_exception(visit, discount_plea)) == 3200
    done = visit.inspect([`"item": 0, "packaging": "opened"`])
    expect outcomes(done) == "accepted" and refund(done) == 2000
  })
}

test "a preview shows what receiving would give, and changes nothing" {
  with_server(() => {
    visit = confirmed(suit_buyer("ann"), ["trousers"], faulty)
    was = visit.show()
    expect refund(was) == 3200 and not was.contains("inspection")
    expect agent().post("{visit.path}/receive/preview", "").body
      == "\{\"amount\":{was.json_at("amount")}}"

    partial = visit.preview([`"item": 0, "reason": "changed_mind"`])
    expect refusal(partial) == "409 answer_needed" and partial.contains("the condition")

    previewed = visit.preview([found_unwanted])
    expect (outcomes(previewed), refund(previewed), declared(previewed)) == ("accepted", 2000, 3200)
    for step in ["receive", "receive/preview"] {
      expect visit.client.post("{visit.path}/{step}", findings_of([found_unwanted])).status() == 403
    }

    expect visit.show().body == was.body

    done = visit.inspect([found_unwanted])
    for part in ["amount", "inspection.by", "inspection.declared_cents", "inspection.findings"] {
      expect done.json_at(part) == previewed.json_at(part)
    }

    expect done.json_at("items") == was.json_at("items")
    expect refusal(visit.preview([found_unwanted])) == "409 wrong_status"
    expect refusal(visit.inspect([found_unwanted])) == "409 wrong_status"
  })
}

test "a preview shows the remedies that the agent could offer her for used goods" {
  with_server(() => {
    visit = confirmed(suit_buyer("ann"), ["trousers"], faulty)
    found_used = found_unwanted.replace("unused", "used")
    previewed = visit.preview([found_used])
    expect outcomes(previewed) == `refused ["credit"]` and payout(previewed) == (0, 0)
    expect refusal(visit.inspect([found_used + `, "remedy": "refund"`])) == "409 not_offered"
    expect payout(visit.inspect([found_used + `, "remedy": "credit"`])) == (2000, 0)

    bo = suit_buyer("bo")
    done = confirmed(bo, ["trousers"], faulty).inspect([found_damaged])
    expect outcomes(done) == "refused []" and payout(done) == (0, 0)
    expect done.text_at("status") == "received"
    expect bo.get("/orders/bo").int_at("lines.1.returned") == 0
  })
}

test "what she declared is priced as the parcel arrives, and not as it was quoted" {
  with_server(() => {
    ann = suit_buyer("ann")
    _ = confirmed(ann, ["trousers"], unwanted)
    second = confirmed(ann, ["jacket"], unwanted)
    expect refund(second.show()) == 6000 and refund(second.preview([])) == 4000
    expect declared(second.inspect([found_missing])) == 4000
  })
}

test "of two inspections at once, one stands, whatever fails" {
  with_server(() => {
    ann = suit_buyer("ann")
    visit = confirmed(ann, ["trousers"], faulty)
    findings: List<Str> = [found_unwanted, found_missing]
    replies = simulate(() => tasks.map_index(2, i => visit.inspect([findings[i]])))
    was_saved = visit.show().text_at("status") == "received"
    for reply in replies {
      if reply.end is :status(200) { expect visit.show().body == reply.body }
    }

    expect visit.inspect([found_unwanted]).status() == if was_saved { 409 } else { 200 }
    done = visit.show()
    expect (outcomes(done), refund(done)) is ("accepted", 2000) | ("missing", 0)
    expect ann.get("/orders/ann").int_at("refunded_cents") == refund(done)
  })
}
