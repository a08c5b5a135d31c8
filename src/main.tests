// These tests run the real server on a simulated network, disk and clock.
import json
import random { Rng }
import tasks
import server/scenarios { Reply, TestClient, day, wait }
import ./finding { Finding }
import ./item { Answers }
import ./policy { Condition, Packaging, Reason, Remedy }
import ./samples { Sample }
import ./tally { Goods }
import ./scenes/helpers/orders {
  clothes_buyer, coat_boots_socks, customer, order_total, sale, sale_of, sale_without_offers,
  suit_buyer, suit_sale, with_percent,
}
import ./scenes/helpers/replies {
  adjustments, declared, entries_of, outcomes, payout, refund, refund_and_fee, refund_and_kept,
  refusal,
}
import ./scenes/helpers/terms {
  agent, load_bundle, load_offer, load_policy_for_used_goods, shop, twenty_off, with_server,
}
import ./scenes/helpers/visits {
  Visit, answered, coat_return, confirm_by_exception, confirmed, discount_plea, faulty, findings_of,
  found_missing, found_unwanted, late_plea, open_return, send_back, unwanted, unwanted_and_sealed,
  used_change_of_mind, used_poor_fit,
}

with scenarios

test "a window is judged when the return is confirmed" {
  with_server(() => {
    ann = customer("ann")
    (early, late) = (
      answered(ann, ["jacket"], unwanted_and_sealed),
      answered(ann, ["socks"], unwanted_and_sealed),
    )
    wait(day * 30)
    expect early.post("confirm").status() == 200
    wait(day)
    expect refund(early.show()) == 4000
    expect refusal(late.post("confirm")) == "409 not_ready"
    expect late.show().json_at("next.choices") == `["credit"]`
  })
}

test "a window's days end at midnight in UTC, and it's open before delivery" {
  with_server(() => {
    ann = customer("ann")
    (early, late) = (
      answered(ann, ["jacket"], unwanted_and_sealed),
      answered(ann, ["socks"], unwanted_and_sealed),
    )
    wait(day * 30 + 14h + 58m)  // A scene starts just after 09:00.
    expect early.post("confirm").status() == 200
    wait(2m)
    expect refusal(late.post("confirm")) == "409 not_ready"

    bo = customer("bo", sale.replace("2027-03-01", "9999-12-31"))
    expect refund(confirmed(bo, ["jacket"], unwanted_and_sealed).show()) == 4000
  })
}

test "a cheap item doesn't keep a saving that no basket earns" {
  with_server(() => {
    load_offer("20-off", twenty_off)
    order = sale_of(coat_boots_socks, ["20-off"], 12_400)
    (ann, bo, cy) = (customer("ann", order), customer("bo", order), customer("cy", order))
    expect refund(send_back(ann, ["boots"])) == 3000
    expect refund_and_kept(send_back(ann, ["socks"])) == (400, 9000)
    expect refund(send_back(bo, ["socks"])) == 400
    expect refund_and_kept(send_back(bo, ["boots"])) == (3000, 9000)
    expect refund_and_kept(send_back(cy, ["boots", "socks"])) == (3400, 9000)
  })
}

test "a cheap faulty item doesn't keep a saving that no basket earns" {
  with_server(() => {
    load_offer("20-off", twenty_off)
    ann = customer("ann", sale_of(coat_boots_socks, ["20-off"], 12_400))
    expect refund(send_back(ann, ["boots"])) == 3000
    expect refund(send_back(ann, ["socks"], faulty)) == 400
  })
}

test "a cheap item doesn't keep a percentage off that no basket earns" {
  with_server(() => {
    load_offer("fifth", twenty_off.replace(`"cents_off": 2000`, `"percent_off": 20`))
    ann = customer("ann", sale_of(coat_boots_socks, ["fifth"], 11_520))
    expect refund(send_back(ann, ["boots"])) == 2120
    expect refund(send_back(ann, ["socks"])) == 400
  })
}

test "what she keeps costs what its cheapest basket does" {
  with_server(() => {
    load_offer("20-off", twenty_off)
    five = coat_boots_socks + [("scarf", 700, 1), ("hat", 500, 1)]
    ann = customer("ann", sale_of(five, ["20-off"], 13_600))
    expect refund_and_kept(send_back(ann, ["boots", "scarf", "hat", "socks"])) == (5500, 8100)

    outfit: List<(Str, Int, Int)> = [
      ("jacket", 6000, 1),
      ("trousers", 4000, 1),
      ("belt", 1500, 1),
      ("boots", 5000, 1),
      ("socks", 300, 1),
    ]
    bo = customer("bo", sale_of(outfit, ["suit", "20-off"], 12_800))
    expect refund(send_back(bo, ["boots", "socks"])) == 3300

    cy = customer("cy", sale_of([("coat", 9000, 1), ("belt", 1500, 1)], ["20-off"], 8500))
    expect refund_and_kept(send_back(cy, ["belt"])) == (0, 8500)
  })
}

fn others(count: Int) -> List<Text> { List.filled_by(count, at => "other-{at}") }

// She bought these goods, and one of each of `more` at `price`, under the clothes policy.
fn large_order(
  goods: [(Str, Int, Int)],
  more: [Text],
  price: Int,
  offers: [Str],
  paid: Int,
) -> TestClient {
  clothes_buyer("ann", sale_of(goods + more.map(sku => (sku[..], price, 1)), offers, paid))
}

const tv_lamp_cable: List<(Str, Int, Int)> = [
  ("tv", 90_000, 1),
  ("lamp", 70_000, 1),
  ("cable", 400, 1),
]

const two_hundred_off =
  `{"type": "spend", "threshold_cents": 100000, "saving": {"cents_off": 20000}}`

test "a 4.00 cable from a large order gives 4.00" {
  with_server(() => {
    load_offer("200-off", two_hundred_off)
    more = others(13)
    ann = large_order(tv_lamp_cable, more, 100, ["200-off"], 141_700)
    expect refund(send_back(ann, ["lamp"], unwanted)) == 50_000
    expect refund(send_back(ann, ["cable"], unwanted)) == 400
    expect refund(send_back(ann, more.map(sku => sku[..]), unwanted)) == 1300
  })
}

test "fifteen products from an order of a hundred give just their price, less the lost offer" {
  with_server(() => {
    load_offer("200-off", two_hundred_off)
    more = others(97)
    ann = large_order(tv_lamp_cable, more, 50, ["200-off"], 145_250)
    skus: List<Str> = ["lamp", "cable"]
    expect refund(send_back(ann, skus + more[84..].map(sku => sku[..]), unwanted)) == 51_050
  })
}

test "a faulty pair of socks from a large order doesn't win back an offer" {
  with_server(() => {
    load_offer("20-off", twenty_off)
    goods: List<(Str, Int, Int)> = [("coat", 7600, 1), ("boots", 6000, 1), ("socks", 500, 3)]
    ann = large_order(goods, others(12), 100, ["socks", "20-off"], 13_800)
    expect refund(send_back(ann, ["boots"], unwanted)) == 4000
    expect refund(send_back(ann, ["socks"], faulty)) == 334
  })
}

const coat_boots_three_socks: List<(Str, Int, Int)> = [
  ("coat", 9100, 1),
  ("boots", 5000, 1),
  ("socks", 400, 3),
]

test "a faulty pair of socks doesn't win back an offer, whenever it comes back" {
  with_server(() => {
    load_offer("20-off", twenty_off)
    order = sale_of(coat_boots_three_socks, ["socks", "20-off"], 12_900)
    (ann, bo, cy) = (customer("ann", order), customer("bo", order), customer("cy", order))
    expect refund_and_kept(send_back(ann, ["boots"])) == (3000, 9900)
    socks = send_back(ann, ["socks"], faulty)
    expect refund_and_kept(socks) == (267, 9633)
    expect socks.int_at("amount.explanation.0.cents") == 400
    expect adjustments(socks, items: 1) == [(-133, false)]

    expect refund(send_back(bo, ["socks"], faulty)) == 267
    boots = send_back(bo, ["boots"])
    expect refund_and_kept(boots) == (3000, 9633)
    expect adjustments(boots, items: 1) == [(-2000, true)]

    both = answered(cy, ["boots", "socks"], unwanted_and_sealed)
    expect refund_and_kept(both.answer(1, faulty)) == (3267, 9633)
    _ = both.post("confirm")
    expect refund_and_kept(both.receive()) == (3267, 9633)
  })
}

test "a faulty part of a bundle keeps an offer just if the bundle's price earned it" {
  (belt, paid, for_boots, for_trousers, kept) =
    each((1500, 12_500, 3000, 3200, 6300), (2000, 13_000, 5000, 2560, 5440))
  with_server(() => {
    load_offer("20-off", twenty_off)
    goods: List<(Str, Int, Int)> = [
      ("jacket", 6000, 1),
      ("trousers", 4000, 1),
      ("belt", belt, 1),
      ("boots", 5000, 1),
    ]
    ann = customer("ann", sale_of(goods, ["suit", "20-off"], paid))
    expect refund(send_back(ann, ["boots"])) == for_boots
    expect refund_and_kept(send_back(ann, ["trousers"], faulty)) == (for_trousers, kept)
  })
}

test "a faulty shirt doesn't earn an offer with an unwanted one put back" {
  with_server(() => {
    load_offer("20-off", twenty_off)
    load_offer("shirts", `{"type": "multibuy", "sku": "shirt", "buy": 3, "pay_for": 2}`)
    goods: List<(Str, Int, Int)> = [("coat", 5999, 1), ("shirt", 1999, 3), ("boots", 7999, 1)]
    ann = customer("ann", sale_of(goods, ["shirts", "20-off"], 15_996))
    expect refund(send_back(ann, ["shirt", "boots"])) == 5999
    expect refund(send_back(ann, ["shirt"], faulty)) == 1999
  })
}

test "a discount that she still has isn't called undone" {
  with_server(() => {
    load_offer("tenth", `{"type": "spend", "threshold_cents": 5000, "saving": {"percent_off": 10}}`)
    ann = customer("ann", sale_of(coat_boots_socks[..2], ["tenth"], 12_600))
    boots = send_back(ann, ["boots"])
    expect refund(boots) == 4500 and boots.int_at("amount.explanation.0.cents") == 5000
    expect adjustments(boots, items: 1) == [(-500, false)]
  })
}

test "the discount of a whole set that comes back isn't called undone" {
  with_server(() => {
    ann = customer("ann", sale_of([("socks", 500, 6)], ["socks"], 2000))
    visit = open_return(ann, `[{"sku": "socks", "quantity": 3}]`)
    socks = visit.answer(0, unwanted_and_sealed)
    expect refund(socks) == 1000 and socks.int_at("amount.explanation.0.cents") == 1500
    expect adjustments(socks, items: 1) == [(-500, false)]
  })
}

test "a bundle is called undone only if she keeps part of it" {
  with_server(() => {
    suit = sale_of([("jacket", 6000, 1), ("trousers", 4000, 1)], ["suit"], 8000)
    part = send_back(customer("ann", suit), ["trousers"])
    expect refund(part) == 2000 and adjustments(part, items: 1) == [(-2000, true)]
    whole = send_back(customer("bo", suit), ["jacket", "trousers"])
    expect refund(whole) == 8000 and adjustments(whole, items: 2) == [(-2000, false)]
  })
}

test "goods that are left at their list price aren't said to hold on to a discount" {
  with_server(() => {
    load_offer("fifth", twenty_off.replace(`"cents_off": 2000`, `"percent_off": 20`))
    order = sale_of([("coat", 8000, 1), ("hat", 1000, 1), ("belt", 1000, 1)], ["fifth"], 8000)
    (ann, bo) = (customer("ann", order), customer("bo", order))
    _ = send_back(ann, ["belt"])
    coat = send_back(ann, ["coat"], faulty)
    expect refund_and_kept(coat) == (7000, 1000)
    expect not coat.contains("holds on to its share")
    expect send_back(bo, ["coat"], faulty).contains("holds on to its share")
  })
}

test "a saving that grows isn't said to stop her price from rising" {
  with_server(() => {
    // In their bundle the coat and the tie come to 90.00. The coat alone reaches the threshold.
    load_offer("20-off", twenty_off)
    load_bundle("set", ["coat", "tie"], 9000)
    goods: List<(Str, Int, Int)> = [("coat", 10_000, 1), ("tie", 500, 1), ("boots", 4000, 1)]
    ann = customer("ann", sale_of(goods, ["set", "20-off"], 11_000))
    expect refund_and_kept(send_back(ann, ["boots"])) == (2000, 9000)
    tie = send_back(ann, ["tie"], faulty)
    expect refund_and_kept(tie) == (1000, 8000)
    expect entries_of(tie) == [500, -71, -1429, 2000]
    expect tie.text_at("amount.explanation.3.text")
      == "20-off: 20.00 is added, since what you keep now saves more by this offer"
  })
}

// The coat and the scarf reach the threshold only without their bundle, which has the socks too.
fn winter_buyer(saving: Str, paid: Int) -> TestClient {
  load_bundle("set", ["coat", "scarf", "socks"], 9000)
  load_offer("spend", twenty_off.replace(`"cents_off": 2000`, saving))
  goods: List<(Str, Int, Int)> = [
    ("coat", 7000, 1),
    ("scarf", 3000, 1),
    ("socks", 400, 1),
    ("boots", 5000, 1),
  ]
  clothes_buyer("ann", sale_of(goods, ["set", "spend"], paid))
}

test "a saving that she keeps in full isn't taken off, and the bundle that she loses is" {
  with_server(() => {
    done = send_back(winter_buyer(`"cents_off": 2000`, 12_000), ["socks", "boots"], unwanted)
    expect refund(done) == 4000 and entries_of(done) == [400, 5000, -1400]
    expect done.text_at("amount.explanation.2.text")
      .starts_with("set: 14.00 of the discount is undone")
  })
}

test "of a percentage that she still earns, just the returned goods' own share is taken off" {
  with_server(() => {
    done = send_back(winter_buyer(`"percent_off": 20`, 11_200), ["socks", "boots"], unwanted)
    expect refund(done) == 3200 and adjustments(done, items: 2) == [(-1400, true), (-800, false)]
  })
}

test "she isn't told that she holds on to a bundle that her price doesn't use" {
  with_server(() => {
    ann = winter_buyer(`"cents_off": 2000`, 12_000)
    expect refund(send_back(ann, ["boots"], unwanted)) == 3000
    socks = send_back(ann, ["socks"], faulty)
    expect refund(socks) == 1000 and entries_of(socks) == [400, -53, -1347, 2000]
    expect socks.text_at("amount.explanation.2.text")
      .starts_with("set: 13.47 of the discount is undone")
    expect not socks.contains("holds on to its share")
  })
}

test "an agent approves an exception, which goes on record" {
  with_server(() => {
    ann = customer("ann")
    visit = answered(ann, ["trousers"], used_poor_fit)
    expect visit.plead(0, discount_plea).text_at("next.action") == "wait"
    expect refusal(visit.answer(0, `{"remedy": "refund"}`)) == "409 not_offered"
    expect visit.decide(ann, 0, true).status() == 403
    expect visit.decide(agent(), 0, true).json_at("next.choices") == `["refund"]`

    _ = visit.answer(0, `{"remedy": "refund"}`)
    _ = visit.post("confirm")
    done = visit.receive()
    expect refund(done) == 3200
    expect done.text_at("exceptions.0.status") == "approved"
    expect done.text_at("exceptions.0.by") == "order:ann"
    expect done.text_at("exceptions.0.answers.condition") == "used"
    expect done.text_at("exceptions.0.decision.by") == "agent:al"
  })
}

test "an approval that has lapsed says so, and keeps its decision on record" {
  with_server(() => {
    visit = answered(customer("ann"), ["trousers"], unwanted_and_sealed)
    _ = visit.plead(0, discount_plea)
    _ = visit.decide(agent(), 0, true)
    expect refund(visit.answer(0, `{"remedy": "refund"}`)) == 3200

    changed = visit.answer(0, `{"packaging": "opened"}`)
    expect refund(changed) == 2000
    expect changed.text_at("exceptions.0.status") == "lapsed"
    expect changed.json_at("exceptions.0.decision.is_approved") == "true"

    restored = visit.answer(0, `{"packaging": "sealed"}`)
    expect refund(restored) == 3200 and restored.text_at("exceptions.0.status") == "approved"
  })
}

const changed_mind = `{"reason": "changed_mind"}`

test "nobody can ask for an exception until all three questions are answered" {
  with_server(() => {
    visit = coat_return(days: 40, changed_mind)
    for (topic, choice) in [("condition", "unused"), ("packaging", "opened")] {
      was = visit.show()
      for client in [visit.client, agent()] {
        reply = Visit { ..visit, client }.plead(0, late_plea)
        expect reply.status() == 409 and reply.text_at("error") == "answer_needed"
        expect reply.text_at("message") == "the {topic} is needed first"
      }

      expect visit.show().body == was.body and was.int_at("exceptions.size") == 0
      _ = visit.answer(0, json.object().put(topic, choice).finish())
    }

    expect visit.plead(0, late_plea).json_at("exceptions.0.answers")
      == `{"reason":"changed_mind","condition":"unused","packaging":"opened"}`
  })
}

test "a prompt that suggests an exception says which answers it still needs" {
  with_server(() => {
    visit = coat_return(days: 40, changed_mind)
    suggestion = "The return policy doesn't cover coat. Cancel the return, or ask for an exception."
    for (answers, needs) in [
      (changed_mind, " An exception needs the condition and the packaging first."),
      (`{"condition": "unused"}`, " An exception needs the packaging first."),
      (`{"packaging": "opened"}`, ""),
    ] {
      reply = visit.answer(0, answers)
      expect reply.text_at("next.action") == "cancel"
      expect reply.text_at("next.text") == suggestion + needs
    }
  })
}

test "forgiving lateness doesn't refund a coat that turns out to be damaged" {
  with_server(() => {
    visit = coat_return(days: 40, changed_mind)
    _ = visit.answer(0, `{"condition": "unused", "packaging": "opened"}`)
    _ = visit.plead(0, late_plea)
    _ = visit.decide(agent(), 0, true)
    expect refund(visit.answer(0, `{"remedy": "refund"}`)) == 9000

    expect visit.answer(0, `{"condition": "damaged"}`).text_at("exceptions.0.status") == "lapsed"
    expect refusal(visit.post("confirm")) == "409 not_ready"

    expect visit.answer(0, `{"condition": "unused"}`).text_at("exceptions.0.status") == "approved"
    expect visit.post("confirm").status() == 200
    expect refund(visit.receive()) == 9000
  })
}

test "she goes on with other items while she waits, and a dropped item's exception lapses" {
  with_server(() => {
    visit = answered(customer("ann"), ["trousers", "jacket"], used_poor_fit)
    expect visit.plead(0, discount_plea).int_at("next.item") == 1
    expect visit.client.delete("{visit.path}/items/0").text_at("exceptions.0.status") == "lapsed"
    expect visit.decide(agent(), 0, true).status() == 404
  })
}

test "of two decisions at once, one stands" {
  with_server(() => {
    visit = answered(customer("ann"), ["trousers"], used_poor_fit)
    _ = visit.plead(0, discount_plea)
    statuses =
      simulate(only: [], () => tasks.map_index(2, i => visit.decide(agent(), 0, i == 0).status()))
    expect statuses.sorted() == [200, 409]
    expected = if statuses[0] == 200 { "approved" } else { "declined" }
    expect visit.show().text_at("exceptions.0.status") == expected
  })
}

const found_damaged = `"item": 0, "reason": "changed_mind", "condition": "damaged"`

test "a missing jacket counts as kept, and is free for another return" {
  with_server(() => {
    ann = suit_buyer("ann")
    done = confirmed(ann, ["jacket", "trousers"], unwanted).inspect([found_missing])
    expect (outcomes(done), refund(done), declared(done)) == ("missing", 2000, 8000)
    expect not done.json_at("amount").contains("jacket")
    expect refund(send_back(ann, ["jacket"], unwanted)) == 6000
  })
}

test "a quote follows from what was accepted of the return ahead of it" {
  with_server(() => {
    ann = suit_buyer("ann")
    (first, second) = (confirmed(ann, ["trousers"], unwanted), confirmed(ann, ["jacket"], unwanted))
    expect (refund(first.show()), refund(second.show())) == (2000, 6000)

    done = first.inspect([found_missing])
    expect done.text_at("status") == "received" and refund(done) == 0
    expect refund(second.show()) == 4000 and refund(second.receive()) == 4000
  })
}

// Five faulty pairs, of six that were bought at 5.00 on three for two.
fn socks_return() -> Visit {
  load_policy_for_used_goods()
  ann = customer("ann", sale_of([("socks", 500, 6)], ["socks"], 2000))
  visit = open_return(ann, `[{"sku": "socks", "quantity": 5}]`)
  _ = visit.answer(0, faulty)
  expect visit.post("confirm").status() == 200
  visit
}

test "an item may have several findings, and its other units are accepted as declared" {
  with_server(() => {
    visit = socks_return()
    done = visit.inspect([found_missing, found_unwanted, found_damaged])
    expect outcomes(done) == "missing, accepted, refused []"
    expect refund_and_kept(done) == (1000, 1000) and declared(done) == 1667
    expect visit.client.get("/orders/ann").int_at("lines.0.returned") == 3
    expect visit.show().body == done.body
    expect done.text_at("inspection.by") == "agent:al"
    expect done.text_at("inspection.at") == done.text_at("history.2.at")
    expect done.json_at("inspection.findings.1")
      == `{"item":0,"quantity":1,"note":"Seen","is_missing":false,"reason":"changed_mind",`
        + `"condition":"unused","outcome":"accepted",`
        + `"text":"1 × socks: found not faulty (a change of mind) and unused. Accepted for a refund."}`
  })
}

test "findings that don't fit the return are refused, and change nothing" {
  with_server(() => {
    visit = socks_return()
    was = visit.show()
    for (body, expected) in [
      (findings_of([`"item": 0, "quantity": 5`, found_missing]), "409 too_many"),
      (findings_of([found_missing, `"item": 1`]), "422 unknown_item"),
      (findings_of([`"item": -1`]), "422 unknown_item"),
      (findings_of([found_missing, `"item": 0, "remedy": "credit"`]), "409 not_offered"),
      (findings_of([found_missing]).replace("Seen", " "), "400"),
      (findings_of([found_missing + `, "reason": "faulty"`]), "400"),
      (findings_of([found_missing + `, "replacement": "Blue"`]), "400"),
      (findings_of([`"item": 0, "replacement": " "`]), "400"),
      (findings_of([`"item": 0, "quantity": 0`]), "400"),
      (findings_of(List.filled(201, found_missing)), "400"),
    ] {
      reply = agent().post("{visit.path}/receive", body)
      expect refusal(reply).starts_with(expected)
      previewed = agent().post("{visit.path}/receive/preview", body)
      expect previewed.status() == reply.status() and previewed.body == reply.body
      expect visit.show().body == was.body
    }
  })
}

test "a dropped item takes no finding, and the others keep their numbers" {
  with_server(() => {
    visit = answered(suit_buyer("ann"), ["jacket", "trousers"], faulty)
    _ = visit.client.delete("{visit.path}/items/0")
    _ = visit.post("confirm")
    expect refusal(visit.inspect([found_unwanted])) == "422 unknown_item"
    expect refund(visit.inspect([found_unwanted.replace("0", "1")])) == 2000
  })
}

test "a body with no findings leaves no inspection" {
  with_server(() => {
    visit = confirmed(suit_buyer("ann"), ["trousers"], faulty)
    done = agent().post("{visit.path}/receive", each("", `{}`, `{"findings": []}`))
    expect refund(done) == 3200 and not done.contains("inspection")
  })
}

test "goods that turn out to be faulty get another remedy, and aren't refused" {
  with_server(() => {
    visit = confirmed(suit_buyer("ann"), ["trousers"], unwanted.replace("refund", "credit"))
    expect visit.show().int_at("amount.credit_cents") == 2000

    found_faulty = `"item": 0, "reason": "faulty"`
    for (more, needed) in [
      ("", "a remedy: repair or exchange or refund"),
      (`, "remedy": "exchange"`, "the replacement"),
    ] {
      reply = visit.inspect([found_faulty + more])
      expect refusal(reply) == "409 answer_needed"
      expect reply.text_at("message") == "findings[0] needs {needed}"
    }

    expect refund(visit.inspect([found_faulty + `, "remedy": "refund"`])) == 3200
  })
}

test "an exchange that has sold out becomes a refund" {
  with_server(() => {
    swap = `{"reason": "faulty", "remedy": "exchange", "replacement": "Size L"}`
    done =
      confirmed(suit_buyer("ann"), ["trousers"], swap).inspect([`"item": 0, "remedy": "refund"`])
    expect (refund(done), declared(done)) == (3200, 0)
    expect done.text_at("items.0.remedy") == "exchange"
  })
}

test "an approval counts at an inspection, unless what's found would have lapsed it" {
  (finding, outcome, cents) = each(
    (`"item": 0, "condition": "damaged"`, "refused []", 0),
    (`"item": 0, "condition": "unused"`, "accepted", 9000),
    (`"item": 0`, "accepted", 9000),
  )

  with_server(() => {
    visit = coat_return(
      days: 40,
      `{"reason": "changed_mind", "condition": "unused", "packaging": "opened"}`,
    )
    _ = confirm_by_exception(visit, late_plea)
    done = visit.inspect([finding])
    expect outcomes(done) == outcome and refund(done) == cents
    expect done.text_at("exceptions.0.status") == "approved"
  })
}

test "an approval covers goods that are found better than she said, and no worse" {
  (found, outcome, cents) = each(
    (`"condition": "unused"`, "accepted", 9000),
    (`"packaging": "sealed"`, "accepted", 9000),
    (`"condition": "unused", "packaging": "sealed"`, "accepted", 9000),
    (`"condition": "unused", "packaging": "missing"`, "refused []", 0),
    (`"condition": "damaged"`, "refused []", 0),
    (`"reason": "poor_fit"`, "refused []", 0),
  )

  with_server(() => {
    visit = coat_return(days: 40, used_change_of_mind)
    _ = confirm_by_exception(visit, late_plea)
    done = visit.inspect([`"item": 0, ` + found])
    expect outcomes(done) == outcome and refund(done) == cents
  })
}

test "an approval stands if she corrects her own answer to a better one" {
  with_server(() => {
    visit = coat_return(days: 40, used_change_of_mind)
    _ = visit.plead(0, late_plea)
    _ = visit.decide(agent(), 0, true)
    _ = visit.answer(0, `{"remedy": "refund"}`)
    expect visit.answer(0, `{"condition": "damaged"}`).text_at("exceptions.0.status") == "lapsed"
    expect visit.answer(0, `{"condition": "unused"}`).text_at("exceptions.0.status") == "approved"
    _ = visit.post("confirm")
    expect refund(visit.receive()) == 9000
  })
}

test "goods that no longer fit their approval go by the policy, without its discount" {
  with_server(() => {
    visit = answered(
      suit_buyer("ann"),
      ["trousers"],
      unwanted_and_sealed.replace("changed_mind", "poor_fit"),
    )
    expect refund(confirm_by_exception(visit, discount_plea)) == 3200
    done = visit.inspect([`"item": 0, "packaging": "opened"`])
    expect outcomes(done) == "accepted" and refund(done) == 2000
  })
}

test "findings are judged as of the day that she confirmed" {
  (days, outcome, cents) = each((30, "accepted", 2000), (31, "refused []", 0))
  with_server(() => {
    visit = answered(suit_buyer("ann"), ["trousers"], faulty)
    wait(day * days)
    _ = visit.post("confirm")
    wait(day * (35 - days))
    done = visit.inspect([found_unwanted])
    expect outcomes(done) == outcome and refund(done) == cents
  })
}

// On this day she returns an unwanted coat, and asks for an exception on a used hat, as item 1.
fn coat_and_hat_return(days: Int) -> Visit {
  ann = clothes_buyer("ann", sale_without_offers([("coat", 9000, 1), ("hat", 2000, 1)]))
  wait(day * 28)
  visit = open_return(ann, `[{"sku": "coat"}, {"sku": "hat"}]`)
  _ = visit.answer(0, unwanted)
  _ = visit.answer(1, used_change_of_mind)
  wait(day * (days - 28))
  expect visit.plead(1, late_plea).status() == 200
  visit
}

test "her coat stays in time while she waits for an agent to approve her hat" {
  with_server(() => {
    visit = coat_and_hat_return(days: 28)
    wait(day * 3)
    expect visit.show().text_at("next.action") == "wait"
    _ = visit.decide(agent(), 1, true)
    _ = visit.answer(1, `{"remedy": "refund"}`)
    expect visit.post("confirm").status() == 200
    expect refund(visit.receive()) == 11_000
  })
}

test "her coat stays in time if an agent declines her hat, even at a later inspection" {
  with_server(() => {
    visit = coat_and_hat_return(days: 28)
    wait(day * 3)
    _ = visit.decide(agent(), 1, false)
    _ = visit.client.delete("{visit.path}/items/1")
    expect visit.post("confirm").status() == 200
    wait(day * 9)
    expect refund(visit.preview([])) == 9000
    done = visit.inspect([`"item": 0, "reason": "poor_fit"`])
    expect outcomes(done) == "accepted" and refund(done) == 9000
  })
}

test "asking for an exception opens no window that had closed, and holds none for another return" {
  with_server(() => {
    if each(true, false) {
      visit = coat_and_hat_return(days: 31)
      expect visit.show().text_at("next.text").starts_with("The return policy doesn't cover coat")
      expect refusal(visit.answer(0, unwanted)) == "409 not_offered"
    } else {
      other = answered(coat_and_hat_return(days: 28).client, ["coat"], unwanted)
      wait(day * 3)
      expect refusal(other.post("confirm")) == "409 not_ready"
    }
  })
}

test "a preview shows what receiving would give, and changes nothing" {
  with_server(() => {
    visit = confirmed(suit_buyer("ann"), ["trousers"], faulty)
    was = visit.show()
    expect refund(was) == 3200 and not was.contains("inspection")
    expect agent().post("{visit.path}/receive/preview", "").body
      == "\{\"amount\":{was.json_at("amount")}}"

    partial = visit.preview([`"item": 0, "reason": "changed_mind"`])
    expect refusal(partial) == "409 answer_needed" and partial.contains("the condition")

    previewed = visit.preview([found_unwanted])
    expect (outcomes(previewed), refund(previewed), declared(previewed)) == ("accepted", 2000, 3200)
    for step in ["receive", "receive/preview"] {
      expect visit.client.post("{visit.path}/{step}", findings_of([found_unwanted])).status() == 403
    }

    expect visit.show().body == was.body

    done = visit.inspect([found_unwanted])
    for part in ["amount", "inspection.by", "inspection.declared_cents", "inspection.findings"] {
      expect done.json_at(part) == previewed.json_at(part)
    }

    expect done.json_at("items") == was.json_at("items")
    expect refusal(visit.preview([found_unwanted])) == "409 wrong_status"
    expect refusal(visit.inspect([found_unwanted])) == "409 wrong_status"
  })
}

test "a preview shows the remedies that the agent could offer her for used goods" {
  with_server(() => {
    visit = confirmed(suit_buyer("ann"), ["trousers"], faulty)
    found_used = found_unwanted.replace("unused", "used")
    previewed = visit.preview([found_used])
    expect outcomes(previewed) == `refused ["credit"]` and payout(previewed) == (0, 0)
    expect refusal(visit.inspect([found_used + `, "remedy": "refund"`])) == "409 not_offered"
    expect payout(visit.inspect([found_used + `, "remedy": "credit"`])) == (2000, 0)

    bo = suit_buyer("bo")
    done = confirmed(bo, ["trousers"], faulty).inspect([found_damaged])
    expect outcomes(done) == "refused []" and payout(done) == (0, 0)
    expect done.text_at("status") == "received"
    expect bo.get("/orders/bo").int_at("lines.1.returned") == 0
  })
}

test "what she declared is priced as the parcel arrives, and not as it was quoted" {
  with_server(() => {
    ann = suit_buyer("ann")
    _ = confirmed(ann, ["trousers"], unwanted)
    second = confirmed(ann, ["jacket"], unwanted)
    expect refund(second.show()) == 6000 and refund(second.preview([])) == 4000
    expect declared(second.inspect([found_missing])) == 4000
  })
}

test "of two inspections at once, one stands, whatever fails" {
  with_server(() => {
    ann = suit_buyer("ann")
    visit = confirmed(ann, ["trousers"], faulty)
    findings: List<Str> = [found_unwanted, found_missing]
    replies = simulate(() => tasks.map_index(2, i => visit.inspect([findings[i]])))
    was_saved = visit.show().text_at("status") == "received"
    for reply in replies {
      if reply.end is :status(200) { expect visit.show().body == reply.body }
    }

    expect visit.inspect([found_unwanted]).status() == if was_saved { 409 } else { 200 }
    done = visit.show()
    expect (outcomes(done), refund(done)) is ("accepted", 2000) | ("missing", 0)
    expect ann.get("/orders/ann").int_at("refunded_cents") == refund(done)
  })
}

// A customer whose order has a restocking fee, under the clothes policy.
fn fee_payer(name: Str, order: Str, percent: Int = 10) -> TestClient {
  clothes_buyer(name, with_percent(order, "{percent}"))
}

test "she's quoted after the restocking fee, which goes on her order once the goods arrive" {
  with_server(() => {
    coat = sale_without_offers([("coat", 9000, 1)])
    (ann, bo) = (fee_payer("ann", coat, 15), fee_payer("bo", coat, 15))
    visit = answered(ann, ["coat"], unwanted)
    quoted = visit.show()
    expect refund_and_fee(quoted) == (7650, 1350) and entries_of(quoted) == [9000, -1350]
    expect quoted.text_at("amount.explanation.1.text")
      == "13.50 is the 15% restocking fee on unwanted goods"

    _ = visit.post("confirm")
    expect order_total(ann, "fees_cents") == 0
    expect visit.receive().json_at("amount") == quoted.json_at("amount")
    expect order_total(ann, "fees_cents") == 1350 and order_total(ann, "refunded_cents") == 7650
    expect order_total(ann, "restocking_percent") == 15
    expect payout(send_back(bo, ["coat"], unwanted.replace("refund", "credit"))) == (7650, 0)
  })
}

test "a fee's fraction of a cent goes to her, and with no percentage there's no fee" {
  with_server(() => {
    shirt = sale_without_offers([("shirt", 1999, 1)])
    expect refund_and_fee(send_back(fee_payer("ann", shirt, 15), ["shirt"], unwanted))
      == (1700, 299)
    expect refund_and_fee(send_back(fee_payer("bo", shirt, 100), ["shirt"], unwanted)) == (0, 1999)
    free = send_back(customer("cy", shirt), ["shirt"], unwanted)
    expect refund_and_fee(free) == (1999, 0) and entries_of(free) == [1999]
  })
}

test "a fee is on what's left once an offer is undone" {
  with_server(() => {
    trousers = send_back(fee_payer("ann", suit_sale()), ["trousers"], unwanted)
    expect refund_and_fee(trousers) == (1800, 200) and entries_of(trousers) == [4000, -2000, -200]
    expect trousers.int_at("amount.kept_price_cents") == 6000

    bo = fee_payer("bo", sale_of([("socks", 500, 3)], ["socks"], 1000))
    expect refund_and_fee(send_back(bo, ["socks"], unwanted)) == (0, 0)
  })
}

test "there's no fee for a fault, an approval that keeps the discount, or an exchange" {
  with_server(() => {
    expect refund_and_fee(send_back(fee_payer("ann", suit_sale()), ["trousers"], faulty))
      == (3200, 0)

    waived = answered(fee_payer("bo", suit_sale()), ["trousers"], unwanted_and_sealed)
    _ = confirm_by_exception(waived, discount_plea)
    expect refund_and_fee(waived.receive()) == (3200, 0)

    swap = unwanted.replace(`"refund"`, `"exchange", "replacement": "Size L"`)
    expect refund_and_fee(send_back(fee_payer("cy", suit_sale()), ["trousers"], swap)) == (0, 0)
  })
}

test "credit and a refund each bear their own goods' fee, in one entry" {
  with_server(() => {
    order = sale_without_offers([("coat", 9000, 1), ("boots", 5000, 1), ("hat", 2000, 1)])
    visit = answered(fee_payer("ann", order), ["coat", "boots", "hat"], unwanted)
    _ = visit.answer(0, faulty)
    _ = visit.answer(2, `{"remedy": "credit"}`)
    _ = visit.post("confirm")
    done = visit.receive()
    expect payout(done) == (1800, 13_500) and done.int_at("amount.fee_cents") == 700
    expect entries_of(done) == [2000, 9000, 5000, -700]
  })
}

test "an inspection charges the fee on the accepted goods, as they were found" {
  (answers, finding, cents, fee, as_declared) = each(
    (faulty, found_unwanted, 1800, 200, 3200),
    (unwanted, `"item": 0, "reason": "faulty"`, 3200, 0, 1800),
    (unwanted, found_missing, 0, 0, 1800),
  )

  with_server(() => {
    visit = confirmed(fee_payer("ann", suit_sale()), ["trousers"], answers)
    for reply in [visit.preview([finding]), visit.inspect([finding])] {
      expect refund_and_fee(reply) == (cents, fee) and declared(reply) == as_declared
    }
  })
}

test "a restocking percentage is a whole number from 0 to 100, and can't be changed" {
  with_server(() => {
    for percent in ["-1", "101", "12.5", "null", `"10"`] {
      expect shop().put("/orders/1", with_percent(sale, percent)).status() == 400
    }

    expect shop().put("/orders/1", with_percent(sale, "10")).status() == 201
    expect shop().put("/orders/1", with_percent(sale, "10")).status() == 200
    expect refusal(shop().put("/orders/1", with_percent(sale, "15"))) == "409 order_exists"
    expect refusal(shop().put("/orders/1", sale)) == "409 order_exists"
  })
}

test "an order with no restocking percentage is at 0, and bears no fee" {
  with_server(() => {
    ann = suit_buyer("ann")
    expect refund_and_fee(send_back(ann, ["trousers"], unwanted)) == (2000, 0)
    expect order_total(ann, "restocking_percent") == 0 and order_total(ann, "fees_cents") == 0
    expect shop().put("/orders/ann", each(suit_sale(), with_percent(suit_sale(), "0"))).status()
      == 200
    expect refund_and_fee(send_back(ann, ["jacket"], unwanted)) == (6000, 0)
  })
}

test "a fee is rounded once for the order, however the parcels race" {
  with_server(() => {
    shirts = sale_without_offers([("shirt", 1999, 2)])
    (ann, bo) = (fee_payer("ann", shirts, 15), fee_payer("bo", shirts, 15))
    expect refund_and_fee(send_back(ann, ["shirt", "shirt"], unwanted)) == (3399, 599)

    visits = [confirmed(bo, ["shirt"], unwanted), confirmed(bo, ["shirt"], unwanted)]
    expect visits.map(visit => refund_and_fee(visit.show())) == [(1700, 299), (1699, 300)]
    amounts = simulate(only: [], () => tasks.map_index(2, i => refund_and_fee(visits[i].receive())))
    expect amounts.sorted() == [(1699, 300), (1700, 299)] and order_total(bo, "fees_cents") == 599
  })
}

test "a fault that shares an offer with unwanted goods leaves the same fee, whichever comes first" {
  with_server(() => {
    (ann, bo) = (fee_payer("ann", suit_sale()), fee_payer("bo", suit_sale()))
    expect refund_and_fee(send_back(ann, ["jacket"], faulty)) == (4800, 0)
    expect refund_and_fee(send_back(ann, ["trousers"], unwanted)) == (2880, 320)

    expect refund_and_fee(send_back(bo, ["trousers"], unwanted)) == (1800, 200)
    jacket = send_back(bo, ["jacket"], faulty)
    expect refund_and_fee(jacket) == (5880, 120)
    expect jacket.text_at("amount.explanation.1.text")
      == "1.20 is added to the 10% restocking fee on your earlier unwanted goods, "
        + "as if everything had come back together"
  })
}

test "a fault that shares an offer with unwanted goods can give part of their fee back" {
  with_server(() => {
    load_offer("20-off", twenty_off)
    order = sale_of([("coat", 10_000, 1), ("boots", 5000, 1)], ["20-off"], 13_000)
    (ann, bo) = (fee_payer("ann", order), fee_payer("bo", order))
    expect refund_and_fee(send_back(ann, ["coat"], faulty)) == (9000, 0)
    expect refund_and_fee(send_back(ann, ["boots"], unwanted)) == (3600, 400)

    expect refund_and_fee(send_back(bo, ["boots"], unwanted)) == (4500, 500)
    coat = send_back(bo, ["coat"], faulty)
    expect refund_and_fee(coat) == (8100, -100) and order_total(bo, "fees_cents") == 400
    expect coat.text_at("amount.explanation.2.text")
      .starts_with("1.00 comes off the 10% restocking fee")
  })
}

// She's better off with one of the faulty suit's parts left out, since the other then reaches the
// threshold at its list price.
fn outfit_buyer(percent: Int) -> TestClient {
  load_bundle("set", ["jacket", "trousers"], 6500)
  load_offer("30", `{"type": "spend", "threshold_cents": 18000, "saving": {"percent_off": 30}}`)
  goods: List<(Str, Int, Int)> = [
    ("coat", 10_000, 1),
    ("jacket", 9000, 1),
    ("trousers", 4000, 1),
    ("shirt", 4000, 1),
  ]
  fee_payer("ann", sale_of(goods, ["set", "30"], 14_350), percent)
}

test "a shirt that would give 28.00 bears the fee's percentage of that" {
  (percent, cents, fee) = each((10, 2520, 280), (70, 840, 1960))
  with_server(() => {
    ann = outfit_buyer(percent)
    expect refund_and_fee(send_back(ann, ["jacket", "trousers"], faulty)) == (4550, 0)
    expect refund_and_fee(send_back(ann, ["shirt"], unwanted)) == (cents, fee)
  })
}

test "an unwanted shirt and a faulty suit bear the same fee if they come singly, in any order" {
  var skus: List<Str> = if each(true, false) {
    ["jacket", "trousers"]
  } else {
    ["trousers", "jacket"]
  }

  skus.insert(each(0..3), "shirt")
  with_server(() => {
    ann = outfit_buyer(10)
    for sku in skus {
      _ = send_back(ann, [sku], if sku == "shirt" { unwanted } else { faulty })
    }

    expect order_total(ann, "refunded_cents") == 7070 and order_total(ann, "fees_cents") == 280
  })
}

test "a fault's change to the fee on earlier goods has its own entry, beside an unwanted hat's" {
  with_server(() => {
    goods: List<(Str, Int, Int)> = [("jacket", 6000, 1), ("trousers", 4000, 1), ("hat", 1000, 1)]
    ann = fee_payer("ann", sale_of(goods, ["suit"], 9000))
    expect refund(send_back(ann, ["trousers"], unwanted)) == 1800

    visit = answered(ann, ["jacket", "hat"], unwanted)
    _ = visit.answer(0, faulty)
    _ = visit.post("confirm")
    done = visit.receive()
    expect refund_and_fee(done) == (6780, 220) and entries_of(done) == [6000, 1000, -120, -100]
    expect done.text_at("amount.explanation.2.text").contains("on your earlier unwanted goods")
    expect done.text_at("amount.explanation.3.text")
      == "1.00 is the 10% restocking fee on unwanted goods"
  })
}

// A drawn return, with the units that it has for credit and for a refund.
data Sent { visit: Visit, for_credit: List<Goods>, for_refund: List<Goods> }

fn load_sample(sample: Sample, percent: Int, name: Str = "ann") -> TestClient {
  var offers = List<Text>()
  for at, offer in sample.offers() {
    expect shop().put("/offers/drawn-{at}", json.encode(offer)).status() == 200
    offers.push("drawn-{at}")
  }

  goods =
    sample.order_lines().map(line => (line.sku[..], Int(line.price_cents), Int(line.quantity)))
  order = sale_of(goods, offers.map(id => id[..]), sample.till(sample.bought()))
  customer(name, with_percent(order, "{percent}"))
}

// Answers for an item in one of four ways, and returns whether it should be priced as faulty.
fn answer_somehow(edit rng: Rng, visit: Visit, item: Int, remedy: Str) -> Bool {
  way = rng.below(4)
  answers = if way == 0 { faulty } else if way == 1 { unwanted_and_sealed } else { used_poor_fit }
  _ = visit.answer(item, answers)
  if way >= 2 {
    _ = visit.plead(item, discount_plea.replace("refund", remedy).replace("true", "{way == 2}"))
    _ = visit.decide(agent(), item, true)
  }

  expect visit.answer(item, "\{\"remedy\": \"{remedy}\", \"replacement\": \"Blue\"}").status()
    == 200
  way == 0 or way == 2
}

// Confirms a return of one unit for each of `lines`, after dropping some of them.
fn confirm_somehow(edit rng: Rng, client: TestClient, lines: [Size]) -> Sent {
  items = lines.map(line => "\{\"sku\": \"sku-{line}\"}")
  var sent = Sent {
    visit: open_return(client, "[{items.join(",")}]"),
    for_credit: [],
    for_refund: [],
  }

  for item, line in lines {
    remedy = ["refund", "refund", "credit", "exchange"][rng.below(4)]
    goods = Goods {
      line,
      quantity: 1,
      is_faulty: answer_somehow(edit rng, sent.visit, item, remedy),
    }

    if item > 0 and rng.below(5) == 0 {
      expect client.delete("{sent.visit.path}/items/{item}").status() == 200
    } else if remedy == "credit" {
      sent.for_credit.push(goods)
    } else if remedy == "refund" {
      sent.for_refund.push(goods)
    }
  }

  expect sent.visit.post("confirm").status() == 200
  sent
}

test "the server pays what a model of the till does, however the returns are made" (seed: Int) {
  set_time_limit(2m)
  has_fee = each(false, true)
  with_server(() => {
    var rng = random.new(seed)
    sample = Sample.draw(edit rng)
    percent = if has_fee { 1 + rng.below(100) } else { 0 }
    ann = load_sample(sample, percent)
    lines = sample.draw_units(edit rng, faulty_percent: 0).map(unit => unit.line)
    var in_transit = List<Sent>()
    for some_lines in lines.chunks(1 + rng.below(3)) {
      in_transit.push(confirm_somehow(edit rng, ann, some_lines))
    }

    rng.shuffle(edit in_transit)
    var back = List<Goods>()
    for sent in in_transit {
      if rng.below(6) == 0 {
        expect sent.visit.post("cancel").status() == 200
        continue
      }

      was = sample.charge_after(back, percent)
      midway = sample.charge_after(back + sent.for_credit, percent)
      earlier_fees = was - sample.cheapest_after(back)
      back.extend(sent.for_credit + sent.for_refund)
      (now, kept) = (sample.charge_after(back, percent), sample.cheapest_after(back))
      reply = sent.visit.receive()
      expect reply.int_at("amount.credit_cents") == was - midway
      expect refund_and_kept(reply) == (midway - now, kept)
      expect reply.int_at("amount.fee_cents") == now - kept - earlier_fees
      expect reply.int_at("amount.kept_list_price_cents") == sample.list_price(sample.kept(back))
      expect entries_of(reply).sum() == was - now
    }

    order = ann.get("/orders/ann")
    expect order.int_at("refunded_cents")
        + order.int_at("credited_cents")
        + order.int_at("fees_cents")
      == sample.till(sample.bought()) - sample.cheapest_after(back)
    expect List.filled_by(
      4,
      at => order.int_at("lines.{at}.quantity") - order.int_at("lines.{at}.returned"),
    ) == sample.kept(back)
  })
}

// Some units of a drawn order's line, with any finding about them.
data Piece { line: Int, quantity: Int, finding: Finding? = none }

// Opens a return of the pieces. Each line's answers and exception depend only on the seed.
fn declare(client: TestClient, pieces: [Piece], seed: Int) -> Visit {
  items = pieces.map(piece => "\{\"sku\": \"sku-{piece.line}\", \"quantity\": {piece.quantity}}")
  visit = open_return(client, "[{items.join(",")}]")
  for item, piece in pieces {
    var rng = random.new(seed +% piece.line)
    remedy = ["refund", "refund", "credit", "exchange"][rng.below(4)]
    _ = answer_somehow(edit rng, visit, item, remedy)
  }

  visit
}

fn draw_finding(edit rng: Rng, item: Int, units: Int) -> Finding {
  noted = Finding { item, quantity: 1 + rng.below(units), note: "Seen" }
  if rng.below(6) == 0 { return Finding { ..noted, is_missing: true } }

  // A draw past the end of a list leaves her answer as it was.
  Finding {
    ..noted,
    reason: Reason.all.get(rng.below(8)),
    condition: Condition.all.get(rng.below(5)),
    packaging: Packaging.all.get(rng.below(5)),
    remedy: Remedy.all.get(rng.below(12)),
  }
}

fn body_of(findings: [Finding]) -> Text { "\{\"findings\": {json.encode(copy findings)}}" }

// Splits each line into the units that have no finding, and then findings that can be judged.
fn draw_pieces(edit rng: Rng, visit: Visit, bought: [Int]) -> List<Piece> {
  var pieces = List<Piece>()
  for line, units in bought {
    var found = List<Piece>(), left = units
    while left > 0 and rng.below(5) > 0 {
      finding = draw_finding(edit rng, line, left)
      previewed = agent().post("{visit.path}/receive/preview", body_of([finding]))
      if previewed.status() != 200 {
        expect refusal(previewed) is "409 answer_needed" | "409 not_offered"
        continue
      }

      found.push(Piece { line, quantity: finding.quantity, finding })
      left -= finding.quantity
    }

    if left > 0 { pieces.push(Piece { line, quantity: left }) }
    pieces.append(found)
  }

  pieces
}

// She corrects the item as the finding does. Returns the outcome that her interview calls for.
fn Visit.own_up(self, item: Int, finding: Finding) -> Str {
  if finding.is_missing { return "missing" }
  Finding { reason, condition, packaging, .. } = finding
  remedy = finding.remedy else Remedy.from_name(@show().text_at("items.{item}.remedy"))
  reply = @answer(item, json.encode(Answers { reason, condition, packaging, remedy }))
  if reply.status() == 200 { return "accepted" }
  expect refusal(reply) == "409 not_offered"
  "refused"
}

test "an inspected return pays what declaring just the accepted goods would have" (seed: Int) {
  set_time_limit(2m)
  percent = each(0, 15)
  with_server(() => {
    var rng = random.new(seed)
    sample = Sample.draw(edit rng)
    (ann, bo) = (load_sample(sample, percent), load_sample(sample, percent, "bo"))
    bought = sample.bought()
    hers = declare(ann, List.filled_by(4, line => Piece { line, quantity: bought[line] }), seed)
    (credit, cash) = payout(hers.post("confirm"))
    pieces = draw_pieces(edit rng, hers, bought)
    done = agent().post("{hers.path}/receive", body_of(pieces.filter_map(piece => piece.finding)))

    honest = declare(bo, pieces, seed)
    var not_accepted = List<Int>(), position = 0
    for item, piece in pieces {
      outcome = honest.own_up(item, piece.finding else continue)
      expect done.text_at("inspection.findings.{position}.outcome") == outcome
      expect declared(done) == credit + cash
      if outcome != "accepted" { not_accepted.push(item) }
      position += 1
    }

    if not_accepted.size == pieces.size {
      expect payout(done) == (0, 0) and done.json_at("amount.explanation") == "[]"
    } else {
      for item in not_accepted { _ = bo.delete("{honest.path}/items/{item}") }
      _ = honest.post("confirm")
      expect done.json_at("amount") == honest.receive().json_at("amount")
    }

    for part in ["lines", "refunded_cents", "credited_cents", "fees_cents"] {
      expect ann.get("/orders/ann").json_at(part) == bo.get("/orders/bo").json_at(part)
    }
  })
}

// Does what `next` says, with a drawn answer to any question.
fn follow_prompt(edit rng: Rng, visit: Visit, shown: Reply) -> Reply {
  match shown.text_at("next.action") {
    "answer" => {
      field = shown.text_at("next.field")
      choice = if field == "replacement" {
        "Blue"
      } else {
        shown.text_at("next.choices.{rng.below(shown.int_at("next.choices.size"))}")
      }

      visit.answer(shown.int_at("next.item"), json.object().put(field, choice).finish())
    }
    "drop_item" => visit.client.delete("{visit.path}/items/{shown.int_at("next.item")}")
    step => visit.post(step)
  }
}

test "whoever does just what she's told is never refused, and gets to the end" (seed: Int) {
  set_time_limit(2m)
  with_server(() => {
    var rng = random.new(seed)
    ann = customer("ann")

    // The returns take turns and want the same units, and windows close as she answers.
    var unfinished = List<Visit>()
    for _ in 0..3 {
      var items = ["jacket", "trousers", "socks"].map(sku => "\{\"sku\": \"{sku}\"}")
      rng.shuffle(edit items)
      unfinished.push(open_return(ann, "[{items[..1 + rng.below(3)].join(",")}]"))
    }

    for _ in 0..200 {
      if unfinished.is_empty() { break }
      if rng.below(20) == 0 { wait(day * 31) }
      at = rng.below(unfinished.size)
      reply = follow_prompt(edit rng, unfinished[at], unfinished[at].show())
      expect reply.status() == 200
      if reply.text_at("status") != "open" { _ = unfinished.remove(at) }
    }

    expect unfinished.is_empty()
  })
}

// Takes a drawn step with a return of three items, and returns all of the reply that a window could
// affect.
fn take_a_step(edit rng: Rng, visit: Visit) -> Text {
  (shown, item) = (visit.show(), rng.below(3))
  reply = match shown.text_at("status") {
    "confirmed" => agent().post("{visit.path}/receive", body_of([draw_finding(edit rng, item, 1)]))
    "open" => match rng.below(8) {
      0 => visit.answer(item, [used_poor_fit, unwanted_and_sealed, faulty][rng.below(3)])
      1 => visit.plead(item, late_plea)
      2 => visit.client.delete("{visit.path}/items/{item}")
      3 => visit.decide(agent(), item, rng.below(2) == 0)
      else => if shown.text_at("next.action") == "wait" {
        visit.decide(agent(), shown.int_at("next.item"), rng.below(2) == 0)
      } else {
        follow_prompt(edit rng, visit, shown)
      }
    }
    else => return "over"
  }

  if reply.status() != 200 { return refusal(reply) }
  match reply.text_at("status") {
    "received" => "{outcomes(reply)}: {reply.json_at("amount")}"
    "canceled" => "canceled"
    else => reply.json_at("next")
  }
}

test "once she has asked for an exception, her return goes as if no more days passed" (seed: Int) {
  set_time_limit(2m)
  with_server(() => {
    var days = random.new(seed)
    buyers = [customer("ann"), customer("bo")]
    wait(day * [0, 29, 30, 31, 60][days.below(5)])
    visits = buyers.map(buyer => answered(buyer, ["jacket", "trousers", "socks"], used_poor_fit))
    for visit in visits {
      _ = visit.plead(1, late_plea)
      _ = visit.answer(0, unwanted_and_sealed)
    }

    var hers = random.new(seed), his = random.new(seed)
    at_once = List.filled_by(12, _ => take_a_step(edit his, visits[1]))
    for expected in at_once {
      wait(day * days.below(12))
      expect take_a_step(edit hers, visits[0]) == expected
    }
  })
}
