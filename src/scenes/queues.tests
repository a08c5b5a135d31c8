// The lists of returns that staff work from.
import server/scenarios { wait }
import ./helpers/orders { clothes_buyer, customer, sale_without_offers }
import ./helpers/replies { payout }
import ./helpers/terms { agent, with_server }
import ./helpers/visits {
  Visit, answered, coat_return, confirmed, discount_plea, faulty, late_plea, unwanted,
  used_change_of_mind, used_poor_fit,
}

with scenarios

fn queued(queue: Str) -> Int { agent().get("/returns?queue={queue}").int_at("returns.size") }

test "a return moves through the staff's queues" {
  with_server(() => {
    ann = customer("ann")
    visit = answered(ann, ["trousers"], used_poor_fit)
    expect queued("exceptions") == 0
    _ = visit.plead(0, discount_plea)
    expect queued("exceptions") == 1
    _ = visit.decide(agent(), 0, true)
    _ = visit.answer(0, `{"remedy": "refund"}`)
    _ = visit.post("confirm")
    expect queued("exceptions") == 0 and queued("in_transit") == 1
    _ = visit.receive()
    expect queued("in_transit") == 0 and queued("received") == 1
    expect ann.get("/returns?queue=received").status() == 403
  })
}

test "a queue comes in pages, oldest first" {
  with_server(() => {
    for name in ["bo", "ann"] {
      _ = confirmed(customer(name), ["socks"], faulty)
      wait(1s)
    }

    first = agent().get("/returns?queue=in_transit&limit=1")
    second = agent().get("/returns?queue=in_transit&limit=1&from={first.text_at("next")}")
    expect first.text_at("returns.0.order") == "bo" and second.text_at("returns.0.order") == "ann"
    expect second.json_at("next") == "null"
  })
}

test "after declining her request, an agent can ask again on her behalf and approve that himself" {
  with_server(() => {
    visit = coat_return(days: 0, used_change_of_mind)
    _ = visit.plead(0, late_plea)
    expect queued("exceptions") == 1
    _ = visit.decide(agent(), 0, false)
    expect queued("exceptions") == 0
    _ = Visit { ..visit, client: agent() }.plead(0, late_plea.replace("refund", "credit"))
    expect queued("exceptions") == 1

    approved = visit.decide(agent(), 0, true, exception: 1)
    expect approved.text_at("exceptions.0.status") == "declined"
    expect approved.text_at("exceptions.1.status") == "approved"
    expect approved.text_at("exceptions.1.by") == "agent:al"
    expect approved.text_at("exceptions.1.decision.by") == "agent:al"
    expect approved.json_at("next.choices") == `["credit"]`
    expect payout(visit.answer(0, `{"remedy": "credit"}`)) == (9000, 0)
  })
}

test "a confirmed return has a packing list and is in transit, until an agent cancels it" {
  with_server(() => {
    ann = clothes_buyer("ann", sale_without_offers([("coat", 9000, 1), ("hat", 2000, 1)]))
    visit = answered(ann, ["coat", "hat"], unwanted)
    _ = visit.answer(0, `{"reason": "faulty", "remedy": "repair"}`)
    _ = visit.answer(1, `{"packaging": "missing", "remedy": "credit"}`)
    wait(1h)
    sent = visit.post("confirm")
    expect sent.text_at("packing_list.reference") == sent.text_at("id")
    expect sent.int_at("packing_list.lines.size") == 2
    expect sent.text_at("packing_list.lines.0.text") == "1 × coat, for repair"
    expect sent.text_at("packing_list.lines.1.text") == "1 × hat, for credit"
    expect agent().get("/returns?queue=in_transit").text_at("returns.0.since")
      == sent.text_at("history.1.at")

    canceled = Visit { ..visit, client: agent() }.post("cancel")
    expect canceled.text_at("history.2.by") == "agent:al" and queued("in_transit") == 0
    for field in ["next", "packing_list", "amount"] {
      expect sent.body.contains("\"{field}\"") and not canceled.body.contains("\"{field}\"")
    }
  })
}
