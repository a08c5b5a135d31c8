// The lists of returns that staff work from.
import server/scenarios { wait }
import ./helpers/orders { customer }
import ./helpers/terms { agent, with_server }
import ./helpers/visits { answered, confirmed, discount_plea, faulty, used_poor_fit }

with scenarios

fn queued(queue: Str) -> Int { agent().get("/returns?queue={queue}").int_at("returns.size") }

test "a return moves through the staff's queues" {
  with_server(() => {
    ann = customer("ann")
    visit = answered(ann, ["trousers"], used_poor_fit)
    expect queued("exceptions") == 0
    _ = visit.plead(0, discount_plea)
    expect queued("exceptions") == 1
    _ = visit.decide(agent(), 0, true)
    _ = visit.answer(0, `{"remedy": "refund"}`)
    _ = visit.post("confirm")
    expect queued("exceptions") == 0 and queued("in_transit") == 1
    _ = visit.receive()
    expect queued("in_transit") == 0 and queued("received") == 1
    expect ann.get("/returns?queue=received").status() == 403
  })
}

test "a queue comes in pages, oldest first" {
  with_server(() => {
    for name in ["bo", "ann"] {
      _ = confirmed(customer(name), ["socks"], faulty)
      wait(1s)
    }

    first = agent().get("/returns?queue=in_transit&limit=1")
    second = agent().get("/returns?queue=in_transit&limit=1&from={first.text_at("next")}")
    expect first.text_at("returns.0.order") == "bo" and second.text_at("returns.0.order") == "ann"
    expect second.json_at("next") == "null"
  })
}
