// Quoting a return's amount, and settling it when the parcel arrives.
import tasks
import server/scenarios
import ./helpers/orders {
  clothes_buyer, customer, order_total, sale_with_spend_offer, sale_without_offers,
}
import ./helpers/replies { refund, refusal }
import ./helpers/terms { agent, with_server }
import ./helpers/visits { Visit, answered, confirmed, faulty, unwanted, unwanted_and_sealed }

with scenarios

test "a quote allows for the returns that are ahead of it" {
  with_server(() => {
    ann = customer("ann")
    (first, second) = (
      confirmed(ann, ["trousers"], unwanted_and_sealed),
      confirmed(ann, ["jacket"], unwanted_and_sealed),
    )
    expect refund(first.show()) == 2000 and refund(second.show()) == 6000
    expect first.post("cancel").text_at("status") == "canceled"
    expect refund(second.show()) == 4000
    expect refusal(first.post("cancel")) == "409 wrong_status"
  })
}

test "a return that's never sent doesn't raise what another one pays" {
  with_server(() => {
    ann = customer("ann")
    _ = confirmed(ann, ["trousers"], unwanted_and_sealed)
    expect refund(confirmed(ann, ["jacket"], unwanted_and_sealed).receive()) == 4000
  })
}

test "nothing is owed until an agent receives the goods, and then only once" {
  with_server(() => {
    ann = customer("ann")
    visit = answered(ann, ["trousers"], faulty)
    expect refusal(visit.receive()) == "409 wrong_status"
    _ = visit.post("confirm")
    expect visit.post("receive").status() == 403
    expect ann.get("/orders/ann").int_at("refunded_cents") == 0

    statuses = simulate(only: [], () => tasks.map_index(2, _ => visit.receive().status()))
    expect statuses.sorted() == [200, 409]
    expect refund(visit.show()) == 3200 and visit.show().int_at("amount.kept_price_cents") == 6800
    expect visit.show().text_at("history.2.by") == "agent:al"
    expect refusal(visit.post("cancel")) == "409 wrong_status"
    expect ann.get("/orders/ann").int_at("refunded_cents") == 3200
    expect refusal(ann.post("/orders/ann/returns", `{"items": [{"sku": "trousers"}]}`))
      == "409 too_many"
  })
}

test "parcels that arrive in any order give the total of one parcel" {
  with_server(() => {
    (ann, bo) = (customer("ann", sale_with_spend_offer()), customer("bo", sale_with_spend_offer()))
    skus: List<Str> = ["trousers", "socks", "socks"]

    // She keeps 70.00 of 91.00.
    expect refund(confirmed(ann, skus, unwanted_and_sealed).receive()) == 2100

    visits = skus.map(sku => confirmed(bo, [sku], unwanted_and_sealed))
    amounts = simulate(only: [], () => tasks.map_index(3, i => refund(visits[i].receive())))
    expect amounts.sum() == 2100 and bo.get("/orders/bo").int_at("refunded_cents") == 2100
  })
}

test "a repaired item keeps its offer, and can come back again" {
  with_server(() => {
    ann = customer("ann")
    repaired = confirmed(ann, ["jacket"], faulty.replace("refund", "repair")).receive()
    expect refund(repaired) == 0 and repaired.int_at("amount.kept_price_cents") == 10_000

    credited = confirmed(ann, ["jacket"], faulty.replace("refund", "credit")).receive()
    expect refund(credited) == 0 and credited.int_at("amount.credit_cents") == 4800
    expect ann.get("/orders/ann").int_at("credited_cents") == 4800
  })
}

test "whatever fails, an acknowledged receipt is kept, and a retry doesn't pay twice" {
  with_server(() => {
    ann = customer("ann")
    visits = [confirmed(ann, ["trousers"], faulty), confirmed(ann, ["jacket"], unwanted_and_sealed)]
    replies = simulate(() => tasks.map_index(2, i => visits[i].receive()))
    for i, reply in replies {
      was_saved = visits[i].show().text_at("status") == "received"
      if reply.end is :status(200) {
        expect was_saved and refund(visits[i].show()) == refund(reply)
      }

      expect visits[i].receive().status() == if was_saved { 409 } else { 200 }
    }

    expect ann.get("/orders/ann").int_at("refunded_cents") == 8000
    expect visits.sum(visit => refund(visit.show())) == 8000
  })
}

test "a return that's opened or received again under one idempotency key gets the first reply" {
  with_server(() => {
    ann = clothes_buyer("ann", sale_without_offers([("coat", 9000, 1)]))
    retrying = ann.with_header("idempotency-key", "opening")
    opened =
      List.filled_by(2, _ => retrying.post("/orders/ann/returns", `{"items": [{"sku": "coat"}]}`))
    expect opened.all(reply => reply.status() == 201 and reply.body == opened[0].body)
    expect order_total(ann, "returns.size") == 1

    visit = Visit { client: ann, path: "/orders/ann/returns/{opened[0].text_at("id")}" }
    _ = visit.answer(0, unwanted)
    _ = visit.post("confirm")
    his = Visit { ..visit, client: agent().with_header("idempotency-key", "receiving") }
    received = [his.post("receive"), his.post("receive")]
    expect received.all(reply => reply.status() == 200 and reply.body == received[0].body)
    expect order_total(ann, "refunded_cents") == 9000
    expect refusal(visit.receive()) == "409 wrong_status"
  })
}
