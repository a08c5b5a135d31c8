// Restocking fees.
import tasks
import server/scenarios { TestClient }
import ./helpers/orders {
  clothes_buyer, customer, order_total, sale, sale_of, sale_without_offers, suit_buyer, suit_sale,
  with_percent,
}
import ./helpers/replies { declared, entries_of, payout, refund, refund_and_fee, refusal }
import ./helpers/terms { load_bundle, load_offer, shop, twenty_off, with_server }
import ./helpers/visits {
  answered, confirm_by_exception, confirmed, discount_plea, faulty, found_missing, found_unwanted,
  send_back, unwanted, unwanted_and_sealed,
}

with scenarios

// A customer whose order has a restocking fee, under the clothes policy.
fn fee_payer(name: Str, order: Str, percent: Int = 10) -> TestClient {
  clothes_buyer(name, with_percent(order, "{percent}"))
}

// She's better off with one of the faulty suit's parts left out, since the other then reaches the
// threshold at its list price.
fn outfit_buyer(percent: Int) -> TestClient {
  load_bundle("set", ["jacket", "trousers"], 6500)
  load_offer("30", `{"type": "spend", "threshold_cents": 18000, "saving": {"percent_off": 30}}`)
  goods: List<(Str, Int, Int)> = [
    ("coat", 10_000, 1),
    ("jacket", 9000, 1),
    ("trousers", 4000, 1),
    ("shirt", 4000, 1),
  ]
  fee_payer("ann", sale_of(goods, ["set", "30"], 14_350), percent)
}

test "she's quoted after the restocking fee, which goes on her order once the goods arrive" {
  with_server(() => {
    coat = sale_without_offers([("coat", 9000, 1)])
    (ann, bo) = (fee_payer("ann", coat, 15), fee_payer("bo", coat, 15))
    visit = answered(ann, ["coat"], unwanted)
    quoted = visit.show()
    expect refund_and_fee(quoted) == (7650, 1350) and entries_of(quoted) == [9000, -1350]
    expect quoted.text_at("amount.explanation.1.text")
      == "13.50 is the 15% restocking fee on unwanted goods"

    _ = visit.post("confirm")
    expect order_total(ann, "fees_cents") == 0
    expect visit.receive().json_at("amount") == quoted.json_at("amount")
    expect order_total(ann, "fees_cents") == 1350 and order_total(ann, "refunded_cents") == 7650
    expect order_total(ann, "restocking_percent") == 15
    expect payout(send_back(bo, ["coat"], unwanted.replace("refund", "credit"))) == (7650, 0)
  })
}

test "a fee's fraction of a cent goes to her, and with no percentage there's no fee" {
  with_server(() => {
    shirt = sale_without_offers([("shirt", 1999, 1)])
    expect refund_and_fee(send_back(fee_payer("ann", shirt, 15), ["shirt"], unwanted))
      == (1700, 299)
    expect refund_and_fee(send_back(fee_payer("bo", shirt, 100), ["shirt"], unwanted)) == (0, 1999)
    free = send_back(customer("cy", shirt), ["shirt"], unwanted)
    expect refund_and_fee(free) == (1999, 0) and entries_of(free) == [1999]
  })
}

test "a fee is on what's left once an offer is undone" {
  with_server(() => {
    trousers = send_back(fee_payer("ann", suit_sale()), ["trousers"], unwanted)
    expect refund_and_fee(trousers) == (1800, 200) and entries_of(trousers) == [4000, -2000, -200]
    expect trousers.int_at("amount.kept_price_cents") == 6000

    bo = fee_payer("bo", sale_of([("socks", 500, 3)], ["socks"], 1000))
    expect refund_and_fee(send_back(bo, ["socks"], unwanted)) == (0, 0)
  })
}

test "there's no fee for a fault, an approval that keeps the discount, or an exchange" {
  with_server(() => {
    expect refund_and_fee(send_back(fee_payer("ann", suit_sale()), ["trousers"], faulty))
      == (3200, 0)

    waived = answered(fee_payer("bo", suit_sale()), ["trousers"], unwanted_and_sealed)
    _ = confirm_by_exception(waived, discount_plea)
    expect refund_and_fee(waived.receive()) == (3200, 0)

    swap = unwanted.replace(`"refund"`, `"exchange", "replacement": "Size L"`)
    expect refund_and_fee(send_back(fee_payer("cy", suit_sale()), ["trousers"], swap)) == (0, 0)
  })
}

test "credit and a refund each bear their own goods' fee, in one entry" {
  with_server(() => {
    order = sale_without_offers([("coat", 9000, 1), ("boots", 5000, 1), ("hat", 2000, 1)])
    visit = answered(fee_payer("ann", order), ["coat", "boots", "hat"], unwanted)
    _ = visit.answer(0, faulty)
    _ = visit.answer(2, `{"remedy": "credit"}`)
    _ = visit.post("confirm")
    done = visit.receive()
    expect payout(done) == (1800, 13_500) and done.int_at("amount.fee_cents") == 700
    expect entries_of(done) == [2000, 9000, 5000, -700]
  })
}

test "an inspection charges the fee on the accepted goods, as they were found" {
  (answers, finding, cents, fee, as_declared) = each(
    (faulty, found_unwanted, 1800, 200, 3200),
    (unwanted, `"item": 0, "reason": "faulty"`, 3200, 0, 1800),
    (unwanted, found_missing, 0, 0, 1800),
  )

  with_server(() => {
    visit = confirmed(fee_payer("ann", suit_sale()), ["trousers"], answers)
    for reply in [visit.preview([finding]), visit.inspect([finding])] {
      expect refund_and_fee(reply) == (cents, fee) and declared(reply) == as_declared
    }
  })
}

test "a restocking percentage is a whole number from 0 to 100, and can't be changed" {
  with_server(() => {
    for percent in ["-1", "101", "12.5", "null", `"10"`] {
      expect shop().put("/orders/1", with_percent(sale, percent)).status() == 400
    }

    expect shop().put("/orders/1", with_percent(sale, "10")).status() == 201
    expect shop().put("/orders/1", with_percent(sale, "10")).status() == 200
    expect refusal(shop().put("/orders/1", with_percent(sale, "15"))) == "409 order_exists"
    expect refusal(shop().put("/orders/1", sale)) == "409 order_exists"
  })
}

test "an order with no restocking percentage is at 0, and bears no fee" {
  with_server(() => {
    ann = suit_buyer("ann")
    expect refund_and_fee(send_back(ann, ["trousers"], unwanted)) == (2000, 0)
    expect order_total(ann, "restocking_percent") == 0 and order_total(ann, "fees_cents") == 0
    expect shop().put("/orders/ann", each(suit_sale(), with_percent(suit_sale(), "0"))).status()
      == 200
    expect refund_and_fee(send_back(ann, ["jacket"], unwanted)) == (6000, 0)
  })
}

test "a fee is rounded once for the order, however the parcels race" {
  with_server(() => {
    shirts = sale_without_offers([("shirt", 1999, 2)])
    (ann, bo) = (fee_payer("ann", shirts, 15), fee_payer("bo", shirts, 15))
    expect refund_and_fee(send_back(ann, ["shirt", "shirt"], unwanted)) == (3399, 599)

    visits = [confirmed(bo, ["shirt"], unwanted), confirmed(bo, ["shirt"], unwanted)]
    expect visits.map(visit => refund_and_fee(visit.show())) == [(1700, 299), (1699, 300)]
    amounts = simulate(only: [], () => tasks.map_index(2, i => refund_and_fee(visits[i].receive())))
    expect amounts.sorted() == [(1699, 300), (1700, 299)] and order_total(bo, "fees_cents") == 599
  })
}

test "a fault that shares an offer with unwanted goods leaves the same fee, whichever comes first" {
  with_server(() => {
    (ann, bo) = (fee_payer("ann", suit_sale()), fee_payer("bo", suit_sale()))
    expect refund_and_fee(send_back(ann, ["jacket"], faulty)) == (4800, 0)
    expect refund_and_fee(send_back(ann, ["trousers"], unwanted)) == (2880, 320)

    expect refund_and_fee(send_back(bo, ["trousers"], unwanted)) == (1800, 200)
    jacket = send_back(bo, ["jacket"], faulty)
    expect refund_and_fee(jacket) == (5880, 120)
    expect jacket.text_at("amount.explanation.1.text")
      == "1.20 is added to the 10% restocking fee on your earlier unwanted goods, "
        + "as if everything had come back together"
  })
}

test "a fault that shares an offer with unwanted goods can give part of their fee back" {
  with_server(() => {
    load_offer("20-off", twenty_off)
    order = sale_of([("coat", 10_000, 1), ("boots", 5000, 1)], ["20-off"], 13_000)
    (ann, bo) = (fee_payer("ann", order), fee_payer("bo", order))
    expect refund_and_fee(send_back(ann, ["coat"], faulty)) == (9000, 0)
    expect refund_and_fee(send_back(ann, ["boots"], unwanted)) == (3600, 400)

    expect refund_and_fee(send_back(bo, ["boots"], unwanted)) == (4500, 500)
    coat = send_back(bo, ["coat"], faulty)
    expect refund_and_fee(coat) == (8100, -100) and order_total(bo, "fees_cents") == 400
    expect coat.text_at("amount.explanation.2.text")
      .starts_with("1.00 comes off the 10% restocking fee")
  })
}

test "a shirt that would give 28.00 bears the fee's percentage of that" {
  (percent, cents, fee) = each((10, 2520, 280), (70, 840, 1960))
  with_server(() => {
    ann = outfit_buyer(percent)
    expect refund_and_fee(send_back(ann, ["jacket", "trousers"], faulty)) == (4550, 0)
    expect refund_and_fee(send_back(ann, ["shirt"], unwanted)) == (cents, fee)
  })
}

test "an unwanted shirt and a faulty suit bear the same fee if they come singly, in any order" {
  var skus: List<Str> = if each(true, false) {
    ["jacket", "trousers"]
  } else {
    ["trousers", "jacket"]
  }

  skus.insert(each(0..3), "shirt")
  with_server(() => {
    ann = outfit_buyer(10)
    for sku in skus {
      _ = send_back(ann, [sku], if sku == "shirt" { unwanted } else { faulty })
    }

    expect order_total(ann, "refunded_cents") == 7070 and order_total(ann, "fees_cents") == 280
  })
}

test "a fault's change to the fee on earlier goods has its own entry, beside an unwanted hat's" {
  with_server(() => {
    goods: List<(Str, Int, Int)> = [("jacket", 6000, 1), ("trousers", 4000, 1), ("hat", 1000, 1)]
    ann = fee_payer("ann", sale_of(goods, ["suit"], 9000))
    expect refund(send_back(ann, ["trousers"], unwanted)) == 1800

    visit = answered(ann, ["jacket", "hat"], unwanted)
    _ = visit.answer(0, faulty)
    _ = visit.post("confirm")
    done = visit.receive()
    expect refund_and_fee(done) == (6780, 220) and entries_of(done) == [6000, 1000, -120, -100]
    expect done.text_at("amount.explanation.2.text").contains("on your earlier unwanted goods")
    expect done.text_at("amount.explanation.3.text")
      == "1.00 is the 10% restocking fee on unwanted goods"
  })
}
