// The day that a return's windows are judged on.
import server/scenarios { day, wait }
import ./helpers/orders { clothes_buyer, customer, sale, sale_without_offers, suit_buyer }
import ./helpers/replies { declared, outcomes, refund, refusal }
import ./helpers/terms { agent, with_server }
import ./helpers/visits {
  Visit, answered, coat_return, confirmed, faulty, found_unwanted, late_plea, open_return, unwanted,
  unwanted_and_sealed, used_change_of_mind,
}

with scenarios

// On this day she returns an unwanted coat, and asks for an exception on a used hat, as item 1.
fn coat_and_hat_return(days: Int) -> Visit {
  ann = clothes_buyer("ann", sale_without_offers([("coat", 9000, 1), ("hat", 2000, 1)]))
  wait(day * 28)
  visit = open_return(ann, `[{"sku": "coat"}, {"sku": "hat"}]`)
  _ = visit.answer(0, unwanted)
  _ = visit.answer(1, used_change_of_mind)
  wait(day * (days - 28))
  expect visit.plead(1, late_plea).status() == 200
  visit
}

test "a window is judged when the return is confirmed" {
  with_server(() => {
    ann = customer("ann")
    (early, late) = (
      answered(ann, ["jacket"], unwanted_and_sealed),
      answered(ann, ["socks"], unwanted_and_sealed),
    )
    wait(day * 30)
    expect early.post("confirm").status() == 200
    wait(day)
    expect refund(early.show()) == 4000
    expect refusal(late.post("confirm")) == "409 not_ready"
    expect late.show().json_at("next.choices") == `["credit"]`
  })
}

test "a window's days end at midnight in UTC, and it's open before delivery" {
  with_server(() => {
    ann = customer("ann")
    (early, late) = (
      answered(ann, ["jacket"], unwanted_and_sealed),
      answered(ann, ["socks"], unwanted_and_sealed),
    )
    wait(day * 30 + 14h + 58m)  // A scene starts just after 09:00.
    expect early.post("confirm").status() == 200
    wait(2m)
    expect refusal(late.post("confirm")) == "409 not_ready"

    bo = customer("bo", sale.replace("2027-03-01", "9999-12-31"))
    expect refund(confirmed(bo, ["jacket"], unwanted_and_sealed).show()) == 4000
  })
}

test "findings are judged as of the day that she confirmed" {
  (days, outcome, cents) = each((30, "accepted", 2000), (31, "refused []", 0))
  with_server(() => {
    visit = answered(suit_buyer("ann"), ["trousers"], faulty)
    wait(day * days)
    _ = visit.post("confirm")
    wait(day * (35 - days))
    done = visit.inspect([found_unwanted])
    expect outcomes(done) == outcome and refund(done) == cents
  })
}

test "her coat stays in time while she waits for an agent to approve her hat" {
  with_server(() => {
    visit = coat_and_hat_return(days: 28)
    wait(day * 3)
    expect visit.show().text_at("next.action") == "wait"
    _ = visit.decide(agent(), 1, true)
    _ = visit.answer(1, `{"remedy": "refund"}`)
    expect visit.post("confirm").status() == 200
    expect refund(visit.receive()) == 11_000
  })
}

test "her coat stays in time if an agent declines her hat, even at a later inspection" {
  with_server(() => {
    visit = coat_and_hat_return(days: 28)
    wait(day * 3)
    _ = visit.decide(agent(), 1, false)
    _ = visit.client.delete("{visit.path}/items/1")
    expect visit.post("confirm").status() == 200
    wait(day * 9)
    expect refund(visit.preview([])) == 9000
    done = visit.inspect([`"item": 0, "reason": "poor_fit"`])
    expect outcomes(done) == "accepted" and refund(done) == 9000
  })
}

test "asking for an exception opens no window that had closed, and holds none for another return" {
  with_server(() => {
    if each(true, false) {
      visit = coat_and_hat_return(days: 31)
      expect visit.show().text_at("next.text").starts_with("The return policy doesn't cover coat")
      expect refusal(visit.answer(0, unwanted)) == "409 not_offered"
    } else {
      other = answered(coat_and_hat_return(days: 28).client, ["coat"], unwanted)
      wait(day * 3)
      expect refusal(other.post("confirm")) == "409 not_ready"
    }
  })
}

test "a parcel may arrive on day 400, but a hat that's missing from it is then out of time" {
  with_server(() => {
    ann = clothes_buyer("ann", sale_without_offers([("coat", 9000, 1), ("hat", 2000, 1)]))
    visit = confirmed(ann, ["coat", "hat"], unwanted)
    wait(day * 400)
    done = visit.inspect([`"item": 1, "is_missing": true`])
    expect (refund(done), declared(done)) == (9000, 11_000)

    hat = answered(ann, ["hat"], `{"reason": "changed_mind", "condition": "unused"}`)
    expect hat.show().text_at("next.action") == "cancel"
    expect refusal(hat.answer(0, `{"remedy": "refund"}`)) == "409 not_offered"
  })
}

test "a needless request for an exception holds a window open, though nobody decides it" {
  with_server(() => {
    visit = coat_return(days: 1, unwanted_and_sealed.replace("sealed", "opened"))
    expect visit.plead(0, late_plea).status() == 200
    wait(day * 99)
    _ = visit.answer(0, `{"remedy": "refund"}`)
    expect visit.post("confirm").text_at("exceptions.0.status") == "lapsed"
    expect refund(visit.receive()) == 9000
  })
}

test "a return's day is that of its first request for an exception, and not of a later one" {
  with_server(() => {
    visit = coat_and_hat_return(days: 30)
    wait(day * 5)
    _ = visit.decide(agent(), 1, false)
    expect visit.plead(1, late_plea).status() == 200
    wait(day * 5)
    _ = visit.client.delete("{visit.path}/items/1")
    expect visit.post("confirm").status() == 200
    expect refund(visit.receive()) == 9000
  })
}
