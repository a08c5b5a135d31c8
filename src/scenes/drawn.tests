// Drawn orders and returns, which are compared with a model or with a second customer.
import json
import random { Rng }
import server/scenarios { Reply, TestClient, day, wait }
import ../finding { Finding }
import ../item { Answers }
import ../policy { Condition, Packaging, Reason, Remedy }
import ../samples { Sample }
import ../tally { Goods }
import ./helpers/orders { customer, sale_of, with_percent }
import ./helpers/replies { declared, entries_of, outcomes, payout, refund_and_kept, refusal }
import ./helpers/terms { agent, shop, with_server }
import ./helpers/visits {
  Visit, answered, discount_plea, faulty, late_plea, open_return, unwanted_and_sealed,
  used_poor_fit,
}

with scenarios

// A drawn return, with the units that it has for credit and for a refund.
data Sent { visit: Visit, for_credit: List<Goods>, for_refund: List<Goods> }

fn load_sample(sample: Sample, percent: Int, name: Str = "ann") -> TestClient {
  var offers = List<Text>()
  for at, offer in sample.offers() {
    expect shop().put("/offers/drawn-{at}", json.encode(offer)).status() == 200
    offers.push("drawn-{at}")
  }

  goods =
    sample.order_lines().map(line => (line.sku[..], Int(line.price_cents), Int(line.quantity)))
  order = sale_of(goods, offers.map(id => id[..]), sample.till(sample.bought()))
  customer(name, with_percent(order, "{percent}"))
}

// Answers for an item in one of four ways, and returns whether it should be priced as faulty.
fn answer_somehow(edit rng: Rng, visit: Visit, item: Int, remedy: Str) -> Bool {
  way = rng.below(4)
  answers = if way == 0 { faulty } else if way == 1 { unwanted_and_sealed } else { used_poor_fit }
  _ = visit.answer(item, answers)
  if way >= 2 {
    _ = visit.plead(item, discount_plea.replace("refund", remedy).replace("true", "{way == 2}"))
    _ = visit.decide(agent(), item, true)
  }

  expect visit.answer(item, "\{\"remedy\": \"{remedy}\", \"replacement\": \"Blue\"}").status()
    == 200
  way == 0 or way == 2
}

// Confirms a return of one unit for each of `lines`, after dropping some of them.
fn confirm_somehow(edit rng: Rng, client: TestClient, lines: [Size]) -> Sent {
  items = lines.map(line => "\{\"sku\": \"sku-{line}\"}")
  var sent = Sent {
    visit: open_return(client, "[{items.join(",")}]"),
    for_credit: [],
    for_refund: [],
  }

  for item, line in lines {
    remedy = ["refund", "refund", "credit", "exchange"][rng.below(4)]
    goods = Goods {
      line,
      quantity: 1,
      is_faulty: answer_somehow(edit rng, sent.visit, item, remedy),
    }

    if item > 0 and rng.below(5) == 0 {
      expect client.delete("{sent.visit.path}/items/{item}").status() == 200
    } else if remedy == "credit" {
      sent.for_credit.push(goods)
    } else if remedy == "refund" {
      sent.for_refund.push(goods)
    }
  }

  expect sent.visit.post("confirm").status() == 200
  sent
}

test "the server pays what a model of the till does, however the returns are made" (seed: Int) {
  set_time_limit(2m)
  has_fee = each(false, true)
  with_server(() => {
    var rng = random.new(seed)
    sample = Sample.draw(edit rng)
    percent = if has_fee { 1 + rng.below(100) } else { 0 }
    ann = load_sample(sample, percent)
    lines = sample.draw_units(edit rng, faulty_percent: 0).map(unit => unit.line)
    var in_transit = List<Sent>()
    for some_lines in lines.chunks(1 + rng.below(3)) {
      in_transit.push(confirm_somehow(edit rng, ann, some_lines))
    }

    rng.shuffle(edit in_transit)
    var back = List<Goods>()
    for sent in in_transit {
      if rng.below(6) == 0 {
        expect sent.visit.post("cancel").status() == 200
        continue
      }

      was = sample.charge_after(back, percent)
      midway = sample.charge_after(back + sent.for_credit, percent)
      earlier_fees = was - sample.cheapest_after(back)
      back.extend(sent.for_credit + sent.for_refund)
      (now, kept) = (sample.charge_after(back, percent), sample.cheapest_after(back))
      reply = sent.visit.receive()
      expect reply.int_at("amount.credit_cents") == was - midway
      expect refund_and_kept(reply) == (midway - now, kept)
      expect reply.int_at("amount.fee_cents") == now - kept - earlier_fees
      expect reply.int_at("amount.kept_list_price_cents") == sample.list_price(sample.kept(back))
      expect entries_of(reply).sum() == was - now
    }

    order = ann.get("/orders/ann")
    expect order.int_at("refunded_cents")
        + order.int_at("credited_cents")
        + order.int_at("fees_cents")
      == sample.till(sample.bought()) - sample.cheapest_after(back)
    expect List.filled_by(
      4,
      at => order.int_at("lines.{at}.quantity") - order.int_at("lines.{at}.returned"),
    ) == sample.kept(back)
  })
}

// Some units of a drawn order's line, with any finding about them.
data Piece { line: Int, quantity: Int, finding: Finding? = none }

// Opens a return of the pieces. Each line's answers and exception depend only on the seed.
fn declare(client: TestClient, pieces: [Piece], seed: Int) -> Visit {
  items = pieces.map(piece => "\{\"sku\": \"sku-{piece.line}\", \"quantity\": {piece.quantity}}")
  visit = open_return(client, "[{items.join(",")}]")
  for item, piece in pieces {
    var rng = random.new(seed +% piece.line)
    remedy = ["refund", "refund", "credit", "exchange"][rng.below(4)]
    _ = answer_somehow(edit rng, visit, item, remedy)
  }

  visit
}

fn draw_finding(edit rng: Rng, item: Int, units: Int) -> Finding {
  noted = Finding { item, quantity: 1 + rng.below(units), note: "Seen" }
  if rng.below(6) == 0 { return Finding { ..noted, is_missing: true } }

  // A draw past the end of a list leaves her answer as it was.
  Finding {
    ..noted,
    reason: Reason.all.get(rng.below(8)),
    condition: Condition.all.get(rng.below(5)),
    packaging: Packaging.all.get(rng.below(5)),
    remedy: Remedy.all.get(rng.below(12)),
  }
}

fn body_of(findings: [Finding]) -> Text { "\{\"findings\": {json.encode(copy findings)}}" }

// Splits each line into the units that have no finding, and then findings that can be judged.
fn draw_pieces(edit rng: Rng, visit: Visit, bought: [Int]) -> List<Piece> {
  var pieces = List<Piece>()
  for line, units in bought {
    var found = List<Piece>(), left = units
    while left > 0 and rng.below(5) > 0 {
      finding = draw_finding(edit rng, line, left)
      previewed = agent().post("{visit.path}/receive/preview", body_of([finding]))
      if previewed.status() != 200 {
        expect refusal(previewed) is "409 answer_needed" | "409 not_offered"
        continue
      }

      found.push(Piece { line, quantity: finding.quantity, finding })
      left -= finding.quantity
    }

    if left > 0 { pieces.push(Piece { line, quantity: left }) }
    pieces.append(found)
  }

  pieces
}

// She corrects the item as the finding does. Returns the outcome that her interview calls for.
fn Visit.own_up(self, item: Int, finding: Finding) -> Str {
  if finding.is_missing { return "missing" }
  Finding { reason, condition, packaging, .. } = finding
  remedy = finding.remedy else Remedy.from_name(@show().text_at("items.{item}.remedy"))
  reply = @answer(item, json.encode(Answers { reason, condition, packaging, remedy }))
  if reply.status() == 200 { return "accepted" }
  expect refusal(reply) == "409 not_offered"
  "refused"
}

test "an inspected return pays what declaring just the accepted goods would have" (seed: Int) {
  set_time_limit(2m)
  percent = each(0, 15)
  with_server(() => {
    var rng = random.new(seed)
    sample = Sample.draw(edit rng)
    (ann, bo) = (load_sample(sample, percent), load_sample(sample, percent, "bo"))
    bought = sample.bought()
    hers = declare(ann, List.filled_by(4, line => Piece { line, quantity: bought[line] }), seed)
    (credit, cash) = payout(hers.post("confirm"))
    pieces = draw_pieces(edit rng, hers, bought)
    done = agent().post("{hers.path}/receive", body_of(pieces.filter_map(piece => piece.finding)))

    honest = declare(bo, pieces, seed)
    var not_accepted = List<Int>(), position = 0
    for item, piece in pieces {
      outcome = honest.own_up(item, piece.finding else continue)
      expect done.text_at("inspection.findings.{position}.outcome") == outcome
      expect declared(done) == credit + cash
      if outcome != "accepted" { not_accepted.push(item) }
      position += 1
    }

    if not_accepted.size == pieces.size {
      expect payout(done) == (0, 0) and done.json_at("amount.explanation") == "[]"
    } else {
      for item in not_accepted { _ = bo.delete("{honest.path}/items/{item}") }
      _ = honest.post("confirm")
      expect done.json_at("amount") == honest.receive().json_at("amount")
    }

    for part in ["lines", "refunded_cents", "credited_cents", "fees_cents"] {
      expect ann.get("/orders/ann").json_at(part) == bo.get("/orders/bo").json_at(part)
    }
  })
}

// Does what `next` says, with a drawn answer to any question.
fn follow_prompt(edit rng: Rng, visit: Visit, shown: Reply) -> Reply {
  match shown.text_at("next.action") {
    "answer" => {
      field = shown.text_at("next.field")
      choice = if field == "replacement" {
        "Blue"
      } else {
        shown.text_at("next.choices.{rng.below(shown.int_at("next.choices.size"))}")
      }

      visit.answer(shown.int_at("next.item"), json.object().put(field, choice).finish())
    }
    "drop_item" => visit.client.delete("{visit.path}/items/{shown.int_at("next.item")}")
    step => visit.post(step)
  }
}

test "whoever does just what she's told is never refused, and gets to the end" (seed: Int) {
  set_time_limit(2m)
  with_server(() => {
    var rng = random.new(seed)
    ann = customer("ann")

    // The returns take turns and want the same units, and windows close as she answers.
    var unfinished = List<Visit>()
    for _ in 0..3 {
      var items = ["jacket", "trousers", "socks"].map(sku => "\{\"sku\": \"{sku}\"}")
      rng.shuffle(edit items)
      unfinished.push(open_return(ann, "[{items[..1 + rng.below(3)].join(",")}]"))
    }

    for _ in 0..200 {
      if unfinished.is_empty() { break }
      if rng.below(20) == 0 { wait(day * 31) }
      at = rng.below(unfinished.size)
      reply = follow_prompt(edit rng, unfinished[at], unfinished[at].show())
      expect reply.status() == 200
      if reply.text_at("status") != "open" { _ = unfinished.remove(at) }
    }

    expect unfinished.is_empty()
  })
}

// Takes a drawn step with a return of three items, and returns all of the reply that a window could
// affect.
fn take_a_step(edit rng: Rng, visit: Visit) -> Text {
  (shown, item) = (visit.show(), rng.below(3))
  reply = match shown.text_at("status") {
    "confirmed" => agent().post("{visit.path}/receive", body_of([draw_finding(edit rng, item, 1)]))
    "open" => match rng.below(8) {
      0 => visit.answer(item, [used_poor_fit, unwanted_and_sealed, faulty][rng.below(3)])
      1 => visit.plead(item, late_plea)
      2 => visit.client.delete("{visit.path}/items/{item}")
      3 => visit.decide(agent(), item, rng.below(2) == 0)
      else => if shown.text_at("next.action") == "wait" {
        visit.decide(agent(), shown.int_at("next.item"), rng.below(2) == 0)
      } else {
        follow_prompt(edit rng, visit, shown)
      }
    }
    else => return "over"
  }

  if reply.status() != 200 { return refusal(reply) }
  match reply.text_at("status") {
    "received" => "{outcomes(reply)}: {reply.json_at("amount")}"
    "canceled" => "canceled"
    else => reply.json_at("next")
  }
}

test "once she has asked for an exception, her return goes as if no more days passed" (seed: Int) {
  set_time_limit(2m)
  with_server(() => {
    var days = random.new(seed)
    buyers = [customer("ann"), customer("bo")]
    wait(day * [0, 29, 30, 31, 60][days.below(5)])
    visits = buyers.map(buyer => answered(buyer, ["jacket", "trousers", "socks"], used_poor_fit))
    for visit in visits {
      _ = visit.plead(1, late_plea)
      _ = visit.answer(0, unwanted_and_sealed)
    }

    var hers = random.new(seed), his = random.new(seed)
    at_once = List.filled_by(12, _ => take_a_step(edit his, visits[1]))
    for expected in at_once {
      wait(day * days.below(12))
      expect take_a_step(edit hers, visits[0]) == expected
    }
  })
}
