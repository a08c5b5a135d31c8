// What an explanation says of each offer.
import server/scenarios { TestClient }
import ./helpers/orders { clothes_buyer, coat_boots_socks, customer, sale_of }
import ./helpers/replies { adjustments, entries_of, refund, refund_and_kept }
import ./helpers/terms { load_bundle, load_offer, twenty_off, with_server }
import ./helpers/visits { faulty, open_return, send_back, unwanted, unwanted_and_sealed }

with scenarios

// The coat and the scarf reach the threshold only without their bundle, which has the socks too.
fn winter_buyer(saving: Str, paid: Int) -> TestClient {
  load_bundle("set", ["coat", "scarf", "socks"], 9000)
  load_offer("spend", twenty_off.replace(`"cents_off": 2000`, saving))
  goods: List<(Str, Int, Int)> = [
    ("coat", 7000, 1),
    ("scarf", 3000, 1),
    ("socks", 400, 1),
    ("boots", 5000, 1),
  ]
  clothes_buyer("ann", sale_of(goods, ["set", "spend"], paid))
}

test "a discount that she still has isn't called undone" {
  with_server(() => {
    load_offer("tenth", `{"type": "spend", "threshold_cents": 5000, "saving": {"percent_off": 10}}`)
    ann = customer("ann", sale_of(coat_boots_socks[..2], ["tenth"], 12_600))
    boots = send_back(ann, ["boots"])
    expect refund(boots) == 4500 and boots.int_at("amount.explanation.0.cents") == 5000
    expect adjustments(boots, items: 1) == [(-500, false)]
  })
}

test "the discount of a whole set that comes back isn't called undone" {
  with_server(() => {
    ann = customer("ann", sale_of([("socks", 500, 6)], ["socks"], 2000))
    visit = open_return(ann, `[{"sku": "socks", "quantity": 3}]`)
    socks = visit.answer(0, unwanted_and_sealed)
    expect refund(socks) == 1000 and socks.int_at("amount.explanation.0.cents") == 1500
    expect adjustments(socks, items: 1) == [(-500, false)]
  })
}

test "a bundle is called undone only if she keeps part of it" {
  with_server(() => {
    suit = sale_of([("jacket", 6000, 1), ("trousers", 4000, 1)], ["suit"], 8000)
    part = send_back(customer("ann", suit), ["trousers"])
    expect refund(part) == 2000 and adjustments(part, items: 1) == [(-2000, true)]
    whole = send_back(customer("bo", suit), ["jacket", "trousers"])
    expect refund(whole) == 8000 and adjustments(whole, items: 2) == [(-2000, false)]
  })
}

test "goods that are left at their list price aren't said to hold on to a discount" {
  with_server(() => {
    load_offer("fifth", twenty_off.replace(`"cents_off": 2000`, `"percent_off": 20`))
    order = sale_of([("coat", 8000, 1), ("hat", 1000, 1), ("belt", 1000, 1)], ["fifth"], 8000)
    (ann, bo) = (customer("ann", order), customer("bo", order))
    _ = send_back(ann, ["belt"])
    coat = send_back(ann, ["coat"], faulty)
    expect refund_and_kept(coat) == (7000, 1000)
    expect not coat.contains("holds on to its share")
    expect send_back(bo, ["coat"], faulty).contains("holds on to its share")
  })
}

test "a saving that grows isn't said to stop her price from rising" {
  with_server(() => {
    // In their bundle the coat and the tie come to 90.00. The coat alone reaches the threshold.
    load_offer("20-off", twenty_off)
    load_bundle("set", ["coat", "tie"], 9000)
    goods: List<(Str, Int, Int)> = [("coat", 10_000, 1), ("tie", 500, 1), ("boots", 4000, 1)]
    ann = customer("ann", sale_of(goods, ["set", "20-off"], 11_000))
    expect refund_and_kept(send_back(ann, ["boots"])) == (2000, 9000)
    tie = send_back(ann, ["tie"], faulty)
    expect refund_and_kept(tie) == (1000, 8000)
    expect entries_of(tie) == [500, -71, -1429, 2000]
    expect tie.text_at("amount.explanation.3.text")
      == "20-off: 20.00 is added, since what you keep now saves more by this offer"
  })
}

test "a saving that she keeps in full isn't taken off, and the bundle that she loses is" {
  with_server(() => {
    done = send_back(winter_buyer(`"cents_off": 2000`, 12_000), ["socks", "boots"], unwanted)
    expect refund(done) == 4000 and entries_of(done) == [400, 5000, -1400]
    expect done.text_at("amount.explanation.2.text")
      .starts_with("set: 14.00 of the discount is undone")
  })
}

test "of a percentage that she still earns, just the returned goods' own share is taken off" {
  with_server(() => {
    done = send_back(winter_buyer(`"percent_off": 20`, 11_200), ["socks", "boots"], unwanted)
    expect refund(done) == 3200 and adjustments(done, items: 2) == [(-1400, true), (-800, false)]
  })
}

test "she isn't told that she holds on to a bundle that her price doesn't use" {
  with_server(() => {
    ann = winter_buyer(`"cents_off": 2000`, 12_000)
    expect refund(send_back(ann, ["boots"], unwanted)) == 3000
    socks = send_back(ann, ["socks"], faulty)
    expect refund(socks) == 1000 and entries_of(socks) == [400, -53, -1347, 2000]
    expect socks.text_at("amount.explanation.2.text")
      .starts_with("set: 13.47 of the discount is undone")
    expect not socks.contains("holds on to its share")
  })
}
