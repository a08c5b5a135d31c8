// What a return gives, once the goods that she keeps are priced again.
import server/scenarios { TestClient }
import ./helpers/orders { clothes_buyer, coat_boots_socks, customer, sale_of }
import ./helpers/replies { adjustments, entries_of, refund, refund_and_kept }
import ./helpers/terms { load_bundle, load_offer, twenty_off, with_server }
import ./helpers/visits { answered, faulty, send_back, unwanted, unwanted_and_sealed }

with scenarios

fn others(count: Int) -> List<Text> { List.filled_by(count, at => "other-{at}") }

// She bought these goods, and one of each of `more` at `price`, under the clothes policy.
fn large_order(
  goods: [(Str, Int, Int)],
  more: [Text],
  price: Int,
  offers: [Str],
  paid: Int,
) -> TestClient {
  clothes_buyer("ann", sale_of(goods + more.map(sku => (sku[..], price, 1)), offers, paid))
}

const tv_lamp_cable: List<(Str, Int, Int)> = [
  ("tv", 90_000, 1),
  ("lamp", 70_000, 1),
  ("cable", 400, 1),
]

const two_hundred_off =
  `{"type": "spend", "threshold_cents": 100000, "saving": {"cents_off": 20000}}`

const coat_boots_three_socks: List<(Str, Int, Int)> = [
  ("coat", 9100, 1),
  ("boots", 5000, 1),
  ("socks", 400, 3),
]

test "a cheap item doesn't keep a saving that no basket earns" {
  with_server(() => {
    load_offer("20-off", twenty_off)
    order = sale_of(coat_boots_socks, ["20-off"], 12_400)
    (ann, bo, cy) = (customer("ann", order), customer("bo", order), customer("cy", order))
    expect refund(send_back(ann, ["boots"])) == 3000
    expect refund_and_kept(send_back(ann, ["socks"])) == (400, 9000)
    expect refund(send_back(bo, ["socks"])) == 400
    expect refund_and_kept(send_back(bo, ["boots"])) == (3000, 9000)
    expect refund_and_kept(send_back(cy, ["boots", "socks"])) == (3400, 9000)
  })
}

test "a cheap faulty item doesn't keep a saving that no basket earns" {
  with_server(() => {
    load_offer("20-off", twenty_off)
    ann = customer("ann", sale_of(coat_boots_socks, ["20-off"], 12_400))
    expect refund(send_back(ann, ["boots"])) == 3000
    expect refund(send_back(ann, ["socks"], faulty)) == 400
  })
}

test "a cheap item doesn't keep a percentage off that no basket earns" {
  with_server(() => {
    load_offer("fifth", twenty_off.replace(`"cents_off": 2000`, `"percent_off": 20`))
    ann = customer("ann", sale_of(coat_boots_socks, ["fifth"], 11_520))
    expect refund(send_back(ann, ["boots"])) == 2120
    expect refund(send_back(ann, ["socks"])) == 400
  })
}

test "what she keeps costs what its cheapest basket does" {
  with_server(() => {
    load_offer("20-off", twenty_off)
    five = coat_boots_socks + [("scarf", 700, 1), ("hat", 500, 1)]
    ann = customer("ann", sale_of(five, ["20-off"], 13_600))
    expect refund_and_kept(send_back(ann, ["boots", "scarf", "hat", "socks"])) == (5500, 8100)

    outfit: List<(Str, Int, Int)> = [
      ("jacket", 6000, 1),
      ("trousers", 4000, 1),
      ("belt", 1500, 1),
      ("boots", 5000, 1),
      ("socks", 300, 1),
    ]
    bo = customer("bo", sale_of(outfit, ["suit", "20-off"], 12_800))
    expect refund(send_back(bo, ["boots", "socks"])) == 3300

    cy = customer("cy", sale_of([("coat", 9000, 1), ("belt", 1500, 1)], ["20-off"], 8500))
    expect refund_and_kept(send_back(cy, ["belt"])) == (0, 8500)
  })
}

test "a 4.00 cable from a large order gives 4.00" {
  with_server(() => {
    load_offer("200-off", two_hundred_off)
    more = others(13)
    ann = large_order(tv_lamp_cable, more, 100, ["200-off"], 141_700)
    expect refund(send_back(ann, ["lamp"], unwanted)) == 50_000
    expect refund(send_back(ann, ["cable"], unwanted)) == 400
    expect refund(send_back(ann, more.map(sku => sku[..]), unwanted)) == 1300
  })
}

test "fifteen products from an order of a hundred give just their price, less the lost offer" {
  with_server(() => {
    load_offer("200-off", two_hundred_off)
    more = others(97)
    ann = large_order(tv_lamp_cable, more, 50, ["200-off"], 145_250)
    skus: List<Str> = ["lamp", "cable"]
    expect refund(send_back(ann, skus + more[84..].map(sku => sku[..]), unwanted)) == 51_050
  })
}

test "a faulty pair of socks from a large order doesn't win back an offer" {
  with_server(() => {
    load_offer("20-off", twenty_off)
    goods: List<(Str, Int, Int)> = [("coat", 7600, 1), ("boots", 6000, 1), ("socks", 500, 3)]
    ann = large_order(goods, others(12), 100, ["socks", "20-off"], 13_800)
    expect refund(send_back(ann, ["boots"], unwanted)) == 4000
    expect refund(send_back(ann, ["socks"], faulty)) == 334
  })
}

test "a faulty pair of socks doesn't win back an offer, whenever it comes back" {
  with_server(() => {
    load_offer("20-off", twenty_off)
    order = sale_of(coat_boots_three_socks, ["socks", "20-off"], 12_900)
    (ann, bo, cy) = (customer("ann", order), customer("bo", order), customer("cy", order))
    expect refund_and_kept(send_back(ann, ["boots"])) == (3000, 9900)
    socks = send_back(ann, ["socks"], faulty)
    expect refund_and_kept(socks) == (267, 9633)
    expect socks.int_at("amount.explanation.0.cents") == 400
    expect adjustments(socks, items: 1) == [(-133, false)]

    expect refund(send_back(bo, ["socks"], faulty)) == 267
    boots = send_back(bo, ["boots"])
    expect refund_and_kept(boots) == (3000, 9633)
    expect adjustments(boots, items: 1) == [(-2000, true)]

    both = answered(cy, ["boots", "socks"], unwanted_and_sealed)
    expect refund_and_kept(both.answer(1, faulty)) == (3267, 9633)
    _ = both.post("confirm")
    expect refund_and_kept(both.receive()) == (3267, 9633)
  })
}

test "a faulty part of a bundle keeps an offer just if the bundle's price earned it" {
  (belt, paid, for_boots, for_trousers, kept) =
    each((1500, 12_500, 3000, 3200, 6300), (2000, 13_000, 5000, 2560, 5440))
  with_server(() => {
    load_offer("20-off", twenty_off)
    goods: List<(Str, Int, Int)> = [
      ("jacket", 6000, 1),
      ("trousers", 4000, 1),
      ("belt", belt, 1),
      ("boots", 5000, 1),
    ]
    ann = customer("ann", sale_of(goods, ["suit", "20-off"], paid))
    expect refund(send_back(ann, ["boots"])) == for_boots
    expect refund_and_kept(send_back(ann, ["trousers"], faulty)) == (for_trousers, kept)
  })
}

test "a faulty shirt doesn't earn an offer with an unwanted one put back" {
  with_server(() => {
    load_offer("20-off", twenty_off)
    load_offer("shirts", `{"type": "multibuy", "sku": "shirt", "buy": 3, "pay_for": 2}`)
    goods: List<(Str, Int, Int)> = [("coat", 5999, 1), ("shirt", 1999, 3), ("boots", 7999, 1)]
    ann = customer("ann", sale_of(goods, ["shirts", "20-off"], 15_996))
    expect refund(send_back(ann, ["shirt", "boots"])) == 5999
    expect refund(send_back(ann, ["shirt"], faulty)) == 1999
  })
}

test "1.00 socks give 19.00 if losing their bundle wins back an offer, even within the limit" {
  with_server(() => {
    load_bundle("set", ["coat", "scarf", "socks"], 9900)
    load_offer("20-off", twenty_off)
    goods: List<(Str, Int, Int)> = [
      ("coat", 9600, 1),
      ("scarf", 400, 1),
      ("socks", 100, 1),
      ("boots", 5000, 1),
    ]
    ann = clothes_buyer("ann", sale_of(goods, ["set", "20-off"], 12_900))
    expect refund(send_back(ann, ["boots"], unwanted)) == 3000
    socks = send_back(ann, ["socks"], unwanted)
    expect refund_and_kept(socks) == (1900, 8000) and entries_of(socks) == [100, -200, 2000]
  })
}

test "she pays a share for the free case of a faulty phone" {
  with_server(() => {
    load_bundle("gift", ["phone", "case"], 50_000)
    ann = clothes_buyer("ann", sale_of([("phone", 50_000, 1), ("case", 2000, 1)], ["gift"], 50_000))
    expect refund_and_kept(send_back(ann, ["phone"], faulty)) == (48_077, 1923)
  })
}
