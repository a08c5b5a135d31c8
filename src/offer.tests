import ./builders { line_of }

fn refusal(lines: [Line], deals: [Deal]) -> Text {
  _ = make_bill(lines, deals.map(deal => Offer { title: "Offer", deal })) catch e { return e.code }
  "none"
}

test "an order has to earn its offers, and they can't overlap" {
  lines: List<Line> = [line_of("a", 1000, 3), line_of("b", 500)]
  pair = Deal.bundle(BundleDeal {
    members: [Member { sku: "a" }, Member { sku: "b" }],
    price_cents: 1200,
  })

  three = Deal.multibuy(Multibuy { sku: "a", buy: 3, pay_for: 2 })
  spend = Deal.spend(SpendDeal { threshold_cents: 3200, saving: :percent_off(5) })
  expect refusal(lines, [spend, pair]) == "none"
  expect refusal(lines, [spend, three]) == "offer_not_earned"
  expect refusal(lines[..1], [pair]) == "offer_not_earned"
  expect refusal([line_of("a", 1000, 2)], [three]) == "offer_not_earned"
  expect refusal([line_of("a", 700), line_of("b", 500)], [pair]) == "offer_not_earned"
  expect refusal(lines, [pair, three]) == "offers_clash"
  expect refusal(lines, [spend, spend]) == "offers_clash"
}
