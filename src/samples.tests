// Small generated orders, for the tests of several modules.
import random { Rng }
import ./money { Price }
import ./offer { BundleDeal, Line, Member, Multibuy, Offer, SpendDeal }
import ./spend { Percent }
import ./tally { Goods }

pub type Few = Int where 1 <= it <= 4
pub type SmallPrice = Int where 0 <= it <= 5000

// Four lines. The first two may be a bundle, the third may be three for two, and there may be an
// offer on the total. Sizes are percentages, so that the order always earns its offers.
pub data Sample {
  lines: [(SmallPrice, Few); 4],
  bundle_percent: Percent?,
  has_multibuy: Bool,
  threshold_percent: Percent?,
  saving_percent: Percent,
  saves_cents: Bool,
}

// Generated values lean to the ends of their ranges. This draws an order more like a shop's, with
// cheap and dear goods, that's just over a threshold.
pub fn Sample.draw(edit rng: Rng) -> Sample {
  Sample {
    lines: [draw_line(edit rng), draw_line(edit rng), draw_line(edit rng), draw_line(edit rng)],
    bundle_percent: if rng.below(3) > 0 { 1 + rng.below(80) } else { none },
    has_multibuy: rng.below(3) > 0,
    threshold_percent: 41 + rng.below(60),
    saving_percent: 1 + rng.below(80),
    saves_cents: rng.below(2) == 0,
  }
}

fn draw_line(edit rng: Rng) -> (SmallPrice, Few) {
  dearest = if rng.below(3) == 0 { 500 } else { 5000 }
  (rng.below(dearest), if rng.below(2) == 0 { 1 } else { 1 + rng.below(4) })
}

pub fn Sample.order_lines(self) -> List<Line> {
  List.filled_by(4, at => {
    (price_cents, quantity) = @lines[at]
    Line { sku: "sku-{at}", name: "Product {at}", price_cents, quantity, policy: "standard" }
  })
}

pub fn Sample.bundle_price(self) -> Price? {
  value = @lines[0].0 + @lines[1].0
  if value == 0 { none } else { value * (100 - try @bundle_percent) / 100 }
}

pub fn Sample.is_three_for_two(self) -> Bool {
  @has_multibuy and @lines[2].0 > 0 and @lines[2].1 >= 3
}

pub fn Sample.threshold(self) -> Price? {
  threshold = @till_subtotal(@bought()) * (try @threshold_percent) / 100
  if threshold == 0 { none } else { threshold }
}

fn Sample.cents_off(self, threshold: Price) -> Price { max(threshold * @saving_percent / 100, 1) }

pub fn Sample.offers(self) -> List<Offer> {
  var offers = List<Offer>()
  if @bundle_price() is some(price_cents) {
    members: List<Member> = [Member { sku: "sku-0" }, Member { sku: "sku-1" }]
    offers.push(Offer { title: "Pair", deal: :bundle(BundleDeal { members, price_cents }) })
  }

  if @is_three_for_two() {
    offers.push(Offer {
      title: "3 for 2",
      deal: :multibuy(Multibuy { sku: "sku-2", buy: 3, pay_for: 2 }),
    })
  }

  if @threshold() is some(threshold_cents) {
    deal = SpendDeal {
      threshold_cents,
      saving: if @saves_cents {
        :cents_off(@cents_off(threshold_cents))
      } else {
        :percent_off(@saving_percent)
      },
    }

    offers.push(Offer { title: "Spend", deal: :spend(deal) })
  }

  offers
}

pub fn Sample.bought(self) -> List<Int> { @lines.map(line => Int(line.1)) }

// A model of the shop's till, which knows nothing of returns and calls none of the real pricing.
pub fn Sample.till_subtotal(self, basket: [Int]) -> Int {
  var total = @list_price(basket)
  if @bundle_price() is some(price) {
    total -= min(basket[0], basket[1]) * (@lines[0].0 + @lines[1].0 - price)
  }

  if @is_three_for_two() { total -= basket[2] / 3 * @lines[2].0 }
  total
}

pub fn Sample.till_discounted(self, subtotal: Int) -> Int {
  threshold = @threshold() else return subtotal
  if subtotal < threshold { return subtotal }
  if @saves_cents { return subtotal - @cents_off(threshold) }
  subtotal - (subtotal.mul_div(@saving_percent, 100, :half_up) else panic("it's small"))
}

pub fn Sample.till(self, basket: [Int]) -> Int { @till_discounted(@till_subtotal(basket)) }

// The same, with `faulty` units beside the basket. They're free, but fill their places in sets, and
// it reaches the threshold just if it would with them sound and paid for.
fn Sample.till_with_faults(self, basket: [Int], faulty: [Int]) -> Int {
  subtotal = @subtotal_with_faults(basket, faulty)
  threshold = @threshold() else return subtotal
  if not @reaches_threshold(basket, faulty) { return subtotal }
  if subtotal >= threshold { return @till_discounted(subtotal) }
  if @saves_cents {
    return subtotal * (threshold - @cents_off(threshold)) / threshold
  }

  subtotal - (subtotal * @saving_percent + 50) / 100
}

pub fn Sample.reaches_threshold(self, basket: [Int], faulty: [Int]) -> Bool {
  sound = List.filled_by(4, line => basket[line] + faulty[line])
  @threshold() is some(threshold) and @till_subtotal(sound) >= threshold
}

fn Sample.subtotal_with_faults(self, basket: [Int], faulty: [Int]) -> Int {
  var total = @list_price(basket)
  if @bundle_price() is some(price) {
    sets = min(basket[0] + faulty[0], basket[1] + faulty[1])
    in_sets = @list_price([min(basket[0], sets), min(basket[1], sets)])
    total += in_sets * price / @list_price([1, 1]) - in_sets
  }

  if @is_three_for_two() and basket[2] + faulty[2] >= 3 {
    in_set = @lines[2].0 * min(basket[2], 3)
    total += in_set * 2 / 3 - in_set
  }

  total
}

pub fn Sample.list_price(self, basket: [Int]) -> Int {
  var total = 0
  for at, units in basket { total += @lines[at].0 * units }
  total
}

// Every basket with from `fewest` to `most` units of each line.
fn baskets(fewest: [Int], most: [Int]) -> List<[Int; 4]> {
  var all = List<[Int; 4]>()
  for a in fewest[0]..=most[0] {
    for b in fewest[1]..=most[1] {
      for c in fewest[2]..=most[2] {
        for d in fewest[3]..=most[3] { all.push([a, b, c, d]) }
      }
    }
  }

  all
}

// The least that the till would charge for `kept` and any of the order's other goods.
pub fn Sample.cheapest_basket(self, kept: [Int]) -> Int {
  baskets(kept, @bought()).map(basket => @till(basket)).min() else panic("what she keeps is one")
}

// Goods that she could pay for, and the faulty ones that are beside them.
data Choice { basket: [Int; 4], faulty: [Int; 4] }

fn Sample.choices(self, units: [Goods]) -> List<Choice> {
  baskets([0, 0, 0, 0], faults_in(units)).flat_map(faulty => {
    most = List.filled_by(4, line => @lines[line].1 - faulty[line])
    baskets(@kept(units), most).map(basket => Choice { basket, faulty })
  })
}

fn Choice.pairs(self) -> Int { min(@basket[0] + @faulty[0], @basket[1] + @faulty[1]) }
fn Choice.threes(self) -> Int { (@basket[2] + @faulty[2]) / 3 }

fn Sample.cheapest_of(self, choices: [Choice]) -> Int {
  choices.map(it => @till_with_faults(it.basket, it.faulty)).min()
    else panic("what she keeps is one")
}

// The least for her basket once `units` have come back, with any of the faulty ones beside it.
pub fn Sample.cheapest_after(self, units: [Goods]) -> Int { @cheapest_of(@choices(units)) }

// What the pair, the three for two and the offer on the total each take off the goods that she
// keeps. If she pays the till's price for just those, it's what they take off there. Otherwise a
// set saves her something only if her basket has it, and baskets that tie for cheapest give an
// answer each.
pub fn Sample.savings(self, units: [Goods]) -> List<[Int; 3]> {
  (kept, choices) = (@kept(units), @choices(units))
  (list_price, price) = (@list_price(kept), @cheapest_of(choices))
  pair_only = Sample { ..self, has_multibuy: false, threshold_percent: none }
  three_only = Sample { ..self, bundle_percent: none, threshold_percent: none }
  if price == @till(kept) {
    return [
      [
        list_price - pair_only.till(kept),
        list_price - three_only.till(kept),
        @till_subtotal(kept) - price,
      ],
    ]
  }

  cheapest = choices.filter(it => @till_with_faults(it.basket, it.faulty) == price)
  Set.of(cheapest.map(it => (it.pairs(), it.threes()))).keys().map(((pairs, threes)) => {
    by_pair = list_price - pair_only.cheapest_of(choices.filter(it => it.pairs() <= pairs))
    by_three = list_price - three_only.cheapest_of(choices.filter(it => it.threes() <= threes))
    [by_pair, by_three, list_price - by_pair - by_three - price]
  })
}

// The percentage, rounded down, of what the unwanted units would give after all the faulty ones.
pub fn Sample.fee_after(self, units: [Goods], percent: Int) -> Int {
  (@cheapest_after(units.filter(unit => unit.is_faulty)) - @cheapest_after(units)) * percent / 100
}

pub fn Sample.charge_after(self, units: [Goods], percent: Int) -> Int {
  @cheapest_after(units) + @fee_after(units, percent)
}

pub type LineNumber = Int where 0 <= it <= 3
pub data Pick { line: LineNumber, is_faulty: Bool }

// One unit for each pick, until its line runs out.
pub fn Sample.units(self, picks: [Pick]) -> List<Goods> {
  var units = List<Goods>()
  for pick in picks {
    if units.count(unit => unit.line == pick.line) < @lines[pick.line].1 {
      units.push(Goods { line: pick.line, quantity: 1, is_faulty: pick.is_faulty })
    }
  }

  units
}

// Some of the order's units, of which about `faulty_percent` are faulty.
pub fn Sample.draw_units(self, edit rng: Rng, faulty_percent: Int) -> List<Goods> {
  var picks = List<Pick>()
  for _ in 0..1 + rng.below(7) {
    picks.push(Pick { line: rng.below(4), is_faulty: rng.below(100) < faulty_percent })
  }

  @units(picks)
}

pub fn Sample.kept(self, units: [Goods]) -> List<Int> {
  List.filled_by(4, line => @lines[line].1 - units.count(unit => unit.line == line))
}

pub fn faults_in(units: [Goods]) -> List<Int> {
  List.filled_by(4, line => units.count(unit => unit.line == line and unit.is_faulty))
}
