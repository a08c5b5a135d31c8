// Searches for the cheapest basket from an order that holds what the customer keeps.
//
// A basket is a Tally: its unwanted units are left out, and its faulty ones are in it for free. Her
// baskets are those that what she has returned `covers`. So an unwanted unit may be put back, and a
// faulty one may be left out, as it could be had she called it unwanted. That can be cheaper, since
// a basket that loses a bundle may reach a threshold.
part of pricing

// As many as 15 different units make.
const max_baskets = 32_768

// This goes by what has come back, however large the order.
fn is_searchable(returned: Tally) -> Bool {
  claim result == is_within_limit(returned)

  // Counting stops once it's past the limit.
  var baskets = 1
  for line, count in returned.counts {
    invariant baskets == min(baskets_of(returned, line), max_baskets + 1)

    baskets = min(baskets * (count.gone + 1), max_baskets + 1)
  }

  baskets <= max_baskets
}

// A basket, and what it comes to before the offer on the total, as it is and with its faulty units
// sound.
data Totaled { basket: Tally, subtotal: Int, if_sound: Int }

// What the till would charge for just this basket.
fn Totaled.price(self, offer: Spend) -> Int {
  if @if_sound >= offer.threshold { offer.price(@subtotal) } else { @subtotal }
}

fn Bill.cheapest(self, offer: Spend, returned: Tally) -> Totaled {
  claim is_total_of(result, self, cheapest_basket(self, offer, returned, returned.counts.size))

  by_line = List.filled_by(returned.counts.size, line => @around(line))
  @search(offer, by_line, @totaled(returned), returned.counts.size)
}

fn Bill.totaled(self, take basket: Tally) -> Totaled {
  claim is_total_of(result, self, old basket)

  Totaled { subtotal: @subtotal_at_till(basket), if_sound: @subtotal_if_sound(basket), basket }
}

// The part of the bill whose price depends on this line. A step of the search prices just that, so
// it takes no longer in a large order.
fn Bill.around(self, line: Size) -> Bill {
  claim is_around(result, self, line)

  Bill {
    singles: @singles.filter(part => part.line == line),
    bundles: @bundles.filter(bundle => bundle.parts.any(part => part.line == line)),
    spend: none,
  }
}

// Tries each number of units that could be left out of each of the first `lines` lines.
fn Bill.search(self, offer: Spend, by_line: [Bill], take start: Totaled, lines: Size) -> Totaled {
  proved require is_total_of(start, self, start.basket)
  proved require every line, part in by_line { is_around(part, self, line) }
  require lines <= start.basket.counts.size, lines <= by_line.size

  claim is_total_of(result, self, cheapest_basket(self, offer, old start.basket, lines))
  claim terminates
  decreases lines

  var left = lines
  while left > 0 and start.basket.counts[left - 1].gone == 0 {
    invariant cheapest_basket(self, offer, start.basket, left)
      == cheapest_basket(self, offer, start.basket, lines)

    left -= 1
  }

  if left == 0 { return start }
  line = left - 1

  proof only_the_line_matters(
    self,
    by_line[line],
    line,
    start.basket,
    left_out(start.basket, line, 0),
  )

  // allow(deep-input): it goes one level down for each line that has units back, which is at most 15
  var best = @search(offer, by_line, start.leaving_out(by_line[line], line, 0), line)
  for units in 0..start.basket.of(line).gone {
    invariant is_total_of(best, self, cheapest_up_to(self, offer, start.basket, line, units))

    proof only_the_line_matters(
      self,
      by_line[line],
      line,
      start.basket,
      left_out(start.basket, line, units + 1),
    )
    other = @search(offer, by_line, start.leaving_out(by_line[line], line, units + 1), line)
    if other.price(offer) < best.price(offer) { best = other }
  }

  best
}

fn Totaled.leaving_out(self, around: Bill, line: Size, units: Units) -> Totaled {
  basket = @basket.leaving_out(line, units)
  Totaled {
    subtotal: @subtotal - around.subtotal_at_till(@basket) + around.subtotal_at_till(basket),
    if_sound: @if_sound - around.subtotal_if_sound(@basket) + around.subtotal_if_sound(basket),
    basket,
  }
}

// Faulty units count for what they would if they were sound, so they protect an offer but can't
// earn one.
fn Bill.reaches_threshold(self, offer: Spend, basket: Tally) -> Bool {
  claim result == earns_at_till(self, offer, basket)

  @subtotal_if_sound(basket) >= offer.threshold
}

fn Bill.subtotal_if_sound(self, basket: Tally) -> Int {
  claim result == sound_subtotal(self, basket)

  @singles.sum(part => part.price * part.in_basket(basket))
    + @bundles.sum(bundle => bundle.price_if_sound(basket))
}

fn Bill.subtotal_at_till(self, basket: Tally) -> Int {
  claim result == till_subtotal(self, basket)

  list_price(@singles, basket) + @bundles.sum(bundle => bundle.at_till(basket))
}

// The same in exact arithmetic, for proofs.

spec fn is_total_of(totaled: Totaled, bill: Bill, basket: Tally) -> Bool {
  totaled.basket == basket
    and totaled.subtotal == till_subtotal(bill, basket)
    and totaled.if_sound == sound_subtotal(bill, basket)
}

spec fn is_around(around: Bill, bill: Bill, line: Int) -> Bool {
  around.singles == bill.singles.filter(part => part.line == line)
    and around.bundles == bundles_with(bill.bundles, line)
}

spec fn bundles_with(bundles: [Bundle], line: Int) -> [Bundle] {
  bundles.filter(bundle => bundle.parts.any(part => part.line == line))
}

pub spec fn till_total(bill: Bill, offer: Spend, basket: Tally) -> Int {
  subtotal = till_subtotal(bill, basket)
  if earns_at_till(bill, offer, basket) { offer_price(offer, subtotal) } else { subtotal }
}

pub spec fn earns_at_till(bill: Bill, offer: Spend, basket: Tally) -> Bool {
  sound_subtotal(bill, basket) >= offer.threshold
}

// The whole order reaches the threshold of any offer on its total.
pub spec fn earns_its_offer(bill: Bill) -> Bool {
  bill.spend is not some(offer) or earns_at_till(bill, offer, Tally {})
}

pub spec fn sound_subtotal(bill: Bill, basket: Tally) -> Int {
  sound_value(bill.singles, basket) + bill.bundles.sum(bundle => sound_bundle_price(bundle, basket))
}

pub spec fn till_subtotal(bill: Bill, basket: Tally) -> Int {
  kept_value(bill.singles, basket) + bill.bundles.sum(bundle => bundle_at_till(bundle, basket))
}

spec fn cheapest_basket(bill: Bill, offer: Spend, basket: Tally, lines: Int) -> Tally {
  decreases (max(lines, 0), 0)

  if not (1 <= lines <= basket.counts.size) { return basket }
  cheapest_up_to(bill, offer, basket, lines - 1, basket.counts[lines - 1].gone)
}

// The cheapest of those that leave out up to `units` of this line.
spec fn cheapest_up_to(bill: Bill, offer: Spend, basket: Tally, line: Size, units: Units) -> Tally {
  decreases (line, units + 1)

  last = cheapest_basket(bill, offer, left_out(basket, line, units), line)
  if units == 0 { return last }
  other = cheapest_up_to(bill, offer, basket, line, units - 1)
  is_cheaper = till_total(bill, offer, last) < till_total(bill, offer, other)
  if is_cheaper { last } else { other }
}
