// Searches for the cheapest basket from an order that holds what the customer keeps.
//
// A basket is a Tally: its unwanted units are left out, and its faulty ones are in it for free. Her
// baskets are those that what she has returned `covers`. So an unwanted unit may be put back, and a
// faulty one may be left out, as it could be had she called it unwanted. That can be cheaper, since
// a basket that loses a bundle may reach a threshold.
part of pricing

// As many as 15 different units make.
const max_baskets = 32_768

// This goes by what was bought, so an order's rule doesn't change as goods come back.
pub fn Bill.is_searchable(self) -> Bool {
  claim result == (baskets_in(self) <= 32_768)

  var baskets = with_choices(1, @singles)
  for at, bundle in @bundles {
    invariant baskets == min(choices(@singles) * bundled_choices(@bundles[..at]), max_baskets + 1)

    baskets = with_choices(baskets, bundle.parts)
  }

  baskets <= max_baskets
}

type BasketCount = Int where 1 <= it <= max_baskets + 1

// A basket may have from none to all of each part. Counting stops once it's past the limit.
fn with_choices(baskets: BasketCount, parts: [Part]) -> BasketCount {
  claim result == min(baskets * choices(parts), max_baskets + 1)

  var count: BasketCount = baskets
  for part in parts { count = min(count * (part.quantity + 1), max_baskets + 1) }

  count
}

// Tries each number of units that could be left out of each of the first `lines` lines.
fn Bill.search(self, offer: Spend, basket: Tally, lines: Size) -> Int {
  require lines <= basket.counts.size

  claim result == till_total(self, offer, cheapest_basket(self, offer, basket, lines))
  claim terminates

  if lines == 0 { return @at_till(offer, basket) }
  line = lines - 1

  // allow(deep-input): it goes one level down for each line, and a searched order has at most 15
  var least = @search(offer, basket.leaving_out(line, 0), line)
  for units in 0..basket.of(line).gone {
    invariant least == till_total(self, offer, cheapest_up_to(self, offer, basket, line, units))

    least = min(least, @search(offer, basket.leaving_out(line, units + 1), line))
  }

  least
}

// What the till would charge for just this basket.
fn Bill.at_till(self, offer: Spend, basket: Tally) -> Int {
  claim result == till_total(self, offer, basket)

  subtotal = @subtotal_at_till(basket)
  if @reaches_threshold(offer, basket) { offer.price(subtotal) } else { subtotal }
}

// Faulty units count for what they would if they were sound, so they protect an offer but can't
// earn one.
fn Bill.reaches_threshold(self, offer: Spend, basket: Tally) -> Bool {
  claim result == earns_at_till(self, offer, basket)

  singles = @singles.sum(part => part.price * part.in_basket(basket))
  singles + @bundles.sum(bundle => bundle.price_if_sound(basket)) >= offer.threshold
}

fn Bill.subtotal_at_till(self, basket: Tally) -> Int {
  claim result == till_subtotal(self, basket)

  list_price(@singles, basket) + @bundles.sum(bundle => bundle.at_till(basket))
}

// The same in exact arithmetic, for proofs.

pub spec fn baskets_in(bill: Bill) -> Int { choices(bill.singles) * bundled_choices(bill.bundles) }

pub spec fn choices(parts: [Part]) -> Int {
  claim result >= 1

  part = parts.last() else return 1
  choices(parts[..parts.size - 1]) * (part.quantity + 1)
}

pub spec fn bundled_choices(bundles: [Bundle]) -> Int {
  claim result >= 1

  bundle = bundles.last() else return 1
  bundled_choices(bundles[..bundles.size - 1]) * choices(bundle.parts)
}

pub spec fn till_total(bill: Bill, offer: Spend, basket: Tally) -> Int {
  subtotal = till_subtotal(bill, basket)
  if earns_at_till(bill, offer, basket) { offer_price(offer, subtotal) } else { subtotal }
}

pub spec fn earns_at_till(bill: Bill, offer: Spend, basket: Tally) -> Bool {
  sound_subtotal(bill, basket) >= offer.threshold
}

pub spec fn sound_subtotal(bill: Bill, basket: Tally) -> Int {
  sound_value(bill.singles, basket) + bill.bundles.sum(bundle => sound_bundle_price(bundle, basket))
}

pub spec fn till_subtotal(bill: Bill, basket: Tally) -> Int {
  kept_value(bill.singles, basket) + bill.bundles.sum(bundle => bundle_at_till(bundle, basket))
}

spec fn cheapest_basket(bill: Bill, offer: Spend, basket: Tally, lines: Int) -> Tally {
  decreases (max(lines, 0), 0)

  if not (1 <= lines <= basket.counts.size) { return basket }
  cheapest_up_to(bill, offer, basket, lines - 1, basket.counts[lines - 1].gone)
}

// The cheapest of those that leave out up to `units` of this line.
spec fn cheapest_up_to(bill: Bill, offer: Spend, basket: Tally, line: Size, units: Units) -> Tally {
  decreases (line, units + 1)

  last = cheapest_basket(bill, offer, left_out(basket, line, units), line)
  if units == 0 { return last }
  other = cheapest_up_to(bill, offer, basket, line, units - 1)
  is_cheaper = till_total(bill, offer, last) < till_total(bill, offer, other)
  if is_cheaper { last } else { other }
}
