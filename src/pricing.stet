// Prices what a customer keeps of an order. Bundles apply first, and then an offer on the total.
part adjustment
part basket
part breakdown
part faults
part restocking
part proofs/basket
part proofs/bound
part proofs/breakdown
part proofs/faults
part proofs/pricing
part proofs/restocking

import ./bundle {
  Bundle, Part, Snapshot, a_cheaper_price_has_a_gap, bundle_at_till, bundle_cost, bundle_cost_at,
  bundle_never_rises, exact_cost_with_sets, fault_value, faults_fill_bundle,
  faults_fill_bundle_at_till, faults_make_up_the_sound_price, filled_sets, filling_a_gap_is_free,
  has_a_gap, is_as_bought, kept_goods_alone_cost_the_tills_price, kept_value, least_is_lowest,
  other_lines_cost_nothing, same_units_same_price, share, sound_bundle_price, sound_value, standing,
  times_in, units_inside, units_kept, units_outside, value_inside, value_outside,
}
import ./spend { Spend, fewer_goods_keep_the_rate, offer_price, offer_price_grows }
import ./tally {
  Count, Goods, Tally, Units, adds_only_faults, agree_but_for, baskets_of, covers, faults_of,
  fewer_goods_are_within_limit, finds_faults, has_added, is_within_limit, kept_alone, left_out,
  restored,
}

// An order's lines, arranged by the offers that they earned. `singles` are in no bundle.
pub data Bill { singles: List<Part>, bundles: List<Bundle>, spend: Spend? }

pub fn Bill.cost(self, returned: Tally) -> Int {
  claim result == exact_cost(self, returned)

  @priced(returned).cost
}

// The price of what she keeps, and her cheapest basket if it took a search to find that.
data Priced { cost: Int, basket: Tally? = none }

fn Bill.priced(self, returned: Tally) -> Priced {
  claim result.cost == exact_cost(self, returned)
  claim if @spend is none { result.basket is none }

  offer = @spend else return Priced { cost: @subtotal(returned) }
  if not is_searchable(returned) { return Priced { cost: @bound(offer, returned) } }
  found = @cheapest(offer, returned)
  Priced { cost: found.price(offer), basket: found.basket }
}

// The price once she has too many baskets to search. It may be less than any of them costs.
fn Bill.bound(self, offer: Spend, returned: Tally) -> Int {
  claim result == exact_bound(self, offer, returned)

  (subtotal, needed) = (@subtotal(returned), @needed_past_the_limit(offer, returned))
  if subtotal >= needed { return offer.price(subtotal) }

  // The offer is undone, unless it's cheaper for her to go on paying for it. That would take enough
  // to reach the threshold, and at least one of the units that have gone.
  var least = subtotal
  for line, count in returned.counts {
    invariant least == least_with_top_up(self, offer, returned, line)

    if count.gone == 0 { continue }
    least = min(least, offer.price(max(needed, @subtotal(returned.with_one_back(line)))))
  }

  least
}

// What her goods have to come to, to earn the offer. Past the limit, faulty goods count toward the
// threshold at their list price, even if they were in a set.
fn Bill.needed_past_the_limit(self, offer: Spend, returned: Tally) -> Int {
  offer.threshold - @faulty_value(returned)
}

// The price before any offer on the total.
pub fn Bill.subtotal(self, returned: Tally) -> Int {
  claim result == exact_subtotal(self, returned)

  list_price(@singles, returned) + @bundles.sum(bundle => bundle.cost(returned))
}

fn list_price(parts: [Part], returned: Tally) -> Int {
  claim result == kept_value(parts, returned)

  parts.sum(part => part.price * part.kept(returned))
}

fn Bill.faulty_value(self, returned: Tally) -> Int {
  claim result == exact_faulty_value(self, returned)

  var total = @singles.sum(part => part.price * returned.of(part.line).faulty)
  for bundle in @bundles {
    total += bundle.parts.sum(part => part.price * returned.of(part.line).faulty)
  }

  total
}

// The same in exact arithmetic, for proofs.

pub spec fn exact_cost(bill: Bill, returned: Tally) -> Int {
  offer = bill.spend else return exact_subtotal(bill, returned)
  if not is_within_limit(returned) { return exact_bound(bill, offer, returned) }
  till_total(bill, offer, cheapest_basket(bill, offer, returned, returned.counts.size))
}

spec fn exact_bound(bill: Bill, offer: Spend, returned: Tally) -> Int {
  if earns(bill, offer, returned) { return offer_price(offer, exact_subtotal(bill, returned)) }
  least_with_top_up(bill, offer, returned, returned.counts.size)
}

pub spec fn earns(bill: Bill, offer: Spend, returned: Tally) -> Bool {
  exact_subtotal(bill, returned) + exact_faulty_value(bill, returned) >= offer.threshold
}

spec fn least_with_top_up(bill: Bill, offer: Spend, returned: Tally, lines: Int) -> Int {
  if not (1 <= lines <= returned.counts.size) { return exact_subtotal(bill, returned) }
  line = lines - 1
  least = least_with_top_up(bill, offer, returned, line)
  if returned.counts[line].gone == 0 {
    least
  } else {
    min(least, offer_price(offer, top_up(bill, offer, returned, line)))
  }
}

// What she'd have to pay for, before the offer, to earn it again with a unit of this line.
spec fn top_up(bill: Bill, offer: Spend, returned: Tally, line: Int) -> Int {
  needed = offer.threshold - exact_faulty_value(bill, returned)
  max(needed, exact_subtotal(bill, restored(returned, line)))
}

pub spec fn exact_subtotal(bill: Bill, returned: Tally) -> Int {
  kept_value(bill.singles, returned) + bill.bundles.sum(bundle => bundle_cost(bundle, returned))
}

pub spec fn exact_faulty_value(bill: Bill, returned: Tally) -> Int {
  fault_value(bill.singles, returned)
    + bill.bundles.sum(bundle => fault_value(bundle.parts, returned))
}

pub spec fn times_billed(bill: Bill, line: Int) -> Int {
  times_in(bill.singles, line) + bill.bundles.sum(bundle => times_in(bundle.parts, line))
}

// Its bundles are as they were bought, and no line of one is billed twice.
pub spec fn is_well_made(bill: Bill) -> Bool {
  every bundle in bill.bundles {
    is_as_bought(bundle) and every part in bundle.parts { times_billed(bill, part.line) == 1 }
  }
}
