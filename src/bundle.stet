// Prices what a customer keeps of goods that were sold together, in sets.
//
// A faulty unit still fills its place in a set, at no charge, so the rest of that set keeps its
// rate. A unit that's merely unwanted leaves a gap, and the set is undone, unless it's cheaper for
// her to go on paying for the gap. That keeps a return from ever raising the price.
part proofs/bundle

import ./money { Cents, Price }
import ./tally {
  Goods, Quantity, Tally, Units, adds_only_faults, covers, finds_faults, kept_alone, restored,
}

// A line of an order, of which each set takes `per_set`.
pub data Part { line: Size, price: Price, quantity: Quantity, per_set: Quantity = 1 }

// The order earned `sets` sets, each of which is worth `set_value` and was sold for `set_price`.
pub data Bundle { title: Text, parts: List<Part>, sets: Units, set_price: Cents, set_value: Cents }
  where set_price <= set_value and set_value >= 1

pub fn Part.kept(self, returned: Tally) -> Units { @quantity - returned.of(@line).gone }

// The units that a basket has, counting its faulty ones.
pub fn Part.in_basket(self, basket: Tally) -> Units { @quantity - basket.of(@line).unwanted() }

pub fn Bundle.cost(self, returned: Tally) -> Int {
  claim result == bundle_cost(self, returned)

  @cost_with_sets(@standing_sets(@sets, returned), returned)
}

// What has come back from an order at one moment, and the basket that she's then charged for. That
// may give up sets to reach a threshold. Where there's no basket, she gives up none.
pub data Snapshot { returned: Tally, basket: Tally? = none }

// The price with only the sets that she's then charged for.
pub fn Bundle.cost_at(self, snapshot: Snapshot) -> Int {
  claim result == bundle_cost_at(self, snapshot)

  @cost_with_sets(@sets_at(snapshot), snapshot.returned)
}

fn Bundle.sets_at(self, snapshot: Snapshot) -> Units {
  most = if snapshot.basket is some(basket) { @sets_in(basket) } else { @sets }
  @standing_sets(most, snapshot.returned)
}

// The fewest sets that give her the lowest price, of up to `most`.
fn Bundle.standing_sets(self, most: Units, returned: Tally) -> Units {
  claim exact_cost_with_sets(self, result, returned) == least_cost(self, most, returned)

  var best: Units = 0, least = @cost_with_sets(0, returned)
  for sets in 0..most {
    // The cheapest way to price her goods with up to this many sets.
    invariant least == least_cost(self, sets, returned)

    cost = @cost_with_sets(sets + 1, returned)
    if cost < least {
      best = sets + 1
      least = cost
    }
  }

  best
}

// Whether something that she keeps loses its discount by a return. It has to fall out of a set or
// be left with a gap, and the goods that come back mustn't account for the loss by themselves, as a
// whole set does.
pub fn Bundle.is_undone(self, was: Snapshot, now: Snapshot) -> Bool {
  (before, after) = (was.returned, now.returned)
  (sets_before, sets_after) = (@sets_at(was), @sets_at(now))
  fits_worse = @parts.any(part => {
    (had, has) = (part.fit(sets_before, before), part.fit(sets_after, after))
    part.price > 0 and (has.spares > had.spares or has.gaps > had.gaps)
  })

  if not fits_worse { return false }

  // Had she sent back what she keeps instead, she'd pay for the returned goods by themselves.
  kept = @parts.filter_map(part => {
    Goods { line: part.line, quantity: try Quantity.of(part.kept(after)), is_faulty: false }
  })

  @cost_with_sets(sets_after, after) + @cost(before.plus(kept))
    > @cost_with_sets(sets_before, before)
}

// A part's kept units that have no place in a set, and its places that nothing fills.
data Fit { spares: Int, gaps: Int }

fn Part.fit(self, sets: Units, returned: Tally) -> Fit {
  over = @kept(returned) - sets * @per_set
  Fit { spares: max(over, 0), gaps: max(-over - returned.of(@line).faulty, 0) }
}

// What a till would charge for these goods, which sells as many sets as they fill, and no gaps.
pub fn Bundle.at_till(self, basket: Tally) -> Int {
  claim result == bundle_at_till(self, basket)

  @cost_with_sets(@sets_in(basket), basket)
}

// The same, if the faulty units were sound and paid for.
pub fn Bundle.price_if_sound(self, basket: Tally) -> Int {
  claim result == sound_bundle_price(self, basket)

  @parts.sum(part => part.price * part.in_basket(basket))
    - @sets_in(basket) * (@set_value - @set_price)
}

fn Bundle.sets_in(self, basket: Tally) -> Units {
  claim result == filled_sets(@parts, @sets, basket)

  var sets = @sets
  for part in @parts { sets = min(sets, part.in_basket(basket) / part.per_set) }

  sets
}

// What she'd pay if exactly `sets` sets stood. A fraction of a cent goes to her.
fn Bundle.cost_with_sets(self, sets: Units, returned: Tally) -> Int {
  claim result == exact_cost_with_sets(self, sets, returned)

  var outside = 0, inside = 0
  for at, part in @parts {
    invariant outside == value_outside(@parts[..at], sets, returned)
    invariant inside == value_inside(@parts[..at], sets, returned)

    (places, kept) = (sets * part.per_set, part.kept(returned))
    outside += part.price * max(kept - places, 0)
    inside += part.price * max(min(kept, places), places - returned.of(part.line).faulty)
  }

  outside + (inside.mul_div(@set_price, @set_value, :floor) else panic("a share fits"))
}

// The same in exact arithmetic, for proofs.

pub spec fn bundle_cost(bundle: Bundle, returned: Tally) -> Int {
  least_cost(bundle, bundle.sets, returned)
}

pub spec fn bundle_cost_at(bundle: Bundle, snapshot: Snapshot) -> Int {
  basket = snapshot.basket else return bundle_cost(bundle, snapshot.returned)
  least_cost(bundle, filled_sets(bundle.parts, bundle.sets, basket), snapshot.returned)
}

pub spec fn bundle_at_till(bundle: Bundle, basket: Tally) -> Int {
  exact_cost_with_sets(bundle, filled_sets(bundle.parts, bundle.sets, basket), basket)
}

pub spec fn sound_bundle_price(bundle: Bundle, basket: Tally) -> Int {
  sound_value(bundle.parts, basket)
    - filled_sets(bundle.parts, bundle.sets, basket) * (bundle.set_value - bundle.set_price)
}

pub spec fn filled_sets(parts: [Part], most_sets: Units, basket: Tally) -> Int {
  claim 0 <= result <= most_sets

  part = parts.last() else return most_sets
  units = max(part.quantity - basket.of(part.line).unwanted(), 0)
  min(filled_sets(parts[..parts.size - 1], most_sets, basket), units / part.per_set)
}

// The number of sets that she's charged for.
pub spec fn standing(bundle: Bundle, returned: Tally) -> Int {
  claim 0 <= result <= bundle.sets
  claim exact_cost_with_sets(bundle, result, returned) == bundle_cost(bundle, returned)

  cheapest_sets(bundle, bundle.sets, returned)
}

spec fn cheapest_sets(bundle: Bundle, most: Int, returned: Tally) -> Int {
  claim 0 <= result <= max(most, 0)
  claim exact_cost_with_sets(bundle, result, returned) == least_cost(bundle, most, returned)

  if most <= 0 { return 0 }
  is_cheaper = exact_cost_with_sets(bundle, most, returned) < least_cost(bundle, most - 1, returned)
  if is_cheaper { most } else { cheapest_sets(bundle, most - 1, returned) }
}

pub spec fn least_cost(bundle: Bundle, most_sets: Int, returned: Tally) -> Int {
  if most_sets <= 0 { return exact_cost_with_sets(bundle, 0, returned) }
  min(
    least_cost(bundle, most_sets - 1, returned),
    exact_cost_with_sets(bundle, most_sets, returned),
  )
}

pub spec fn exact_cost_with_sets(bundle: Bundle, sets: Int, returned: Tally) -> Int {
  value_outside(bundle.parts, sets, returned)
    + share(value_inside(bundle.parts, sets, returned), bundle.set_price, bundle.set_value)
}

pub spec fn share(amount: Int, numerator: Int, denominator: Int) -> Int {
  if denominator >= 1 { amount * numerator / denominator } else { 0 }
}

pub spec fn value_outside(parts: [Part], sets: Int, returned: Tally) -> Int {
  parts.sum(part => part.price * units_outside(part, sets, returned))
}

pub spec fn value_inside(parts: [Part], sets: Int, returned: Tally) -> Int {
  parts.sum(part => part.price * units_inside(part, sets, returned))
}

pub spec fn units_outside(part: Part, sets: Int, returned: Tally) -> Int {
  max(units_kept(part, returned) - sets * part.per_set, 0)
}

// She pays for the places that she fills, and for the gaps that no faulty unit fills.
pub spec fn units_inside(part: Part, sets: Int, returned: Tally) -> Int {
  places = sets * part.per_set
  max(min(units_kept(part, returned), places), places - returned.of(part.line).faulty)
}

pub spec fn units_kept(part: Part, returned: Tally) -> Int {
  max(part.quantity - returned.of(part.line).gone, 0)
}

pub spec fn kept_value(parts: [Part], returned: Tally) -> Int {
  parts.sum(part => part.price * units_kept(part, returned))
}

pub spec fn sound_value(parts: [Part], basket: Tally) -> Int {
  parts.sum(part => part.price * max(part.quantity - basket.of(part.line).unwanted(), 0))
}

pub spec fn fault_value(parts: [Part], returned: Tally) -> Int {
  parts.sum(part => part.price * returned.of(part.line).faulty)
}

pub spec fn times_in(parts: [Part], line: Int) -> Int { parts.count(part => part.line == line) }

// It has as many sets as were bought, and a set is worth what its units are.
pub spec fn is_as_bought(bundle: Bundle) -> Bool {
  bundle.set_value == bundle.parts.sum(part => part.price * part.per_set)
    and every part in bundle.parts { bundle.sets * part.per_set <= part.quantity }
    and any part in bundle.parts { (bundle.sets + 1) * part.per_set > part.quantity }
}
