// What it means for a bill to be the one for an order's lines and offers.
part of offer

// Each line is in the bill exactly once, at its own price and quantity.
pub spec fn has_the_lines(bill: Bill, lines: [Line]) -> Bool {
  are_lines(bill.singles, lines)
    and every bundle in bill.bundles { are_lines(bundle.parts, lines) }
    and every line in 0..lines.size { times_billed(bill, line) == 1 }
}

pub spec fn are_lines(parts: [Part], lines: [Line]) -> Bool {
  every part in parts {
    part.line < lines.size
      and part.price == lines[part.line].price_cents
      and part.quantity == lines[part.line].quantity
  }
}

// No more of a line has come back than was bought.
pub spec fn was_bought(returned: Tally, lines: [Line]) -> Bool {
  every at, line in lines { returned.of(at).gone <= line.quantity }
}

// The bill has a bundle for each bundle or multibuy, in order, and any offer on the total.
pub spec fn has_the_offers(bill: Bill, lines: [Line], offers: [Offer]) -> Bool {
  on_sets = offers.filter(offer => offer.deal is not :spend(_))
  bill.bundles.size == on_sets.size
    and every at, offer in on_sets { is_bundle_for(bill.bundles[at], lines, offer) }
    and (bill.spend is none) == (on_sets.size == offers.size)
    and every offer in offers {
      if offer.deal is :spend(deal) {
        bill.spend is some(spend)
          and spend.title == offer.title
          and spend.threshold == deal.threshold_cents
          and spend.saving == deal.saving
      }
    }
}

spec fn is_bundle_for(bundle: Bundle, lines: [Line], offer: Offer) -> Bool {
  bundle.title == offer.title and is_as_bought(bundle) and match offer.deal {
    :bundle(deal) =>
      bundle.set_price == deal.price_cents and are_members(bundle.parts, lines, deal.members)
    :multibuy(deal) => bundle.parts.size == 1
      and is_member(bundle.parts[0], lines, deal.sku, deal.buy)
      and bundle.set_price == bundle.parts[0].price * deal.pay_for
    :spend(_) => false
  }
}

spec fn are_members(parts: [Part], lines: [Line], members: [Member]) -> Bool {
  parts.size == members.size
    and every at, member in members { is_member(parts[at], lines, member.sku, member.quantity) }
}

spec fn is_member(part: Part, lines: [Line], sku: Str, per_set: Int) -> Bool {
  part.line < lines.size and lines[part.line].sku == sku and part.per_set == per_set
}

// `taken` are the lines that were in `before`, and aren't in `left`.
spec fn are_moved(taken: [Part], before: [Part], left: [Part], lines: [Line]) -> Bool {
  (not are_lines(before, lines) or (are_lines(taken, lines) and are_lines(left, lines)))
    and every line in 0..lines.size {
      times_in(taken, line) + times_in(left, line) == times_in(before, line)
    }
}
