// The offers that a shop can load, and how they apply to an order's lines.
part arrangement

import error
import json { Json }
import ./bundle { Bundle, Part, is_as_bought, times_in }
import ./money { Cents, Price }
import ./names { Id, Title }
import ./pricing { Bill, exact_subtotal, is_well_made, times_billed }
import ./spend { Saving, Spend, suits_threshold }
import ./tally { Quantity, Tally }

pub data Offer { title: Title, deal: Deal }
pub Offer is Json

pub type Deal = bundle(BundleDeal) | multibuy(Multibuy) | spend(SpendDeal)
pub Deal is Json { tag = :member("type") }

pub data Member { sku: Id, quantity: Quantity = 1 }
pub type Members = List<Member> where 1 <= it.size <= 20

// These products together, for one price. It also serves for a free gift.
pub data BundleDeal { members: Members, price_cents: Price }

// Such as three for the price of two.
pub data Multibuy { sku: Id, buy: Quantity, pay_for: Quantity }
  where pay_for < buy, "must pay for fewer than it buys"

pub data SpendDeal { threshold_cents: Price, saving: Saving }
  where suits_threshold(saving, threshold_cents), "must save from a cent to its threshold"

pub data Line { sku: Id, name: Title, price_cents: Price, quantity: Quantity, policy: Id }
pub Line is Json

// Arranges an order's lines by the offers that it was sold under. Fails with 422 unless the order
// earns each of them, and they can be combined.
pub fn make_bill(lines: [Line], offers: [Offer]) -> Bill {
  claim if succeeds {
    has_the_lines(result, lines) and has_the_offers(result, lines, offers)
  }

  claim if succeeds { is_well_made(result) }
  claim if succeeds and result.spend is some(offer) {
    exact_subtotal(result, Tally {}) >= offer.threshold
  }

  singles = List.filled_by(lines.size, line => {
    Part { line, price: lines[line].price_cents, quantity: lines[line].quantity }
  })

  var bill = Bill { singles, bundles: [], spend: none }
  for offer in offers {
    match offer.deal {
      :bundle(deal) => {
        parts = take_parts(edit bill.singles, lines, deal.members)
        bill.bundles.push(make_bundle(offer.title, parts, deal.price_cents))
      }
      :multibuy(deal) => {
        part = take_part(edit bill.singles, lines, Member { sku: deal.sku, quantity: deal.buy })
        bill.bundles.push(make_bundle(offer.title, [part], part.price * deal.pay_for))
      }
      :spend(deal) => {
        if bill.spend is not none { fail clash("only one offer can apply to the total") }
        bill.spend = Spend {
          title: offer.title,
          threshold: deal.threshold_cents,
          saving: deal.saving,
        }
      }
    }
  }

  if bill.spend is some(offer) and bill.subtotal(Tally {}) < offer.threshold {
    fail not_earned("the order is below an offer's threshold")
  }

  bill
}

fn take_parts(edit singles: List<Part>, lines: [Line], members: [Member]) -> List<Part> {
  claim if succeeds {
    are_members(result, lines, members) and are_moved(result, old singles, singles, lines)
  }

  var parts = List<Part>()
  for member in members { parts.push(take_part(edit singles, lines, member)) }

  parts
}

// Moves a line out of `singles`, so that no other bundle can have it.
fn take_part(edit singles: List<Part>, lines: [Line], member: Member) -> Part {
  claim if succeeds {
    is_member(result, lines, member.sku, member.quantity)
      and are_moved([result], old singles, singles, lines)
  }

  line = lines.find_where(each => each.sku == member.sku)
    else fail not_earned("the order lacks a product that an offer needs")
  at = singles.find_where(part => part.line == line)
    else fail clash("a product can be in only one bundle or multibuy")
  Part { ..singles.remove(at), per_set: member.quantity }
}

fn make_bundle(title: Str, take parts: List<Part>, set_price: Cents) -> Bundle {
  claim if succeeds {
    is_as_bought(result)
      and result.title == title
      and result.parts == old parts
      and result.set_price == set_price
  }

  sets = parts.map(part => part.quantity / part.per_set).min() else panic("a bundle has a part")
  set_value = parts.sum(part => part.price * part.per_set)
  if sets == 0 {
    fail not_earned("the order has too few of a product that an offer needs")
  }

  if set_price >= set_value {
    fail not_earned("an offer saves nothing at the order's prices")
  }

  Bundle { title, parts, sets, set_price, set_value }
}

fn not_earned(take reason: error.Sentence) -> error.Error {
  error.new(422, reason, code: "offer_not_earned")
}

fn clash(take reason: error.Sentence) -> error.Error {
  error.new(422, reason, code: "offers_clash")
}
