// An offer on the whole order, which is earned by spending at least a threshold.
import ./bundle { share }
import ./money { Cents, Price }

pub type Percent = Int where 1 <= it <= 100
pub type Saving = cents_off(Price) | percent_off(Percent)

pub data Spend { title: Text, threshold: Price, saving: Saving }
  where suits_threshold(saving, threshold)

pub fn suits_threshold(saving: Saving, threshold: Price) -> Bool {
  saving is not :cents_off(cents) or 1 <= cents <= threshold
}

// What goods worth `subtotal` cost while the offer stands. They can be worth less than the
// threshold if faulty goods make up the rest, and then they get their share of a fixed saving.
pub fn Spend.price(self, subtotal: Cents) -> Int {
  claim result == offer_price(self, subtotal)

  match @saving {
    :cents_off(cents) => {
      covered = min(subtotal, @threshold)
      subtotal - covered + covered * (@threshold - cents) / @threshold
    }
    :percent_off(percent) => subtotal - (subtotal * percent + 50) / 100
  }
}

pub spec fn offer_price(offer: Spend, subtotal: Int) -> Int {
  match offer.saving {
    :cents_off(cents) => {
      max(subtotal - offer.threshold, 0)
        + share(min(subtotal, offer.threshold), offer.threshold - cents, offer.threshold)
    }
    :percent_off(percent) => (subtotal * (100 - percent) + 49) / 100
  }
}

// Fewer goods never cost more or save more, and the offer never adds to a price.
pub proof fn offer_price_grows(offer: Spend, low: Int, high: Int) {
  require 0 <= low <= high

  claim 0 <= offer_price(offer, low) <= offer_price(offer, high) <= high
  claim offer_price(offer, high) - offer_price(offer, low) <= high - low
}

// Fewer goods save no smaller a part of their price, to within a cent.
pub proof fn fewer_goods_keep_the_rate(offer: Spend, low: Int, high: Int) {
  require 0 <= low <= high

  claim (offer_price(offer, low) - 1) * high <= offer_price(offer, high) * low

  spec (less, more) = (offer_price(offer, low), offer_price(offer, high))
  match offer.saving {
    :cents_off(cents) => if low >= offer.threshold {
      prove less == low - cents and more == high - cents
    } else {
      spec (part, whole) = (offer.threshold - cents, offer.threshold)
      prove less * whole <= low * part
      prove high * part <= (more + 1) * whole
      rates_compare(less, low, more + 1, high, part, whole)
    }
    :percent_off(percent) => {
      rates_compare(2 * less - 1, low, 2 * more + 1, high, 2 * (100 - percent), 100)
    }
  }
}

// If a / b is at most a rate, and c / d is at least that, then a / b is at most c / d.
proof fn rates_compare(a: Int, b: Int, c: Int, d: Int, part: Int, whole: Int) {
  require b >= 0, d >= 0, whole >= 1, a * whole <= b * part, d * part <= c * whole

  claim a * d <= c * b
}

expect Spend { title: "", threshold: 10_000, saving: :cents_off(2000) }.price(15_000) == 13_000
expect Spend { title: "", threshold: 10_000, saving: :cents_off(2000) }.price(5000) == 4000

// Half a cent goes to her.
expect Spend { title: "", threshold: 0, saving: :percent_off(10) }.price(1005) == 904
expect Spend { title: "", threshold: 0, saving: :percent_off(10) }.price(1004) == 904
