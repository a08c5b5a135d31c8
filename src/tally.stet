// Counts what has come back from an order. Prices depend on these counts and on nothing else, so
// they can't depend on how the goods were split into returns.

pub const max_quantity = 999

pub type Quantity = Int where 1 <= it <= max_quantity
pub type Units = Int where 0 <= it <= max_quantity

// The units of one product that have come back, and how many of those were faulty.
pub data Count { gone: Units = 0, faulty: Units = 0 }

pub data Goods { sku: Text, quantity: Quantity, is_faulty: Bool }

pub data Tally { counts: Map<Text, Count> = Map() }

pub fn Tally.of(self, sku: Str) -> Count {
  match @counts.get(sku) {
    some(count) => count
    none => Count {}
  }
}

pub spec fn units_in(parcel: [Goods], sku: Str) -> Int {
  parcel.sum(goods => if goods.sku == sku { goods.quantity } else { 0 })
}

pub spec fn faulty_units_in(parcel: [Goods], sku: Str) -> Int {
  parcel.sum(goods => if goods.sku == sku and goods.is_faulty { goods.quantity } else { 0 })
}

// Whether at least as much has come back in `later`, and at least as much of it was faulty.
pub spec fn covers(later: Tally, earlier: Tally) -> Bool {
  every sku: Text {
    later.of(sku).gone >= earlier.of(sku).gone and later.of(sku).faulty >= earlier.of(sku).faulty
  }
}

pub fn Tally.plus(self, parcel: [Goods]) -> Tally {
  claim every sku: Text {
    result.of(sku).gone == @of(sku).gone + units_in(parcel, sku)
      and result.of(sku).faulty == @of(sku).faulty + faulty_units_in(parcel, sku)
  }

  claim covers(result, self)

  var total = copy self
  for at, goods in parcel {
    invariant every sku: Text {
      total.of(sku).gone == @of(sku).gone + units_in(parcel[..at], sku)
        and total.of(sku).faulty == @of(sku).faulty + faulty_units_in(parcel[..at], sku)
    }

    invariant covers(total, self)

    count = total.of(goods.sku)
    total.counts[goods.sku] = Count {
      gone: count.gone + goods.quantity,
      faulty: count.faulty + if goods.is_faulty { goods.quantity } else { 0 },
    }
  }

  total
}
