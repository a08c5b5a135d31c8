// Counts what has come back from an order. Prices depend on these counts and on nothing else, so
// they can't depend on how the goods were split into returns.
part proofs/tally

pub const max_quantity = 999

pub type Quantity = Int where 1 <= it <= max_quantity
pub type Units = Int where 0 <= it <= max_quantity

// The units of one line that have come back, and how many of those were faulty.
pub data Count { gone: Units = 0, faulty: Units = 0 } where faulty <= gone

// `line` is a position among the order's lines.
pub data Goods { line: Size, quantity: Quantity, is_faulty: Bool }

// Nothing has come back from a line that's past the end of `counts`.
pub data Tally { counts: List<Count> = [] }

pub fn Tally.of(self, line: Size) -> Count {
  claim result == (@counts.get(line) else Count { gone: 0, faulty: 0 })

  if line < @counts.size { @counts[line] } else { Count {} }
}

pub spec fn units_in(parcel: [Goods], line: Int) -> Int {
  parcel.sum(goods => if goods.line == line { goods.quantity } else { 0 })
}

pub spec fn faulty_units_in(parcel: [Goods], line: Int) -> Int {
  parcel.sum(goods => if goods.line == line and goods.is_faulty { goods.quantity } else { 0 })
}

// Whether `later` is `earlier` and these goods.
pub spec fn has_added(later: Tally, earlier: Tally, parcel: [Goods]) -> Bool {
  every line: Size {
    later.of(line).gone == earlier.of(line).gone + units_in(parcel, line)
      and later.of(line).faulty == earlier.of(line).faulty + faulty_units_in(parcel, line)
  }
}

pub spec fn has_one_more(later: Tally, earlier: Tally, line: Size, is_faulty: Bool) -> Bool {
  has_added(later, earlier, [Goods { line, quantity: 1, is_faulty }])
}

// Whether at least as much has come back in `later`, and at least as much of it was faulty.
pub spec fn covers(later: Tally, earlier: Tally) -> Bool {
  every line: Size {
    later.of(line).gone >= earlier.of(line).gone
      and later.of(line).faulty >= earlier.of(line).faulty
  }
}

pub spec fn agree_but_for(one: Tally, other: Tally, line: Int) -> Bool {
  every at: Size { at == line or one.of(at) == other.of(at) }
}

pub spec fn is_faultless(tally: Tally) -> Bool {
  every line: Size { tally.of(line).faulty == 0 }
}

// The limit on the search for her cheapest basket, as README.md gives it.
pub spec fn is_within_limit(returned: Tally) -> Bool {
  baskets_of(returned, returned.counts.size) <= 32_768
}

// A basket may leave out from none to all of what has come back from each of the first `lines`
// lines.
pub spec fn baskets_of(returned: Tally, lines: Int) -> Int {
  claim result >= 1

  if lines <= 0 { return 1 }
  baskets_of(returned, lines - 1) * ((returned.counts.get(lines - 1)?.gone else 0) + 1)
}

pub fn Count.unwanted(self) -> Units { @gone - @faulty }

// Whether all that `later` adds to `earlier` is faults.
pub spec fn adds_only_faults(later: Tally, earlier: Tally) -> Bool {
  covers(later, earlier)
    and every line: Size { later.of(line).unwanted() <= earlier.of(line).unwanted() }
}

// The same, where all of those faults are in goods that she kept in `earlier`.
pub spec fn finds_faults(later: Tally, earlier: Tally) -> Bool {
  covers(later, earlier)
    and every line: Size { later.of(line).unwanted() == earlier.of(line).unwanted() }
}

pub fn Tally.plus(self, parcel: [Goods]) -> Tally {
  claim every line: Size {
    result.of(line).gone == @of(line).gone + units_in(parcel, line)
      and result.of(line).faulty == @of(line).faulty + faulty_units_in(parcel, line)
  }

  claim covers(result, self)

  var total = copy self
  for goods in parcel {
    count = total.of(goods.line)
    total.counts.grow_to(goods.line + 1, Count {})
    total.counts[goods.line] = Count {
      gone: count.gone + goods.quantity,
      faulty: count.faulty + if goods.is_faulty { goods.quantity } else { 0 },
    }
  }

  total
}

// The tally as if she'd kept the unwanted units.
pub fn Tally.faults(self) -> Tally {
  claim result == faults_of(self)

  Tally { counts: @counts.map(count => Count { gone: count.faulty, faulty: count.faulty }) }
}

pub spec fn faults_of(tally: Tally) -> Tally {
  claim every line: Size {
    result.of(line).gone == tally.of(line).faulty
      and result.of(line).faulty == tally.of(line).faulty
  }

  Tally { counts: tally.counts.map(count => Count { gone: count.faulty, faulty: count.faulty }) }
}

// The basket of just the goods that she keeps.
pub fn Tally.alone(self) -> Tally {
  claim result == kept_alone(self)

  Tally { counts: @counts.map(count => Count { gone: count.gone }) }
}

pub spec fn kept_alone(tally: Tally) -> Tally {
  claim every line: Size {
    result.of(line).gone == tally.of(line).gone and result.of(line).faulty == 0
  }

  Tally { counts: tally.counts.map(count => Count { gone: count.gone }) }
}

// The tally as if she'd kept one more unit of a line, and an unwanted one if there is one.
pub fn Tally.with_one_back(self, line: Size) -> Tally {
  require @of(line).gone >= 1

  claim result == restored(self, line)

  var fewer = copy self
  gone = @of(line).gone - 1
  fewer.counts[line] = Count { gone, faulty: min(@of(line).faulty, gone) }
  fewer
}

pub spec fn restored(tally: Tally, line: Int) -> Tally {
  if not (0 <= line < tally.counts.size) { return tally }
  gone = max(tally.counts[line].gone - 1, 0)
  count = Count { gone, faulty: min(tally.counts[line].faulty, gone) }
  Tally { counts: tally.counts.with_item_at(line, count) }
}

// The tally as if just `units` of a line's returned units were unwanted. As many of the others as
// were faulty stay so, and she keeps the rest.
pub fn Tally.leaving_out(self, line: Size, units: Units) -> Tally {
  require line < @counts.size, units <= @of(line).gone

  claim result == left_out(self, line, units)

  var basket = copy self
  faulty = min(@of(line).faulty, @of(line).gone - units)
  basket.counts[line] = Count { gone: units + faulty, faulty }
  basket
}

pub spec fn left_out(tally: Tally, line: Size, units: Units) -> Tally {
  if line >= tally.counts.size or units > tally.counts[line].gone { return tally }
  faulty = min(tally.counts[line].faulty, tally.counts[line].gone - units)
  Tally { counts: tally.counts.with_item_at(line, Count { gone: units + faulty, faulty }) }
}
