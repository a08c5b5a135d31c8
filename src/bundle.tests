import ./builders { faulty, unwanted }

const jacket = 0
const trousers = 1
const pair = 0

fn Bundle.cost_after(self, parcel: [Goods]) -> Int { @cost(Tally {}.plus(parcel)) }

// A 60.00 jacket and 40.00 trousers.
fn suit(set_price: Cents) -> Bundle {
  Bundle {
    title: "Suit",
    parts: [
      Part { line: jacket, price: 6000, quantity: 1 },
      Part { line: trousers, price: 4000, quantity: 1 },
    ],
    sets: 1,
    set_price,
    set_value: 10_000,
  }
}

// Seven pairs at 10.00, three for the price of two.
fn socks() -> Bundle {
  Bundle {
    title: "3 for 2",
    parts: [Part { line: pair, price: 1000, quantity: 7, per_set: 3 }],
    sets: 2,
    set_price: 2000,
    set_value: 3000,
  }
}

test "an unwanted item undoes its set" {
  expect suit(8000).cost_after([]) == 8000
  expect suit(8000).cost_after([unwanted(trousers)]) == 6000
  expect suit(8000).cost_after([unwanted(trousers), unwanted(jacket)]) == 0
}

test "a faulty item leaves the rest of its set at the set's rate" {
  expect suit(8000).cost_after([faulty(trousers)]) == 4800
  expect suit(8000).cost_after([faulty(trousers), unwanted(jacket)]) == 0
}

test "part of a set never costs more than the whole set did" {
  expect suit(5000).cost_after([unwanted(trousers)]) == 5000
}

test "sets are undone one at a time, once the spare units have gone" {
  costs = List.filled_by(7, n => socks().cost_after([unwanted(pair, n + 1)]))
  expect costs == [4000, 4000, 3000, 2000, 2000, 1000, 0]
}

test "a fraction of a cent goes to the customer" {
  expect socks().cost_after([faulty(pair, 2)]) == 3333
}

fn Bundle.undoes(self, earlier: [Goods], parcel: [Goods]) -> Bool {
  was = Snapshot { returned: Tally {}.plus(earlier) }
  @is_undone(was, Snapshot { returned: was.returned.plus(parcel) })
}

test "a set is undone only if a unit that she keeps has lost its place" {
  undone = List.filled_by(7, n => socks().undoes([], [unwanted(pair, n + 1)]))
  expect undone == [false, true, false, false, true, false, false]
}

test "a faulty spare takes the place of an unwanted unit" {
  spare = Part { line: pair, price: 1000, quantity: 4, per_set: 3 }
  deal = Bundle { ..socks(), parts: [spare], sets: 1 }
  expect not deal.undoes([faulty(pair)], [unwanted(pair)])
}

test "a gap undoes a set only if she pays more for it than she did" {
  expect suit(5000).undoes([], [unwanted(trousers)])
  expect not suit(0).undoes([], [unwanted(trousers)])

  // She sends back the suit, and her spare jacket gains from the gap.
  var with_spare = suit(5000)
  with_spare.parts[0].quantity = 2
  expect not with_spare.undoes([], [unwanted(jacket), unwanted(trousers)])

  // Four for one. Three pairs cost less than two from a set and a spare one did.
  five = Part { line: pair, price: 1000, quantity: 5, per_set: 4 }
  deal = Bundle { title: "4 for 1", parts: [five], sets: 1, set_price: 1000, set_value: 4000 }
  expect not deal.undoes([], [unwanted(pair, 2)])
  expect deal.undoes([unwanted(pair)], [unwanted(pair)])
}
