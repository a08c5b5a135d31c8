// The day that a return's windows are judged on.
part of returns

// The order's age in days, for this return's windows. Asking for an exception stops the clock for
// the whole return, whatever becomes of the request or its item.
fn Return.age(self, order: Order, now: Moment) -> Int {
  claim result == @age_at(order, now)

  var first: Moment? = none
  for at, item in @items {
    invariant first == first_request(@items[..at])

    for number, exception in item.exceptions {
      invariant first == earliest(first_request(@items[..at]), item.exceptions[..number])

      if first is not some(sooner) or exception.at < sooner { first = exception.at }
    }
  }

  order.age(first else now)
}

// Findings are judged as her own answers were, however long the parcel took. Confirming is the last
// event of a return that's in transit.
fn Return.age_when_confirmed(self, order: Order) -> Int { @age(order, @since()) }

pub spec fn Return.age_at(self, order: Order, now: Moment) -> Int {
  order.age_at(first_request(@items) else now)
}

// When an exception was first asked for, even on an item that has been dropped since.
spec fn first_request(items: [Item]) -> Moment? {
  claim (result is none) == every item in items { item.exceptions.is_empty() }
  claim if result is some(first) {
    every item in items {
      every exception in item.exceptions { first <= exception.at }
    }
  }

  item = items.last() else return none
  earliest(first_request(items[..items.size - 1]), item.exceptions)
}

spec fn earliest(start: Moment?, exceptions: [Exception]) -> Moment? {
  claim (result is none) == (start is none and exceptions.is_empty())
  claim if result is some(first) {
    first <= (start else first) and every exception in exceptions { first <= exception.at }
  }

  last = exceptions.last() else return start
  min(earliest(start, exceptions[..exceptions.size - 1]) else last.at, last.at)
}

// Once an exception has been asked for, what she's offered doesn't depend on the day.
pub proof fn no_window_closes_on_a_request(
  returning: Return,
  order: Order,
  sooner: Moment,
  later: Moment,
) {
  require any item in returning.items { not item.exceptions.is_empty() }

  claim returning.steps(order, sooner) == returning.steps(order, later)
}
