// The lists that staff work from: exceptions to decide, parcels to expect, and remedies to give.
part of returns

pub type Queue = exceptions | in_transit | received

pub fn Return.queue(self) -> Queue? {
  match @status {
    :open => {
      is_waiting = @items.any(item => item.exceptions.any(each => @is_pending(item, each)))
      if is_waiting { :exceptions } else { none }
    }
    :confirmed => :in_transit
    :received => :received
    :canceled => none
  }
}
