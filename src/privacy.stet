// Proves that what a customer reads, or is refused, doesn't depend on anyone else's rows. Nothing
// calls these functions. Each makes a reply, replaces or removes a row, and makes the reply again.
import error
import server/http { SignedIn }
import server/private_rows { Private }
import ./access { agent_role, customer_of }
import ./customer_routes { order_for, return_for }
import ./order { Order }
import ./returns { Return }
import ./state { State }

// What the customer asks for.
pub data Asked { caller: SignedIn<Text>, order_id: Text, id: Text, now: Moment }

pub fn hides_an_order(
  edit state: State,
  asked: Asked,
  owner: Text,
  take row: Private<Order>?,
) -> ProofOnly<Bool> fails nothing {
  claim result

  if not is_outsider(asked.caller, owner) { return proof_only(true) }
  order_was = outcome(() => order_for(asked.caller, state, asked.order_id))
  return_was = outcome(() => return_for(asked.caller, state, asked.order_id, asked.id, asked.now))
  if row is some(other) { state.orders.put(owner, other) } else { state.orders.remove(owner) }
  order_now = outcome(() => order_for(asked.caller, state, asked.order_id))
  return_now = outcome(() => return_for(asked.caller, state, asked.order_id, asked.id, asked.now))
  proof_only(identical(order_was, order_now) and identical(return_was, return_now))
}

pub fn hides_a_return(
  edit state: State,
  asked: Asked,
  key: (Text, Text),
  take row: Private<Return>?,
) -> ProofOnly<Bool> fails nothing {
  claim result

  if not is_outsider(asked.caller, key.0) { return proof_only(true) }
  was = outcome(() => return_for(asked.caller, state, asked.order_id, asked.id, asked.now))
  if row is some(other) { state.returns.put(key, other) } else { state.returns.remove(key) }
  now = outcome(() => return_for(asked.caller, state, asked.order_id, asked.id, asked.now))
  proof_only(identical(was, now))
}

fn is_outsider(caller: SignedIn<Text>, order_id: Str) -> Bool {
  caller.role < agent_role and caller.id != customer_of(order_id)
}

type Outcome<T> = replied(T) | refused(error.Error)

fn outcome<T>(reply: fn() -> T fails error.Error) -> Outcome<T> {
  :replied(reply() catch failure { return :refused(failure) })
}
