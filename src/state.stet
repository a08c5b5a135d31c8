// The stored data, and the rules that every change to it has to pass.
import error
import server/private_rows { Private, read_as }
import server/saved_state { Tx }
import server/store
import ./access
import ./offer { Offer }
import ./order { Order }
import ./policy { Policy }
import ./returns { Return }

// The hash of the key that lets an order's customer in.
pub data OrderKey { hash: Text }
pub data KeyIndexes { hash: store.Index<Text> }

pub KeyIndexes is store.Indexes<Text, OrderKey> {
  fn add_keys(edit self, _order_id: Text, key: OrderKey) { @hash.add_unique(key.hash) }
}

pub data ReturnIndexes { queue: store.Index<(Text, Moment)> }

pub ReturnIndexes is store.Indexes<(Text, Text), Private<Return>> {
  fn add_keys(edit self, _key: (Text, Text), stored: Private<Return>) {
    returning = stored.read_for_index(@queue)
    if returning.queue() is some(queue) { @queue.add((queue.name, returning.since())) }
  }
}

// A private row's owner is its order's id.
pub type State {
  pub policies: store.Table<Text, Policy> = store.Table(),
  pub offers: store.Table<Text, Offer> = store.Table(),
  pub orders: store.Table<Text, Private<Order>> = store.Table(),
  pub returns: store.Table<(Text, Text), Private<Return>, store.InMemory, ReturnIndexes> =
    store.Table(),
  pub keys: store.Table<Text, OrderKey, store.InMemory, KeyIndexes> = store.Table(),
}

pub State is store.Tables

pub const database = saved_state.Database<State>.new()

pub State is saved_state.Stored {
  fn check_caller(self, user: saved_state.AppUser, _now: Moment) {
    hash = user.key_hash else return
    if @keys.find(it => it.hash, hash) is none { fail error.new(401, code: "key_replaced") }
  }

  fn rules(before: State, after: State, edit tx: Tx) {
    // A new table won't compile until it's listed here.
    State { policies, offers, orders, returns, keys } = after

    is_shop = tx.role >= access.shop_role
    only_shop = policies.all_changes(before.policies, (_, _, _) => is_shop)
      and offers.all_changes(before.offers, (_, _, _) => is_shop)
      and keys.all_changes(before.keys, (_, _, _) => is_shop)
      and orders.all_changes(before.orders, (_, was, _) => is_shop or was is not none)
    tx.guard_rule("only the shop loads terms, orders and keys", only_shop)

    is_staff = tx.role >= access.agent_role
    only_own = orders.all_changes(
      before.orders,
      (id, _, _) => is_staff or tx.user_id == access.customer_of(id),
    )
      and returns.all_changes(before.returns, ((id, _), _, now) => {
        now?.owner == id and (is_staff or tx.user_id == access.customer_of(id))
      })

    tx.guard_rule("a customer changes only her own order and its returns", only_own)

    sale_is_fixed = orders.all_changes(before.orders, (id, was, now) => {
      order = now?.read(read_as(id)) else return false
      was?.read(read_as(id)) is not some(earlier) or earlier.sale == order.sale
    })

    tx.guard_rule("what was sold never changes", sale_is_fixed)
  }
}
