// The stored data, and the rules that every change to it has to pass.
import server/private_rows { Private, read_as }
import server/saved_state { Tx }
import server/store
import ./access
import ./offer { Offer }
import ./order { Order }
import ./policy { Policy }

// A private row's owner is its order's id.
pub type State {
  pub policies: store.Table<Text, Policy> = store.Table(),
  pub offers: store.Table<Text, Offer> = store.Table(),
  pub orders: store.Table<Text, Private<Order>> = store.Table(),
}

pub State is store.Tables

pub const database = saved_state.Database<State>.new()

pub State is saved_state.Stored {
  fn rules(before: State, after: State, edit tx: Tx) {
    // A new table won't compile until it's listed here.
    State { policies, offers, orders } = after

    is_shop = tx.role >= access.shop_role
    only_shop = policies.all_changes(before.policies, (_, _, _) => is_shop)
      and offers.all_changes(before.offers, (_, _, _) => is_shop)
      and orders.all_changes(before.orders, (_, was, _) => is_shop or was is not none)
    tx.guard_rule("only the shop loads terms and orders", only_shop)

    sale_is_fixed = orders.all_changes(before.orders, (id, was, now) => {
      order = now?.read(read_as(id)) else return false
      was?.read(read_as(id)) is not some(earlier) or earlier.sale == order.sale
    })

    tx.guard_rule("what was sold never changes", sale_is_fixed)
  }
}
