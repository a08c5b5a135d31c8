// The stored data, and the rules that every change to it has to pass.
import server/saved_state { Tx }
import server/store
import ./access
import ./policy { Policy }

pub type State { pub policies: store.Table<Text, Policy> = store.Table() }
pub State is store.Tables

pub const database = saved_state.Database<State>.new()

pub State is saved_state.Stored {
  fn rules(before: State, after: State, edit tx: Tx) {
    // A new table won't compile until it's listed here.
    State { policies } = after

    is_shop = tx.role >= access.shop_role
    only_shop = policies.all_changes(before.policies, (_, _, _) => is_shop)
    tx.guard_rule("only the shop sets its terms", only_shop)
  }
}
