// The stored data, and the rules that every change to it has to pass.
import error
import server/private_rows { Private, Reader, read_as }
import server/saved_state { Tx }
import server/store
import ./access
import ./offer { Offer }
import ./order { Order }
import ./policy { Policy }
import ./returns { Return }
import ./safeguards {
  Counted, fee_on, given_back, has_same_terms, inspects_on_the_record, is_closed, is_priced_right,
  is_within_quantities, keeps_the_record, moves_on, paid_out, shows_the_whole_picture,
}

// The hash of the key that lets an order's customer in.
pub data OrderKey { hash: Text }
pub data KeyIndexes { hash: store.Index<Text> }

pub KeyIndexes is store.Indexes<Text, OrderKey> {
  fn add_keys(edit self, _order_id: Text, key: OrderKey) { @hash.add_unique(key.hash) }
}

pub data ReturnIndexes { queue: store.Index<(Text, Moment)> }

pub ReturnIndexes is store.Indexes<(Text, Text), Private<Return>> {
  fn add_keys(edit self, _key: (Text, Text), stored: Private<Return>) {
    returning = stored.read_for_index(@queue)
    if returning.queue() is some(queue) { @queue.add((queue.name, returning.since())) }
  }
}

// A private row's owner is its order's id.
pub type State {
  pub policies: store.Table<Text, Policy> = store.Table(),
  pub offers: store.Table<Text, Offer> = store.Table(),
  pub orders: store.Table<Text, Private<Order>> = store.Table(),
  pub returns: store.Table<(Text, Text), Private<Return>, store.InMemory, ReturnIndexes> =
    store.Table(),
  pub keys: store.Table<Text, OrderKey, store.InMemory, KeyIndexes> = store.Table(),
}

pub State is store.Tables

spec fn State.order(self, id: Str) -> Order? { @orders.row(id)?.read(read_as(id)) }

spec fn State.find_return(self, order_id: Str, id: Str) -> Return? {
  @returns.row((order_id, id))?.read(read_as(order_id))
}

fn State.goods_add_up(self, reader: Reader) -> Bool {
  stored = @orders.get(reader.owner) else return false
  order = stored.read(reader) else return false
  var counted = Counted.new(order)
  for row in @returns.all().under(reader.owner) {
    counted.add(row.value().read(reader) else return false)
  }

  counted.matches(order.ledger.returned)
}

pub const database = saved_state.Database<State>.new()

pub State is saved_state.Stored {
  fn check_caller(self, user: saved_state.AppUser, _now: Moment) {
    hash = user.key_hash else return
    if @keys.find(it => it.hash, hash) is none { fail error.new(401, code: "key_replaced") }
  }

  fn rules(before: State, after: State, edit tx: Tx) {
    // A new table won't compile until it's listed here.
    State { policies, offers, orders, returns, keys } = after

    is_shop = tx.role >= access.shop_role
    only_shop = policies.all_changes(before.policies, (_, _, _) => is_shop)
      and offers.all_changes(before.offers, (_, _, _) => is_shop)
      and keys.all_changes(before.keys, (_, _, _) => is_shop)
      and orders.all_changes(before.orders, (_, was, _) => is_shop or was is not none)
    tx.guard_rule("only the shop loads terms, orders and keys", only_shop)

    is_staff = tx.role >= access.agent_role
    own_order = orders.all_changes(
      before.orders,
      (id, _, now) => now?.owner == id and access.may_change(tx, id),
    )
    own_returns = returns.all_changes(
      before.returns,
      ((id, _), _, now) => now?.owner == id and access.may_change(tx, id),
    )
    tx.guard_rule(
      "a row stays with its order, and only its customer or staff change it",
      own_order and own_returns,
    )

    sale_is_fixed = orders.all_changes(before.orders, (id, was, now) => {
      was is none or has_same_terms(was?.read(read_as(id)), now?.read(read_as(id)))
    })

    kept_sale_is_fixed = tx.keeps_rule("what was sold never changes, nor its terms", sale_is_fixed)
    proved require kept_sale_is_fixed

    within_payment = orders.all_changes(before.orders, (id, _, now) => {
      now?.read(read_as(id)) is some(order) and given_back(order) <= order.sale.paid_cents
    })

    kept_within_payment = tx.keeps_rule("no more money goes back than was paid", within_payment)
    proved require kept_within_payment

    within_sale = orders.all_changes(before.orders, (id, _, now) => {
      now?.read(read_as(id)) is some(order)
        and is_within_quantities(order.sale, order.ledger.returned, order.in_transit)
    })

    tx.guard_rule("no more goods go back than the sale had", within_sale)

    payouts_add_up = returns.totals_match(
      before.returns,
      key: row => row.owner,
      amount: row => paid_out(row.read(read_as(row.owner)) else panic("it's the owner")),
      totals: orders,
      totals_before: before.orders,
      total: row => given_back(row.read(read_as(row.owner)) else panic("it's the owner")),
    )

    tx.guard_rule("an order has given back what its returns add up to", payouts_add_up)

    fees_add_up = returns.totals_match(
      before.returns,
      key: row => row.owner,
      amount: row => fee_on(row.read(read_as(row.owner)) else panic("it's the owner")),
      totals: orders,
      totals_before: before.orders,
      total: row => row.read(read_as(row.owner))?.ledger.fees else panic("it's the owner"),
    )

    tx.guard_rule("an order's fees are those of its returns", fees_add_up)

    // Only a receipt makes this read an order's returns.
    tallies_moved = orders.all_changes(before.orders, (id, was, now) => {
      was?.read(read_as(id))?.ledger.returned == now?.read(read_as(id))?.ledger.returned
        or after.goods_add_up(read_as(id))
    })

    goods_counted = returns.all_changes(before.returns, ((id, _), _, now) => {
      now?.read(read_as(id))?.status != :received or after.goods_add_up(read_as(id))
    })

    tx.guard_rule(
      "an order has had back the goods of its received returns",
      tallies_moved and goods_counted,
    )

    settled_by_staff = is_staff or returns.all_changes(before.returns, ((id, _), _, now) => {
      now?.read(read_as(id))?.settlement is none
    })

    tx.guard_rule("only staff settle a return", settled_by_staff)

    closed_is_final = returns.all_old_rows(before.returns, row => {
      row.read(read_as(row.owner)) is some(was) and not is_closed(was)
    })

    kept_closed_is_final =
      tx.keeps_rule("a received or canceled return never changes", closed_is_final)
    proved require kept_closed_is_final

    // Who may decide an exception or record findings in this change, if anyone may.
    staff_name: Text? = if is_staff { tx.user_id } else { none }
    on_record = returns.all_changes(before.returns, ((id, _), was, now) => {
      now?.read(read_as(id)) is some(returning)
        and keeps_the_record(was?.read(read_as(id)), returning, staff_name)
    })

    tx.guard_rule("exceptions stay on record, and staff decide them in their own name", on_record)

    fully_answered = returns.all_changes(before.returns, ((id, _), was, now) => {
      now?.read(read_as(id)) is some(returning)
        and shows_the_whole_picture(was?.read(read_as(id)), returning)
    })

    tx.guard_rule("a new exception has all three of its item's answers", fully_answered)

    inspected_by_staff = returns.all_changes(before.returns, ((id, _), was, now) => {
      now?.read(read_as(id)) is some(returning)
        and inspects_on_the_record(was?.read(read_as(id)), returning, staff_name, tx.now)
    })

    kept_inspected_by_staff = tx.keeps_rule(
      "staff record findings in their own name, beside her answers",
      inspected_by_staff,
    )
    proved require kept_inspected_by_staff

    // These are only proved, since checking them would price the order again.
    if not tx.skips_proof {
      proved require every id: Text {
        if after.order(id) is some(order) { is_priced_right(before.order(id), order) }
      }

      proved require every order_id: Text {
        every id: Text {
          if after.find_return(order_id, id) is some(now)
              and before.find_return(order_id, id) != now {
            before.order(order_id) is some(order_was)
              and after.order(order_id) is some(order)
              and moves_on(id, before.find_return(order_id, id), now, order_was, order, tx.now)
          }
        }
      }
    }
  }
}
