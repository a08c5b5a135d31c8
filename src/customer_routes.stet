// The routes that a customer uses on her order. Staff may use them on her behalf.
import error
import json { Json }
import server/http { Request, Response, SignedIn }
import server/private_rows { Private }
import server/saved_state { Tx }
import server/verbs { Verbs }
import ./access
import ./exception { Note, Plea }
import ./item { Answers }
import ./names { Id }
import ./order { Order }
import ./order_view { OrderView, view_order }
import ./policy { Remedy }
import ./return_view { ReturnView, view_return }
import ./returns { Return, Wanted }
import ./state { State, database }

const max_returns_per_order = 250

pub fn add_routes(edit router: http.Router<Text>) {
  router.read("GET /orders/:order_id", show_order)
  router.write("POST /orders/:order_id/returns", open_return)
  router.read("GET /orders/:order_id/returns/:id", show_return)
  router.write("PATCH /orders/:order_id/returns/:id/items/:item", answer)
  router.write("DELETE /orders/:order_id/returns/:id/items/:item", drop_item)
  router.write("POST /orders/:order_id/returns/:id/items/:item/exceptions", ask_for_exception)
  router.write("POST /orders/:order_id/returns/:id/confirm", confirm)
  router.write("POST /orders/:order_id/returns/:id/cancel", cancel)
}

fn show_order(caller: SignedIn<Text>, request: Request, order_id: Id) -> OrderView {
  database.read(request, state => order_for(caller, state, order_id))
}

pub fn order_for(caller: SignedIn<Text>, state: State, order_id: Str) -> OrderView {
  viewer = access.viewer_for(caller, order_id)
  view_order(order_id, viewer.order(state), viewer.statuses(state))
}

type WantedItems = List<Wanted> where 1 <= it.size <= 200
data NewReturn is Json { items: WantedItems }

fn open_return(caller: SignedIn<Text>, request: Request, order_id: Id, new: NewReturn) -> Response {
  database.write(request, caller, (state, tx) => {
    order = access.viewer_for(caller, order_id).order(state)
    if state.returns.count_under(order_id) >= max_returns_per_order {
      fail error.conflict("this order has too many returns", code: "too_many_returns")
    }

    (id, returning) = (tx.new_id(), Return.open(order, new.items, tx.user_id, tx.now))
    state.returns.insert((order_id, id), Private(order_id, returning))
    http.json_of(201, view_return(id, returning, order, tx.now))
  })
}

fn show_return(caller: SignedIn<Text>, request: Request, order_id: Id, id: Str) -> ReturnView {
  now = Clock.now()
  database.read(request, state => return_for(caller, state, order_id, id, now))
}

pub fn return_for(
  caller: SignedIn<Text>,
  state: State,
  order_id: Str,
  id: Str,
  now: Moment,
) -> ReturnView {
  viewer = access.viewer_for(caller, order_id)
  view_return(id, viewer.find_return(state, id), viewer.order(state), now)
}

fn answer(
  caller: SignedIn<Text>,
  request: Request,
  order_id: Id,
  id: Str,
  item: Int,
  answers: Answers,
) -> Response {
  change_return(caller, request, order_id, id, (_, edit returning, edit order, tx) => {
    returning.answer(item, answers, order, tx.now)
  })
}

fn drop_item(
  caller: SignedIn<Text>,
  request: Request,
  order_id: Id,
  id: Str,
  item: Int,
) -> Response {
  change_return(
    caller,
    request,
    order_id,
    id,
    (_, edit returning, _, _) => returning.drop_item(item),
  )
}

data NewPlea is Json { remedy: Remedy, keeps_discount: Bool = false, note: Note }

fn ask_for_exception(
  caller: SignedIn<Text>,
  request: Request,
  order_id: Id,
  id: Str,
  item: Int,
  new: NewPlea,
) -> Response {
  plea = Plea { remedy: new.remedy, keeps_discount: new.keeps_discount, note: new.note }
  change_return(caller, request, order_id, id, (_, edit returning, _, tx) => {
    returning.plead(item, plea, tx.user_id, tx.now)
  })
}

fn confirm(caller: SignedIn<Text>, request: Request, order_id: Id, id: Str) -> Response {
  change_return(caller, request, order_id, id, (key, edit returning, edit order, tx) => {
    returning.confirm(key, edit order, tx.user_id, tx.now)
  })
}

fn cancel(caller: SignedIn<Text>, request: Request, order_id: Id, id: Str) -> Response {
  change_return(caller, request, order_id, id, (key, edit returning, edit order, tx) => {
    returning.cancel(key, edit order, tx.user_id, tx.now)
  })
}

// Changes a return and its order together, and replies with the return. `change` is given the key
// that the return is saved under, so that a proof knows which shipment is its own.
pub fn change_return(
  caller: SignedIn<Text>,
  request: Request,
  order_id: Str,
  id: Str,
  change: pure fn(Str, edit Return, edit Order, Tx) fails error.Error,
) -> Response {
  database.write(request, caller, (state, tx) => {
    viewer = access.viewer_for(caller, order_id)
    was = viewer.order(state)
    var returning = viewer.find_return(state, id), order = copy was
    change(id, edit returning, edit order, tx)
    response = http.json_of(200, view_return(id, returning, order, tx.now))
    state.returns.put((order_id, id), Private(order_id, returning))
    if order != was { state.orders.put(order_id, Private(order_id, order)) }
    response
  })
}
