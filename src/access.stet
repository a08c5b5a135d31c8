// Who is calling, and what they may do. Handlers look inside an order's rows only through a Viewer.
import codec
import error
import server/auth
import server/config
import server/http
import server/private_rows { Reader }
import server/saved_state { Tx }
import server/verbs
import ./order { Order }
import ./returns { Return, Status }
import ./state { State, database }

// A higher role may do all that a lower one may. A customer's is 0.
pub const agent_role = 1
pub const shop_role = 2

pub type Agent = verbs.HasRole<Text, agent_role>

// The shop's own systems, which load its data.
pub type Shop = verbs.HasRole<Text, shop_role>

pub data StaffTokens { shop: config.Tokens, agents: config.Tokens }

// A customer is whoever holds an order's key.
pub fn customer_of(order_id: Str) -> Text { "order:{order_id}" }

pub proof fn each_order_has_its_own_customer(one: Str, other: Str) {
  claim if customer_of(one) == customer_of(other) { one == other }
}

pub fn sign_in(staff: StaffTokens, request: http.SignInRequest) -> auth.SignIn<Text> {
  if auth.verify_token(request.bearer(), staff.agents) is some(token) {
    return auth.by_proof_lookup(token, agent => :found("agent:{agent.id}", agent_role))
  }

  if auth.verify_token(request.bearer(), staff.shop) is some(token) {
    return auth.by_proof_lookup(token, shop => :found("shop:{shop.id}", shop_role))
  }

  auth.by_hash(request.bearer(), hash => {
    (order_id, _) = database.state().keys.find(it => it.hash, codec.hex(hash)) else return :unknown
    :found(customer_of(order_id), 0)
  })
}

pub fn may_change(tx: Tx, order_id: Str) -> Bool {
  tx.role >= agent_role or tx.user_id == customer_of(order_id)
}

// The name that goes on a record which only staff may make.
pub fn staff_name(tx: Tx) -> Text {
  if tx.role < agent_role { fail error.forbidden() }
  tx.user_id
}

// The right to read one order's rows.
pub check Viewer { reader: Reader }

// Someone else's order gets 404, as if it didn't exist.
pub fn viewer_for(caller: http.SignedIn<Text>, order_id: Str) -> Viewer {
  claim succeeds == (caller.role >= agent_role or caller.id == customer_of(order_id))
  claim if succeeds { result.reader.owner == order_id }

  if caller.role < agent_role and caller.id != customer_of(order_id) { fail error.not_found() }
  Viewer { reader: private_rows.read_as(order_id) }
}

pub fn Viewer.order(self, state: State) -> Order {
  stored = error.found(state.orders.get(@reader.owner))
  error.found(stored.read(@reader))
}

pub fn Viewer.find_return(self, state: State, id: Str) -> Return {
  stored = error.found(state.returns.get((@reader.owner, id)))
  error.found(stored.read(@reader))
}

// The id and status of each of the order's returns, oldest first.
pub fn Viewer.statuses(self, state: State) -> List<(Text, Status)> {
  state.returns.all().under(@reader.owner).map(row => {
    returning = row.value().read(@reader) else panic("a return belongs to the order in its key")
    (row.key().1, returning.status)
  })
}
