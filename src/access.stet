// Who is calling, and what they may do.
import error
import server/auth
import server/config
import server/http
import server/private_rows { Reader }
import server/verbs
import ./order { Order }
import ./state { State }

// A higher role may do all that a lower one may.
pub const shop_role = 2

// The shop's own systems, which load its data.
pub type Shop = verbs.HasRole<Text, shop_role>

pub data StaffTokens { shop: config.Tokens }

pub fn sign_in(staff: StaffTokens, request: http.SignInRequest) -> auth.SignIn<Text> {
  proof_of_shop = auth.verify_token(request.bearer(), staff.shop)
  auth.by_proof_lookup(proof_of_shop, shop => :found("shop:{shop.id}", shop_role))
}

// The right to read one order's rows.
pub check Viewer { reader: Reader }

pub fn viewer_for(caller: http.SignedIn<Text>, order_id: Str) -> Viewer {
  claim if succeeds { result.reader.owner == order_id and caller.role >= shop_role }

  if caller.role < shop_role { fail error.not_found() }
  Viewer { reader: private_rows.read_as(order_id) }
}

pub fn Viewer.order(self, state: State) -> Order {
  stored = error.found(state.orders.get(@reader.owner))
  error.found(stored.read(@reader))
}
