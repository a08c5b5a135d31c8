// Who is calling, and what they may do.
import server/auth
import server/config
import server/http
import server/verbs

// A higher role may do all that a lower one may.
pub const shop_role = 2

// The shop's own systems, which load its data.
pub type Shop = verbs.HasRole<Text, shop_role>

pub data StaffTokens { shop: config.Tokens }

pub fn sign_in(staff: StaffTokens, request: http.SignInRequest) -> auth.SignIn<Text> {
  proof_of_shop = auth.verify_token(request.bearer(), staff.shop)
  auth.by_proof_lookup(proof_of_shop, shop => :found("shop:{shop.id}", shop_role))
}
