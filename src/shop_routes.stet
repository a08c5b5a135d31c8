// The routes by which the shop loads its data.
import server/http { Request, Response }
import server/verbs { Verbs }
import ./access { Shop }
import ./names { Id }
import ./policy { Policy }
import ./state { database }

pub fn add_routes(edit router: http.Router<Text>) {
  // allow(mass-assignment): every field of a policy is the shop's to set
  router.write("PUT /policies/:id", put_policy)
}

fn put_policy(shop: Shop, request: Request, id: Id, policy: Policy) -> Response {
  database.write(request, shop.caller, (state, _) => {
    state.policies.put(id, policy)
    http.json_of(200, policy)
  })
}
