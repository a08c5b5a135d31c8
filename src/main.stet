// A returns service. NOTES.md lists the rules that must always hold.
import cores
import settings
import system
import server/config
import server/http
import server/private_rows
import server/saved_state
import ./access
import ./agent_routes
import ./customer_routes
import ./privacy
import ./shop_routes
import ./state { database }

// An order's rows are opened only for a caller who may see that order, and for the store's rules.
claim never uses private_rows.read_as except [access.viewer_for, state.State.rules]

fn add_routes(edit router: http.Router<Text>) {
  shop_routes.add_routes(edit router)

  // Pricing the largest order takes up to about 1 s, which is past the default limit.
  router.with(http.Options { cpu: 2s }, group => {
    customer_routes.add_routes(edit group)
    agent_routes.add_routes(edit group)
  })

  router.health("/healthz", () => true)
}

fn main() {
  system.private_file_modes()  // so that this machine's other users can't read what it saves
  host = settings.host("HOST") else "127.0.0.1"
  port = settings.port("PORT") else 8080
  staff = access.StaffTokens {
    shop: config.tokens_from_env("SHOP_TOKENS"),
    agents: config.tokens_from_env("AGENT_TOKENS"),
  }

  http_config = http.Config { max_body: 262_144, logged_params: ["id", "order_id"] }

  // Check the settings first, since opening the data may upgrade it, and that can't be undone.
  http_config.validate(host)
  with saved_state.Store = database.open() {
    cores.each(config.core_count(port), _ => {
      http.serve(
        host,
        port,
        http_config,
        request => access.sign_in(staff, request),
        http.coded_errors,
        add_routes,
        store: database.upkeep(),
      )
    })
  }
}
