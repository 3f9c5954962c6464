// Draws buyers for a sale's scarce goods, with one chance for each household. NOTES.md lists what
// must always hold, and `State.rules` enforces it on every change.

import cores
import settings
import system
import server/auth
import server/config
import server/http
import server/members
import server/private_rows
import server/saved_state
import ./access
import ./accounts
import ./closing
import ./dealing
import ./deliveries
import ./drawing
import ./entries
import ./freezing
import ./offers
import ./purchases
import ./reviews
import ./sale
import ./sales
import ./state { database }

// These are the only ways to read an entry or a corrected address. Each has a claim about when it
// allows that, or takes an `Organizer`.
claim never uses private_rows.read_as except [
  access.shopper_for,
  access.writer_for,
  access.closed_entry,
  access.corrected_delivery,
  access.delivery_seen_by,
]

// No route or job can get at the seed but through these. sales.stet proves that `view` hides it
// until the draw, and the others only run from then on.
claim never uses sale.Sale.revealed_seed except [
  sales.view,
  drawing.save_line,
  state.line_follows_seed,
]

claim never uses sale.Sale.has_terms_and_seed_of except [state.terms_are_fixed]

// The rules let any organizer's change correct stock, and this keeps that to the one route.
claim never uses state.State.correct_units except [sales.correct_stock]

fn add_routes(edit router: http.Router<Text>) {
  accounts.add_routes(edit router)
  sales.add_routes(edit router)
  entries.add_routes(edit router)
  closing.add_routes(edit router)
  reviews.add_routes(edit router)
  freezing.add_routes(edit router)
  drawing.add_routes(edit router)
  dealing.add_routes(edit router)
  offers.add_routes(edit router)
  deliveries.add_routes(edit router)
  purchases.add_routes(edit router)
  router.health("/healthz", () => true)
}

fn sign_in(request: http.SignInRequest) -> auth.SignIn<Text> {
  members.identify_caller(request, database.members())
}

fn main() {
  system.private_file_modes()  // so that this machine's other users can't read what it saves
  host = settings.host("HOST") else "127.0.0.1"
  port = settings.port("PORT") else 8080
  http_config = http.Config { max_body: 65_536, staff_role: access.reviewer_role }

  // Check the settings first, since opening the data may upgrade it, and that can't be undone.
  http_config.validate(host)
  with saved_state.Store = database.open() {
    members.add_admin_from_env(
      "ORGANIZER_NAME",
      "ORGANIZER_PASSWORD",
      database,
      role: access.organizer_role,
    )

    cores.each(config.core_count(port), _ => {
      http.serve(
        host,
        port,
        http_config,
        sign_in,
        http.coded_errors,
        add_routes,
        store: database.upkeep(),
      )
    })
  }
}
