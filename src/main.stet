// Starts the server, which embeds the built page. Its settings are HOST, PORT, HOSTS, DATA,
// STET_BEHIND_PROXY and those in mail_settings.stet.

import cores
import settings
import system
import server/backend
import server/built_page
import server/compression
import server/config
import server/earlier_pages
import server/http
import server/private_rows
import server/saved_state
import ./boxes
import ./family
import ./hidden_amounts
import ./routes
import ./secrecy
import ./sending
import ./separation
import ./shopping
import ./state { database }
import ./surprises

// No other code can look inside the saved surprises.
claim never uses private_rows.read_as except [
  state.State.her_surprises,
  state.State.rules,
  state.State.invariants,
]

// No other query or mutation can read the surprises, even one that's added later. secrecy.stet
// proves that these give nothing away, so add to its proofs, and to the next list, if you add one.
claim never uses state.State.her_surprises except [
  surprises.list,
  surprises.in_box,
  surprises.add,
  surprises.set_bought,
  surprises.remove,
  boxes.change_settings,
  sending.close,
  family.delete,
]

// Those are let off whoever calls them, so another file's export could copy a surprise out of a
// reply or a refusal. These leave each one to its own file's routes.
claim never uses surprises.list except [surprises.add_routes]
claim never uses surprises.in_box except [surprises.add_routes]
claim never uses surprises.add except [surprises.add_routes]
claim never uses surprises.set_bought except [surprises.add_routes]
claim never uses surprises.remove except [surprises.add_routes]
claim never uses boxes.change_settings except [boxes.add_routes]
claim never uses sending.close except [sending.add_routes]
claim never uses family.delete except [family.add_routes]

// The rules can't tell an untick from some other call that only loses a purchase, but this can.
claim never uses state.State.save_tick except [shopping.set_bought]
claim never uses shopping.set_bought except [shopping.add_routes]

// Nor can they tell whether Mama asked to buy a wish that was left out.
claim never uses state.State.save_bought_anyway except [shopping.buy_anyway]
claim never uses shopping.buy_anyway except [shopping.add_routes]

// Nor can they tell a correction from a slip that alters what was paid.
claim never uses state.State.save_correction except [shopping.correct_price]
claim never uses shopping.correct_price except [shopping.add_routes]

fn main() {
  system.private_file_modes()  // so that this machine's other users can't read what it saves
  host = settings.host("HOST") else "127.0.0.1"
  port = settings.port("PORT") else 8080
  routes.config().validate(host)  // so that a bad setting stops it before it upgrades the data
  var page = built_page.load()
  with saved_state.Store = database.open(state.store_options) {
    // After a deploy, a returning visitor then downloads only what has changed in the scripts.
    earlier_pages.remember(edit page, database.upload_folder().path)

    // Up to four cores serve requests. They share what's provided above, and each has its own
    // copy of anything that's created inside this call (stet doc SERVICE.cores).
    cores.each(config.core_count(port), _ => {
      http.serve(
        host,
        port,
        routes.config(),
        routes.identify,
        backend.error_response,
        store: database.upkeep(),
        router => {
          routes.add(edit router)

          router.public_page("GET /*", page)
          router.health("/healthz", () => true)
        },
        order: compression.Gzipped(),
      )
    })
  }
}
