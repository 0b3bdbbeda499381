// Starts the server, which embeds the built page. Its settings are HOST, PORT, HOSTS, DATA,
// STET_BEHIND_PROXY, ADMIN_EMAIL, ADMIN_PASSWORD and those in mail_settings.stet.

import cores
import settings
import system
import server/backend
import server/built_page
import server/compression
import server/config
import server/earlier_pages
import server/http
import server/private_rows
import server/saved_state
import ./access
import ./comparing
import ./corrections
import ./fieldwork
import ./history
import ./log
import ./never_made
import ./people
import ./privacy
import ./review
import ./routes
import ./same_day
import ./state { database }
import ./surveys

// Only the rules and access.open can look inside a saved survey.
claim never uses private_rows.read_as except [state.State.rules, access.open]

// privacy.stet has a proof for each of these. Write one there before you add another export here.
claim never uses access.open except [
  surveys.one,
  surveys.accepted_on,
  log.all,
  log.to_do,
  same_day.for_date,
  same_day.for_survey,
  comparing.pair,
  history.of_line,
  history.overview,
  fieldwork.record,
  fieldwork.turn_back,
  fieldwork.walk_on,
  fieldwork.hand_in,
  corrections.change_step,
  corrections.change_details,
  corrections.discard,
  review.accept,
  review.send_back,
  review.set_aside,
  review.bring_back,
]

fn main() {
  system.private_file_modes()  // so that this machine's other users can't read what it saves
  host = settings.host("HOST") else "127.0.0.1"
  port = settings.port("PORT") else 8080
  routes.config().validate(host)  // so that a bad setting stops it before it upgrades the data
  var page = built_page.load()
  with saved_state.Store = database.open(state.store_options) {
    // After a deploy, a returning visitor then downloads only what has changed in the scripts.
    earlier_pages.remember(edit page, database.upload_folder().path)
    people.add_first_admin()

    // Up to four cores serve requests. They share what's provided above, and each has its own
    // copy of anything that's created inside this call (stet doc SERVICE.cores).
    cores.each(config.core_count(port), _ => {
      http.serve(
        host,
        port,
        routes.config(),
        routes.identify,
        backend.error_response,
        store: database.upkeep(),
        router => {
          routes.add(edit router)

          router.public_page("GET /*", page)
          router.health("/healthz", () => true)
        },
        order: compression.Gzipped(),
      )
    })
  }
}
