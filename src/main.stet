// Starts the server, which embeds the built page. Its settings are HOST, PORT, HOSTS, DATA,
// STET_BEHIND_PROXY, ADMIN_EMAIL, ADMIN_PASSWORD and those in mail_settings.stet.

import cores
import settings
import system
import server/backend
import server/built_page
import server/compression
import server/config
import server/earlier_pages
import server/http
import server/members
import server/private_rows
import server/saved_state
import ../share/gaps
import ../share/suggestions
import ./access
import ./account
import ./drafts
import ./people
import ./privacy
import ./releases
import ./repairs
import ./routes
import ./sample
import ./state { database }

// Nobody signs up by themselves.
claim never uses backend.sign_up_with_code
claim never uses backend.sign_up
claim never uses members.add_account except [people.Invitation.save, people.add_first_head]

// Nobody is disabled or demoted except by the mutations that cancel their invitations.
claim never uses members.disable except [people.set_disabled]
claim never uses members.set_role except [people.set_role, people.Invitation.save]

// Only access.read_draft can look inside a saved draft.
claim never uses private_rows.read_as except [access.read_draft]

// No other mutation changes what's released, so no edit of a draft can reach the students.
claim never uses state.State.publish except [
  releases.release,
  releases.go_back,
  repairs.apply,
  sample.load,
]

claim never uses state.State.unpublish except [releases.take_back, drafts.delete]

// The links and repairs for one place grow as the square of the syllabus, so only the page lists
// them.
claim never uses gaps.Gap.fillers
claim never uses suggestions.repairs

fn main() {
  system.private_file_modes()  // so that this machine's other users can't read what it saves
  host = settings.host("HOST") else "127.0.0.1"
  port = settings.port("PORT") else 8080
  routes.config().validate(host)  // so that a bad setting stops it before it upgrades the data
  var page = built_page.load()
  with saved_state.Store = database.open(state.store_options) {
    // After a deploy, a returning visitor then downloads only what has changed in the scripts.
    earlier_pages.remember(edit page, database.upload_folder().path)
    people.add_first_head()

    // Up to four cores serve requests. They share what's provided above, and each has its own
    // copy of anything that's created inside this call (stet doc SERVICE.cores).
    cores.each(config.core_count(port), _ => {
      http.serve(
        host,
        port,
        routes.config(),
        routes.identify,
        backend.error_response,
        store: database.upkeep(),
        router => {
          routes.add(edit router)

          router.public_page("GET /*", page)
          router.health("/healthz", () => true)
        },
        order: compression.Gzipped(),
      )
    })
  }
}
