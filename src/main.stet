// A service that joins travel searches to their clicks and bookings, and tells a listing's appeal
// from the advantage of its position. NOTES.md has the rules that must always hold.

import cores
import settings
import system
import server/config
import server/http
import server/saved_state
import server/saved_state_disk
import ./appeal
import ./callers
import ./daily
import ./dead_ends
import ./inspect
import ./intake
import ./positions
import ./quality
import ./state { database }

// A report may read all of a device's tallies. It gives way to the site's posts, but isn't cut off.
const report_options = http.Options { slow: :finish, memory: 2 << 30 }

fn add_routes(edit router: http.Router<Text>) {
  // Every route but the health check needs a caller who is signed in.
  claim before http.Router.adds(_, route, _) {
    route.entry is :credential or route.text == "GET /healthz"
  }

  intake.add_routes(edit router)
  inspect.add_routes(edit router)
  router.health("/healthz", () => true)

  router.with(report_options, reports => {
    positions.add_routes(edit reports)
    appeal.add_routes(edit reports)
    quality.add_routes(edit reports)
    daily.add_routes(edit reports)
    dead_ends.add_routes(edit reports)
  })
}

// HOSTS lists the names that the server answers to, and DATA is the folder for its data.
fn main() {
  system.private_file_modes()  // so that this machine's other users can't read what it saves
  host = settings.host("HOST") else "127.0.0.1"
  port = settings.port("PORT") else 8080
  tokens = callers.tokens_from_env()

  // The largest search fits, however it is escaped.
  http_config = http.Config { max_body: 1 << 20 }

  // Check the settings first, since opening the data may upgrade it, and that can't be undone.
  http_config.validate(host)
  with saved_state.Store = saved_state_disk.open(database) {
    // Up to four cores serve requests. They share what's provided above, and each has its own
    // copy of anything that's created inside this call.
    cores.each(config.core_count(port), _ => {
      http.serve(
        host,
        port,
        http_config,
        request => tokens.sign_in(request),
        http.coded_errors,
        add_routes,
        store: database.upkeep(),
      )
    })
  }
}
