// A register of treated dairy cows, and of the tanks that their withheld milk has reached. Any
// number of copies can share the database. NOTES.md lists the rules that must always hold.

import cores
import keys
import settings
import system
import server/config
import server/db { Db }
import server/http
import ./access { Identity, Role }
import ./accounts
import ./blocking
import ./changes
import ./cleanouts
import ./collections
import ./cows
import ./database
import ./entries
import ./milkings
import ./notices
import ./recalls
import ./tanks
import ./transfers
import ./treatments
import ./withheld

// Every route but the health check asks for a token.
claim before http.Router.adds(_, route, _) {
  route.entry is :credential | :staff or route.text == "GET /healthz"
}

// A request only gets a kind of entry's rows to write once it has passed the check for its role.
claim before access.treatments_for(_, _) inside http.run_route {
  access.Veterinarian.admit returned _
}

claim before access.milkings_for(_, _) inside http.run_route { access.Milker.admit returned _ }
claim before access.transfers_for(_, _) inside http.run_route { access.Milker.admit returned _ }
claim before access.cleanouts_for(_, _) inside http.run_route { access.Milker.admit returned _ }

claim before access.collections_for(_, _) inside http.run_route {
  access.Collector.admit returned _
}

// A route only writes once its caller's token is held, in the same transaction. A third way of
// writing would need a claim like these two.
claim before db.Tx.execute_one(_, _) inside db.change { access.hold_token returned _ }
claim before db.Tx.must_change(_, _) inside db.change { access.hold_token returned _ }
claim never uses Db.write except [db.Tx.execute_one, db.Tx.must_change]

// An entry is voided in the name of whoever asked.
claim before entries.void(_, _, _, account_id, _) inside http.run_route {
  any access.Veterinarian.admit(_, _, _) returned vet { vet.id == account_id }
    or any access.Milker.admit(_, _, _) returned milker { milker.id == account_id }
    or any access.Collector.admit(_, _, _) returned collector { collector.id == account_id }
    or any access.notices_for(_, manager) returned _ { manager.id.account_id == account_id }
}

// Only these write to the database. So no other route can store a treatment with another period.
claim never uses Db.write except [
  treatments.record_treatment,
  milkings.record_milking,
  transfers.record_transfer,
  cleanouts.record_cleanout,
  collections.record_collection,
  notices.record_notice,
  entries.void,
  cows.add_cow,
  cows.correct_tag,
  tanks.add_tank,
  tanks.correct_name,
  accounts.add_account,
  accounts.replace_token,
  accounts.revoke_token,
]

fn add_routes(edit router: http.Router<Identity>) {
  accounts.add_routes(edit router)
  changes.add_routes(edit router)
  cows.add_routes(edit router)
  tanks.add_routes(edit router)
  treatments.add_routes(edit router)
  milkings.add_routes(edit router)
  blocking.add_routes(edit router)
  cleanouts.add_routes(edit router)
  transfers.add_routes(edit router)
  collections.add_routes(edit router)
  notices.add_routes(edit router)
  recalls.add_routes(edit router)
  withheld.add_routes(edit router)
  router.health("/healthz", () => true)
}

// HOSTS lists the names that the server answers to, and DATABASE_URL names the database.
fn main() {
  system.private_file_modes()  // so that this machine's other users can't read what it saves
  host = settings.host("HOST") else "127.0.0.1"
  port = settings.port("PORT") else 8080
  admin_token = Keys.get("ADMIN_TOKEN") else fail config.invalid("ADMIN_TOKEN", "it isn't set")
  if not keys.has_min_size(admin_token, 16) {
    fail config.invalid("ADMIN_TOKEN", "it's under 16 bytes, so it could be guessed")
  }

  http_config = http.Config { max_body: 65_536, staff_role: Int(Role.manager) }

  // Check the settings first, since a migration can't be undone.
  http_config.validate(host)

  // No write depends on an earlier read staying true. A tank's status is worked out when it's asked
  // for, from one snapshot, and is never stored.
  var opened = db.open_from_settings(db.all_read_committed())
  opened.migrate<database.Migrations>()

  // Up to four cores serve requests. They share what's created above, and the database's
  // connections. Each has its own copy of anything that's created inside this call.
  cores.each(config.core_count(port), _ => {
    with Db = opened {
      http.serve(
        host,
        port,
        http_config,
        request => access.sign_in(request, admin_token),
        http.json_errors,
        add_routes,
      )
    }
  })
}
