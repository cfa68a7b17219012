// A fossil catalog that translates specimen identifications between dates. NOTES.md lists the rules
// that must always hold. Any number of copies can share the database.

import cores
import keys
import settings
import system
import server/config
import server/db { Db, Tx }
import server/http
import server/slots
import ./access { Bearer, Role }
import ./accounts
import ./catalog
import ./database
import ./decisions
import ./fields
import ./layers
import ./queries
import ./refusals
import ./reports
import ./specimens

// These are the only functions that write a decision or a label. Those that could leave one without
// a meaning claim that they check it against the rest of the catalog.
claim never uses access.decisions_to_change except [decisions.save_batch]
claim never uses access.labels_to_add except [specimens.save_label]
claim never uses access.labels_to_remove except [specimens.withdraw_label]

// Such a check holds until the commit, because a transaction that can write has the catalog's lock.
claim before access.decisions_to_change(_) inside db.change { access.is_locked_or_read_only() }
claim before access.labels_to_add(_) inside db.change { access.is_locked_or_read_only() }

// Only the admin gives or ends access. They take their turn with the other writers, so a write is
// either saved before its token is ended, or refused.
spec fn admin_has_lock() -> Bool {
  access.is_locked_or_read_only() and any access.begin_write(_, by) returned _ { by.id.is_admin() }
}

claim before access.accounts_to_change(_) inside db.change { admin_has_lock() }

// Reading a layer holds a connection for long, so only a few requests may do it at once.
claim before catalog.scan_layer(_, _, _, _) inside slots.run_when_free { true }

// Nor may many show a specimen at once, since that can take seconds.
claim before specimens.view_of(_, _, _, _) inside slots.run_when_free { true }

fn add_routes(edit router: http.Router<Bearer>) {
  accounts.add_routes(edit router)
  decisions.add_routes(edit router)
  layers.add_routes(edit router)
  reports.add_routes(edit router)
  specimens.add_routes(edit router)
  router.health("/healthz", () => true)
}

// HOSTS lists the names that the server answers to, and DATABASE_URL names the database.
fn main() {
  system.private_file_modes()  // so that this machine's other users can't read what it saves
  host = settings.host("HOST") else "127.0.0.1"
  port = settings.port("PORT") else 8080
  admin_token = Keys.get("ADMIN_TOKEN") else fail config.invalid("ADMIN_TOKEN", "it isn't set")
  if not keys.has_min_size(admin_token, 16) {
    fail config.invalid("ADMIN_TOKEN", "it's under 16 bytes, so it could be guessed")
  }

  http_config = http.Config {
    max_body: fields.max_body,
    staff_role: Int(Role.curator),
    logged_params: ["id", "label_id"],
    cpu: 2s,  // Replaying a full catalog can take longer than the default.
  }

  // Check the settings first, since a migration can't be undone.
  http_config.validate(host)

  // A writer has to see what was saved while it waited for the catalog's lock (access.stet).
  var opened =
    db.open_from_settings(db.all_read_committed(), plain: db.plain_of<database.Migrations>)
  opened.migrate<database.Migrations>()

  // Up to four cores serve requests. They share the database's connections, and turns.stet's slots.
  with slots.Slots = slots.SlotTable.new() {
    cores.each(config.core_count(port), _ => {
      with Db = opened {
        http.serve(
          host,
          port,
          http_config,
          request => access.sign_in(request, admin_token),
          refusals.respond,
          add_routes,
          order: queries.Strict {},
        )
      }
    })
  }
}
