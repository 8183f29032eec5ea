// A contact book that a sales team shares, and that merges duplicate people. Any number of copies
// can use one database. NOTES.md has the rules that must always hold, and README.md says what keeps
// each of them.

import cores
import keys
import settings
import system
import server/config
import server/db { Db }
import server/http
import ./access { Role }
import ./accounts
import ./companies
import ./contact_list
import ./contacts
import ./database
import ./deals
import ./details
import ./imports
import ./inputs
import ./mailing
import ./marks
import ./match_keys
import ./merges
import ./notes
import ./query_names
import ./rekeying
import ./suggestions
import ./sure_duplicates

// Only these five handlers and an import write to a contact's row, whatever routes are added.
claim never uses access.contacts_to_merge except [merges.merge, sure_duplicates.merge_sure]
claim never uses access.contacts_to_opt_in except [mailing.opt_back_in]

claim never uses access.contacts_to_write except [
  contacts.add_contact,
  mailing.opt_out,
  imports.import_file,
]

// Only these three write to an account, so no later route makes a token that has lost its
// ancestors.
claim never uses access.accounts_to_manage except [
  accounts.add_account,
  accounts.replace_token,
  accounts.revoke_token,
]

fn add_routes(edit router: http.Router<access.Bearer>) {
  // Only the health check runs for someone who isn't signed in.
  claim before http.Router.adds(_, route, _) {
    route.entry is :credential | :staff or route.text == "GET /healthz"
  }

  // Only a manager merges, opts someone back in, or changes the team.
  claim before http.Router.adds(_, route, _) {
    if route.text is "POST /contacts/:id/merge" | "POST /duplicates/merge"
        | "DELETE /contacts/:id/opt-out" | "POST /accounts" | "POST /accounts/:id/token"
        | "DELETE /accounts/:id/token" {
      route.entry is :staff
    }
  }

  accounts.add_routes(edit router)
  companies.add_routes(edit router)
  contacts.add_routes(edit router)
  contact_list.add_routes(edit router)
  imports.add_routes(edit router)
  merges.add_routes(edit router)
  sure_duplicates.add_routes(edit router)
  mailing.add_routes(edit router)
  marks.add_routes(edit router)
  deals.add_routes(edit router)
  notes.add_routes(edit router)
  suggestions.add_routes(edit router)
  router.health("/healthz", () => true)
}

// HOSTS lists the names that the server answers to, and DATABASE_URL names the database.
pub fn main() {
  system.private_file_modes()  // so that this machine's other users can't read what it saves
  host = settings.host("HOST") else "127.0.0.1"
  port = settings.port("PORT") else 8080
  admin_token = Keys.get("ADMIN_TOKEN") else fail config.invalid("ADMIN_TOKEN", "it isn't set")
  if not keys.has_min_size(admin_token, 16) {
    fail config.invalid("ADMIN_TOKEN", "it's under 16 bytes, so it could be guessed")
  }

  home_country: match_keys.CountryCode = settings.int("PHONE_COUNTRY_CODE", 1, 999) else 1
  http_config = http.Config { max_body: inputs.max_body, staff_role: Int(Role.manager) }

  // Check the settings first, since a migration can't be undone.
  http_config.validate(host)

  // Transactions behave as if they ran one at a time, across all copies of the server. So what a
  // handler has checked is still true when it commits.
  var opened = db.open_from_settings(db.all_serializable())

  // A large import takes seconds, and would lose to each quick write in turn if they didn't wait.
  opened.max_write_pause = 10s
  opened.migrate<database.Migrations>()
  with Db = opened { rekeying.update_name_keys() }

  // Up to four cores serve requests. They share what's created above, and the database's
  // connections.
  cores.each(config.core_count(port), _ => {
    with Db = opened, settings.Given = settings.give(details.Home { country: home_country }) {
      http.serve(
        host,
        port,
        http_config,
        request => access.sign_in(request, admin_token),
        http.json_errors,
        add_routes,
        order: query_names.KnownNamesOnly {},
      )
    }
  })
}
