stet 55 sha384:26ddffcae810c9e652173bd82c143449b901fbec22662ef3d37be99e9c436ea6b13803723d2f2c6d0cbd96cded67af8a

// All that this program may access. If its code needs more, stet check says what to add.
limits src/main.stet
  may listen on ($HOST or 127.0.0.1):($PORT or 8080)
  may connect to $DATABASE_URL

  // One file says which rows a statement can reach. Plain SQL can reach any.
  only src/access may use server/tables
  only src/contacts, src/import_tables, src/mailing may use src/access.contacts_to_write
  only src/mailing may use src/access.contacts_to_opt_in
  only src/merges may use src/access.contacts_to_merge
  only src/merges, src/sure_duplicates may use src/merges.save
  only src/deals may use src/access.deals
  only src/import_tables, src/notes may use src/access.notes
  only src/rekeying may use src/access.names_to_rekey
  only src/main may use src/rekeying.stet
  nobody may use db.unchecked

  // These callers are only checked as a request's headers arrive, so a revoked token can outlast
  // that. A handler takes a Member or a Manager, which is checked again in its transaction.
  nobody may use http.SignedIn.admit, http.Staff.admit
