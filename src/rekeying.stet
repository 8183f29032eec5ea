// Gives each stored name the key that it would get today. Keys are worked out in Stet, so a
// migration can't do this, and an upgrade of Stet's own library may change them too.
import sql { Row }
import server/db
import ./access
import ./match_keys

data StoredName is Row { id: Int, text: Text, match_key: Text? }

// It's safe to stop this partway, and for several copies to run it at once.
pub fn update_name_keys() {
  var after = 0
  loop {
    names = db.all<StoredName>("""
      select id, coalesce(text, '') as text, match_key from {access.names_to_rekey()}
      where id > {after} order by id limit 1000
      """)
    after = names.last()?.id else return
    stale = names.filter(name => name.match_key != match_keys.of_name(name.text))
    if stale.is_empty() { continue }

    db.transaction(tx => {
      for name in stale {
        key = match_keys.of_name(name.text)
        tx.execute("update {access.names_to_rekey()} set match_key = {key} where id = {name.id}")
      }
    })
  }
}
