// No route should be able to break these rules, so the tests send statements of their own.
import keys
import sql
import server/scenarios
import server/test_db
import ./team { add_contact, admin, with_server }

with scenarios
with Keys, keys.KeyChecks = team.server_keys()

// Returns the failure's details, or none if the statement is committed.
fn refusal(statement: sql.Statement) -> Text? {
  with db.Pool = db.new_pool(), db.Db = test_db.of_scene() {
    db.transaction(tx => tx.execute(statement)) catch e { return "{e.detail()}" }
  }

  none
}

fn is_refused_by(rule: Str, statement: sql.Statement) -> Bool {
  refusal(statement) is some(why) and why.contains(rule)
}

test "the database itself refuses a write that breaks a rule" {
  with_server(() => {
    for _ in 1..=4 { _ = add_contact(admin(), `"name":"Pat","opted_out":true`) }
    _ = team.mark_different(admin(), 1, 2)
    _ = team.add_deal(admin(), 1, "Pilot")
    _ = team.add_note(admin(), 1, "Call back")
    expect refusal("update contact set merged_into = 3 where id = 1") is none

    expect is_refused_by("different_people", "update contact set merged_into = 3 where id = 2")
    expect is_refused_by("different_people", "insert into difference values (1, 3, 1, now())")
    expect is_refused_by("difference_is_final", "update difference set second_id = 4")
    expect is_refused_by("difference_is_kept", "delete from difference")
    expect is_refused_by("survivor_is_not", "update contact set merged_into = 1 where id = 4")
    expect is_refused_by("survivor_is_not", "update contact set merged_into = 4 where id = 3")
    expect is_refused_by(
      "merge_keeps_opt_out",
      "update contact set merged_into = 3, opted_out = false where id = 4",
    )
    expect is_refused_by("deal_is_kept", "delete from deal")
    expect is_refused_by("note_is_kept", "delete from note")
    expect is_refused_by("value_is_final", "update field_value set source = 'phone_call'")
  })
}
