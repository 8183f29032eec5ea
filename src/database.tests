// No route should be able to break these rules, so the tests send statements of their own.
import keys
import sql
import server/scenarios
import server/test_db
import ./main
import ./match_keys
import ./team { add_contact, admin, with_server }

with scenarios
with Keys, keys.KeyChecks = team.server_keys()

// Returns the failure's details, or none if the statements are committed.
fn refusal(statement: sql.Statement, then: sql.Statement? = none) -> Text? {
  with db.Pool = db.new_pool(), db.Db = test_db.of_scene() {
    db.transaction(tx => {
      tx.execute(statement)
      if then is some(second) { tx.execute(second) }
    }) catch e {
      return "{e.detail()}"
    }
  }

  none
}

fn is_refused_by(rule: Str, statement: sql.Statement, then: sql.Statement? = none) -> Bool {
  refusal(statement, then) is some(why) and why.contains(rule)
}

test "the database itself refuses a write that breaks a rule" {
  with_server(() => {
    team.add_copies(admin(), 4, `"name":"Pat","opted_out":true`)
    _ = team.mark_different(admin(), 1, 2)
    _ = team.add_deal(admin(), 1, "Pilot")
    _ = team.add_note(admin(), 1, "Call back")
    expect refusal("update contact set merged_into = 3 where id = 1") is none

    expect is_refused_by("different_people", "update contact set merged_into = 3 where id = 2")
    expect is_refused_by("different_people", "insert into difference values (1, 3, 1, now())")
    expect is_refused_by("difference_is_final", "update difference set second_id = 4")
    expect is_refused_by("difference_is_kept", "delete from difference")
    expect is_refused_by("survivor_is_not", "update contact set merged_into = 1 where id = 4")
    expect is_refused_by("survivor_is_not", "update contact set merged_into = 4 where id = 3")
    expect is_refused_by(
      "merge_keeps_opt_out",
      "update contact set merged_into = 3, opted_out = false where id = 4",
    )
    expect is_refused_by("deal_is_kept", "delete from deal")
    expect is_refused_by("note_is_kept", "delete from note")
    expect is_refused_by("value_is_final", "update field_value set source = 'phone_call'")
  })
}

// Contact 2 has opted out, has a deal and a note, and is merged into 1. The others stand alone.
fn with_merged_pair(scene: fn()) {
  with_server(() => {
    team.add_pats(4, opted_out_id: 2)
    _ = team.add_deal(admin(), 2, "Pilot")
    _ = team.add_note(admin(), 2, "Call back")
    expect team.merge(admin(), 1, [2]).status() == 200
    scene()
  })
}

test "no write takes a merged contact, a deal or a note away from its survivor" {
  with_merged_pair(() => {
    expect is_refused_by("merge_is_final", "update contact set merged_into = 3 where id = 2")
    expect is_refused_by("merge_is_final", "update contact set merged_into = null where id = 2")
    expect is_refused_by("merge_is_final", "update contact set merged_into = id + 2 where id <= 2")
    expect is_refused_by(
      "merge_is_final",
      "update contact set merged_into = nullif(2, id) where id <= 2",
    )
    expect is_refused_by("deal_stays", "update deal set contact_id = 3")
    expect is_refused_by("note_is_final", "update note set contact_id = 3")

    // The whole person can still be merged into someone else.
    page = team.merge(admin(), 3, [1])
    expect page.json_at("opted_out") == "true" and page.int_at("deals.size") == 1
    expect admin().get("/contacts/3/notes").int_at("items.size") == 1
  })
}

test "one transaction may merge the same person twice" {
  with_merged_pair(() => {
    first: sql.Statement = "update contact set merged_into = 3 where survivor_id = 1"
    expect refusal(first, then: "update contact set merged_into = 4 where survivor_id = 3") is none
    expect admin().get("/contacts/2").int_at("id") == 4
  })
}

test "a contact that has nothing left but its opt-out can't be deleted" {
  with_merged_pair(() => {
    _ = admin().put("/contacts/3/opt-out", "")
    _ = team.merge(admin(), 4, [3])
    expect admin().delete("/contacts/4/values/3").status() == 204
    expect is_refused_by("contact_is_kept", "delete from contact where id = 3")
    expect is_refused_by("merge_is_final", "update contact set id = 9 where id = 3")
  })
}

test "a merge can't drop a duplicate's opt-out in a second statement" {
  with_merged_pair(() => {
    merge: sql.Statement = "update contact set merged_into = 3 where survivor_id = 1"
    opt_in: sql.Statement = "update contact set opted_out = false where id = 2"
    expect is_refused_by("opt_out_outlasts_merge", merge, then: opt_in)
    expect is_refused_by("opt_out_outlasts_merge", opt_in, then: merge)
  })
}

test "no part of a name can be edited but its key" {
  with_merged_pair(() => {
    _ = team.hire("ann")
    for statement in edits_of_a_name() { expect is_refused_by("value_is_final", statement) }
  })
}

fn edits_of_a_name() -> List<sql.Statement> {
  [
    "update field_value set id = id + 10",
    "update field_value set contact_id = 1",
    "update field_value set field = 'title'",
    "update field_value set text = 'Al'",
    "update field_value set source = 'other'",
    "update field_value set trust = 'confirmed'",
    "update field_value set collected_at = collected_at - interval '1 day'",
    "update field_value set added_by = 2",
  ]
}

test "a company can't be renamed or deleted" {
  with_server(() => {
    _ = team.add_company(admin(), "Acme")
    expect is_refused_by("company_is_final", "update company set name = 'Other'")
    expect is_refused_by("company_is_kept", "delete from company")
  })
}

// ## Migrations

// Starts the server on a database as the first release left it.
fn with_old_rows(inserts: [Sql], scene: fn()) {
  test_db.run(main.main, Migrations.steps[..first_release_steps], inserts: inserts, scene)
}

const first_release_steps = 19

test "a phone that was stored with a zero after its country code gets today's key" {
  // Each start that a number can have, with a zero in each place after it.
  old_phones: Sql = """
    insert into contact default values;
    insert into field_value
      (contact_id, field, text, match_key, source, trust, collected_at, added_by)
    select 1, 'phone', phone, phone, 'other', 'imported', now(), 1 from (
      select '+' || lpad(n::text, 3, '0') || ending as phone
      from generate_series(0, 999) n, unnest(array['02079460', '2079460x10']) ending) phones
    """
  with_old_rows([old_phones], () => {
    rows = test_db.rows("select text, match_key from field_value order by id")
    expect rows.size == 2_000
    for row in rows {
      expect row[1] == match_keys.of_phone(row[0] else "", home: 1)
    }

    new = add_contact(admin(), `"phone":"+44 207 9460 x10"`)
    expect admin().get("/contacts/{new}/duplicates").int_at("items.size") == 1
    expect is_refused_by("value_is_final", "update field_value set match_key = null")
  })
}

test "a name that was stored with a middle initial in another alphabet gets today's key" {
  old_names: Sql = """
    insert into contact default values;
    insert into field_value
      (contact_id, field, text, match_key, source, trust, collected_at, added_by)
    select 1, 'name', name, name, 'other', 'imported', now(), 1
    from unnest(array['а б иван петров я', 'иван п петров', 'п петров', 'j smith', '김 민 수']) name
    """
  with_old_rows([old_names], () => {
    keys = test_db.rows("select match_key from field_value order by id").map(row => row[0] else "")
    expect keys == ["иван петров", "иван петров", "п петров", "j smith", "김 민 수"]
    expect keys.all(key => match_keys.of_name(key) == key)
  })
}

test "a token that was stored for the admin stops working, and others don't" {
  old_tokens: Sql = """
    update account set token_hash = sha256('a second admin token') where id = 1;
    insert into account (name, role, token_hash) values ('Ann', 'rep', sha256('the token of a rep'))
    """
  with_old_rows([old_tokens], () => {
    expect team.with_token("eve", "a second admin token").get("/accounts").status() == 401
    expect team.with_token("ann", "the token of a rep").get("/accounts").status() == 200
    expect is_refused_by("admin_has_no_stored", "update account set token_hash = 'x' where id = 1")
  })
}

test "a token from before descent was recorded descends from no account's, and can have heirs" {
  old_tokens: Sql = """
    insert into account (name, role, token_hash) values
      ('Meg', 'manager', sha256('the token of Meg')), ('Bo', 'manager', sha256('the token of Bo')),
      ('Ann', 'rep', null)
    """
  with_old_rows([old_tokens], () => {
    meg = team.with_token("meg", "the token of Meg")
    ann = team.with_token("ann", meg.post("/accounts/4/token", "").text_at("token"))
    expect admin().post("/accounts/2/token", "").status() == 201
    expect ann.get("/accounts").status() == 200

    expect admin().delete("/accounts/2/token").status() == 204
    expect ann.get("/accounts").status() == 401
    expect team.with_token("bo", "the token of Bo").get("/accounts").status() == 200
  })
}

test "a name that was stored with a Coptic capital matches the same name today" {
  old_name: Sql = """
    insert into contact default values;
    insert into field_value
      (contact_id, field, text, match_key, source, trust, collected_at, added_by)
    values (1, 'name', 'Ϣenouda Aziz', 'aziz Ϣenouda', 'other', 'imported', now(), 1)
    """
  with_old_rows([old_name], () => {
    new = add_contact(admin(), `"name":"Ϣenouda Aziz"`)
    expect admin().get("/contacts/{new}/duplicates").int_at("items.size") == 1
  })
}

test "whatever key a name was stored with, it has today's once the server has started" {
  old_values: Sql = """
    insert into contact default values;
    insert into field_value
      (contact_id, field, text, match_key, source, trust, collected_at, added_by)
    select 1, field, text, key, 'other', 'imported', now(), 1
    from generate_series(1, 150), unnest(array['name', 'title']) field,
      unnest(array['Pat Lee', 'ᏣᎳᎩ Ross', 'Ali ٣ Hassan', 'Anna Æ. Berg', '?']) text,
      unnest(array['lee pat', 'ali hassan ٣', null]) key
    """
  with_old_rows([old_values], () => {
    names = test_db.rows("select text, match_key from field_value where field = 'name'")
    expect names.size == 2_250
    for row in names { expect row[1] == match_keys.of_name(row[0] else "") }
    expect test_db.rows(
      "select id from field_value where field = 'title' and match_key = 'lee pat'"
    ).size == 750
  })
}

test "an email that was stored in curly quotes is still shown, listed and merged" {
  old_people: Sql = """
    insert into contact select from generate_series(1, 3);
    insert into field_value
      (contact_id, field, text, match_key, source, trust, collected_at, added_by)
    select id, field, text, text, 'other', 'imported', now(), 1
    from contact, (values ('name', 'pat'), ('email', '“pat@example.com”')) typed (field, text)
    """
  with_old_rows([old_people], () => {
    expect admin().get("/contacts/1").text_at("email.text") == "“pat@example.com”"
    expect admin().get("/contacts?opted_out=false").int_at("items.size") == 3
    expect team.merge(admin(), 2, [3]).status() == 200
    expect team.merge_sure(admin()).json_at("merges") == `[{"survivor_id":1,"duplicate_ids":[2]}]`
    expect admin().get("/contacts/3").text_at("email.text") == "“pat@example.com”"
  })
}

test "a book that was merged before is planned for with one contact to a person" {
  old_group: Sql = """
    insert into contact (merged_into) select nullif(1, n) from generate_series(1, 50) n;
    analyze contact
    """
  with_old_rows([old_group], () => {
    rows = test_db.rows("select n_distinct::int from pg_stats where attname = 'survivor_id'")
    expect rows.map(row => row[0] else "") == ["-1"]
  })
}
