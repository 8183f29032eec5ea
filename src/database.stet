// The tables, and the rules that the database keeps whichever route writes to it.
import server/db
import server/db_rules
import server/idempotency_sql

pub type Migrations {}

// At startup the server runs any of these that it hasn't run before. To change a table, add a step
// at the end, and never edit one that has run.
pub Migrations is db.Schema {
  steps = [
    db.app_id("d74e68428bc1357a"),
    idempotency_sql.create_table,
    db.step(
      "create_account",
      """
        create table account (
          id bigserial primary key,
          name text not null,
          role text not null check (role in ('rep', 'manager')),
          token_hash bytea unique);
        insert into account (name, role) values ('admin', 'manager')
        """,
    ),
    db.step(
      "create_company",
      "create table company (id bigserial primary key, name text not null)",
    ),
    db.step(
      "create_contact",
      """
        create table contact (id bigserial primary key);
        create table field_value (
          id bigserial primary key,
          contact_id bigint not null references contact,
          field text not null,
          text text,
          company_id bigint references company,
          match_key text,
          source text not null,
          trust text not null,
          collected_at timestamptz not null,
          added_by bigint not null references account,
          check ((field = 'company') = (company_id is not null)),
          check ((field = 'company') = (text is null)));
        create index value_by_contact on field_value (contact_id)
        """,
    ),
    db_rules.on_update("value_is_final", "field_value", "false"),
    // A merged contact keeps its row. All the rows of one person have the same survivor_id.
    db.step(
      "add_merging",
      """
        alter table contact
          add merged_into bigint references contact check (merged_into <> id),
          add merged_at timestamptz,
          add merged_by bigint references account,
          add survivor_id bigint not null generated always as (coalesce(merged_into, id)) stored;
        create index contact_by_survivor on contact (survivor_id)
        """,
    ),
    db_rules.always(
      "survivor_is_not_merged",
      "contact",
      "exists (select 1 from contact s where s.id = contact.survivor_id and s.merged_into is null)",
    ),
    db.step("add_opt_out", "alter table contact add opted_out boolean not null default false"),
    db_rules.on_update(
      "merge_keeps_opt_out",
      "contact",
      "new.survivor_id = old.survivor_id or new.opted_out = old.opted_out",
    ),
    db.step(
      "create_difference",
      """
        create table difference (
          first_id bigint not null references contact,
          second_id bigint not null references contact,
          marked_by bigint not null references account,
          marked_at timestamptz not null,
          primary key (first_id, second_id),
          check (first_id < second_id));
        create index difference_by_second on difference (second_id)
        """,
    ),
    db_rules.always(
      "different_people_stay_apart",
      "difference",
      """
        (select a.survivor_id from contact a where a.id = difference.first_id)
          <> (select b.survivor_id from contact b where b.id = difference.second_id)
        """,
    ),
    db_rules.on_update("difference_is_final", "difference", "false"),
    db_rules.on_delete("difference_is_kept", "difference", "false"),
    db.step(
      "create_deal",
      """
        create table deal (
          id bigserial primary key,
          contact_id bigint not null references contact,
          title text not null,
          amount_cents bigint not null check (amount_cents >= 0),
          stage text not null,
          company_id bigint references company,
          added_by bigint not null references account,
          added_at timestamptz not null);
        create index deal_by_contact on deal (contact_id, id);
        create index deal_by_company on deal (company_id, id)
        """,
    ),
    db_rules.on_delete("deal_is_kept", "deal", "false"),
    db.step(
      "create_note",
      """
        create table note (
          id bigserial primary key,
          contact_id bigint not null references contact,
          text text not null,
          added_by bigint not null references account,
          added_at timestamptz not null);
        create index note_by_contact on note (contact_id, id)
        """,
    ),
    db_rules.on_delete("note_is_kept", "note", "false"),
    db.step(
      "index_match_keys",
      "create index value_by_key on field_value (field, match_key) where match_key is not null",
    ),
    // A merged contact stays merged, and only moves when its survivor does. With the rules after
    // it, that keeps every opt-out, deal and note with its person.
    db_rules.on_update(
      "merge_is_final",
      "contact",
      """
        new.id = old.id and (old.merged_into is null
          or (select c.merged_into from contact c where c.id = old.id)
            = (select s.survivor_id from contact s where s.id = old.merged_into))
        """,
    ),
    db_rules.on_delete("contact_is_kept", "contact", "false"),
    db_rules.on_update("deal_stays", "deal", "new.contact_id = old.contact_id"),
    db_rules.on_update("note_is_final", "note", "false"),
    // merge_keeps_opt_out looks at one statement, and this at the whole transaction.
    db_rules.on_update(
      "opt_out_outlasts_merge",
      "contact",
      """
        not old.opted_out or exists (
          select 1 from contact c
          where c.id = old.id and (c.opted_out or c.survivor_id = old.survivor_id))
        """,
    ),
    db_rules.on_update("company_is_final", "company", "false"),
    db_rules.on_delete("company_is_kept", "company", "false"),
    // Brings the stored keys up to date with match_keys.
    db_rules.drop("value_is_final"),
    db.step(
      "rekey_trunk_zeros",
      """
        update field_value set match_key = regexp_replace(match_key, '(?x) ^([+](
            [17] | 2[07] | 3[0-469] | 4[013-9] | 5[1-8] | 6[0-6] | 8[1246] | 9[0-58]
            | (0[0-9] | 2[1-689] | 3[578] | 42 | 5[09] | 6[7-9] | 8[035789] | 9[679]) [0-9]
          )) 0+', '\\1')
        where field = 'phone' and match_key ~ '^[+][0-9][0-9]?[0-9]?0'
        """,
    ),
    db.step(
      "rekey_initials",
      """
        update field_value set match_key = shorter.key from (
          select id, trim(regexp_replace(' ' || match_key, ' [a-z\\u00c0-\\u06ff](?= |$)', '', 'g')) as key
          from field_value where field = 'name') shorter
        where shorter.id = field_value.id and shorter.key <> match_key and shorter.key like '% %'
        """,
    ),
    db_rules.on_update("value_is_final_again", "field_value", "false"),
    // A stored token for the admin would outlast a change of ADMIN_TOKEN.
    db.step(
      "admin_has_no_stored_token",
      """
        update account set token_hash = null where id = 1;
        alter table account add constraint admin_has_no_stored_token
          check (id <> 1 or token_hash is null)
        """,
    ),
    // Only a name's key may change, which src/rekeying keeps up to date.
    db_rules.on_update(
      "value_is_final_but_for_name_key",
      "field_value",
      """
        old.field = 'name' and new.field = old.field and new.id = old.id
          and new.contact_id = old.contact_id and new.text = old.text and new.source = old.source
          and new.trust = old.trust and new.collected_at = old.collected_at
          and new.added_by = old.added_by
        """,
    ),
    db_rules.drop("value_is_final_again"),
    // The accounts of all the tokens that this account's token descends from. Those that were made
    // before this step descend from ADMIN_TOKEN alone.
    db.step(
      "add_token_ancestors",
      "alter table account add token_ancestors bigint[] not null default array[1]",
    ),
    // Most people have one contact. After a large merge Postgres would go by the average instead,
    // and `GET /duplicates` would read all the values again for each person.
    db.step(
      "plan_for_one_contact_each",
      """
        alter table contact alter survivor_id set (n_distinct = -1);
        do $$ begin
          if exists (select 1 from contact where merged_into is not null) then analyze contact; end if;
        end $$
        """,
    ).ignorable(),
    // Finds a person's opt-out without going through all of their contacts.
    db.step(
      "index_opt_outs",
      "create index concurrently if not exists contact_by_person on contact (survivor_id, opted_out)",
    ),
    db.step("drop_index_by_survivor", "drop index concurrently if exists contact_by_survivor")
      .ignorable(),
  ]
}
