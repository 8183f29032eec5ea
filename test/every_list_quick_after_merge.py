#!/usr/bin/env python3
"""Times every list and page in a book that's mostly one merged person, however Postgres plans them."""
import os

from servers import call, expect_quick, insert_values, run, sql, start, stop

# slow/full_size.sh tries other books. OPTED_OUT is a condition on a contact's number.
GROUP_SIZE = int(os.environ.get("GROUP_SIZE", 20_000))
BOOK_SIZE = GROUP_SIZE + int(os.environ.get("OTHERS", 400))
OPTED_OUT = os.environ.get("OPTED_OUT", f"n > {GROUP_SIZE} and n % 50 = 0")

ANALYZE = "analyze contact, field_value, deal, note, difference"


def expect_all_quick():
    paths = ["/contacts", "/contacts?opted_out=false", "/contacts?opted_out=true", "/contacts?search=user",
             "/deals", "/duplicates", "/duplicates?field=email"]
    paths += [f"/contacts/{id}{part}" for id in [1, BOOK_SIZE]
              for part in ["", "/values", "/notes", "/duplicates", "/different-from"]]
    for path in paths:
        expect_quick("GET", path, tries=7, seconds=3)
    contact = {"source": "web_form", "email": "test@example.com"}
    expect_quick("POST", "/contacts", contact, status=201, tries=7, seconds=3)


def merge():
    values = f"""
        select id, field, text, text from contact, lateral (values
          ('name', case when id <= {GROUP_SIZE} then 'test user' else 'lee' || id || ' pat' end),
          ('email', case when id <= {GROUP_SIZE} then 'test@example.com' else id || '@x.org' end)
        ) typed (field, text)
        """
    sql(f"""
        alter table contact set (autovacuum_enabled = false);
        insert into contact (opted_out) select {OPTED_OUT} from generate_series(1, {BOOK_SIZE}) n;
        {insert_values(values)};
        insert into deal (contact_id, title, amount_cents, stage, added_by, added_at)
          select id, 'Pilot', 1, 'open', 1, now() from contact where id % 10 = 0;
        insert into note (contact_id, text, added_by, added_at)
          select id, 'Called', 1, now() from contact where id % 10 = 0;
        insert into difference
          select id - {GROUP_SIZE}, id, 1, now() from contact where id > {GROUP_SIZE} and id % 10 = 0;
        {ANALYZE};
        """)
    [merged] = call("POST", "/duplicates/merge", {"preview": False})["merges"]
    assert len(merged["duplicate_ids"]) == GROUP_SIZE - 1


def before_postgres_has_noticed():
    expect_all_quick()


def once_it_has():
    stop()
    sql(ANALYZE)
    start()
    expect_all_quick()


run(merge, before_postgres_has_noticed, once_it_has)
