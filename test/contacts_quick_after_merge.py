#!/usr/bin/env python3
"""Times listing, showing and adding contacts after a large merge, in a book that's mostly other people."""
import os
import time
from concurrent.futures import ThreadPoolExecutor

from servers import add_contact, call, expect_quick, insert_values, run, sql, start, stop

# slow/full_size.sh sets these.
GROUP_SIZE = int(os.environ.get("GROUP_SIZE", 5_000))
BOOK_SIZE = int(os.environ.get("BOOK_SIZE", 10_000))
POSTED = int(os.environ.get("POSTED", 100))  # The rest of the group is copied by SQL, which is quicker.
PAUSE = int(os.environ.get("PAUSE", 0))

TEST_USER = {"source": "web_form", "name": "Test User", "email": "test@example.com"}


def expect_all_quick(survivor):
    for path in ["/contacts?opted_out=false", "/contacts", f"/contacts/{survivor}"]:
        expect_quick("GET", path, tries=12, seconds=2)
    expect_quick("POST", "/contacts", TEST_USER, status=201, tries=12, seconds=2)


def test_users():
    """One person was added over and over, and one in 50 of the others has opted out."""
    with ThreadPoolExecutor(2) as callers:
        list(callers.map(lambda _: add_contact(**TEST_USER), range(POSTED)))
    values = """
        select copies.id, field, text, match_key, collected_at
        from copies, field_value where contact_id = (select min(id) from contact) order by 1
        """
    sql(f"""
        with copies as (insert into contact select from generate_series({POSTED + 1}, {GROUP_SIZE}) returning id)
        {insert_values(values, collected_at="given.collected_at")}
        """)
    for first in range(GROUP_SIZE, BOOK_SIZE, 5_000):
        rows = "".join(f"Pat Lee{n},p{n}@x.org,{n % 50 == 0}\n" for n in range(first, first + 5_000))
        call("POST", "/imports?source=trade_show&collected_at=2026-06-01T00:00:00Z",
             f"name,email,opted_out\n{rows}".encode())
    [merge] = call("POST", "/duplicates/merge", {"preview": False})["merges"]
    assert len(merge["duplicate_ids"]) == GROUP_SIZE - 1
    expect_all_quick(merge["survivor_id"])

    # Postgres does this by itself within about a minute.
    time.sleep(PAUSE)
    sql("analyze contact, field_value")
    expect_all_quick(merge["survivor_id"])

    stop()
    start()
    expect_all_quick(merge["survivor_id"])


run(test_users)
