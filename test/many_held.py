#!/usr/bin/env python3
"""Asks for the mailing list when tens of thousands of people in a row are held."""
from servers import call, expect_quick, insert_values, run, sql


def long_run_of_held():
    """The mailing list reads on past a long run of people who are held."""
    first, last = 30_000, 69_999
    # The first 10,000 opt out, and the next 10,000 have their addresses. The rest share one address,
    # and the last of those has opted out.
    emails = f"""
        select n, 'email', address, address from (
          select n, case when n < {first} + 20000 then n % 10000 else -1 end || '@expo.com' as address
          from generate_series({first}, {last}) n) badges
        """
    sql(f"""
        insert into contact (id, opted_out)
          select n, n < {first} + 10000 or n = {last} from generate_series({first}, {last}) n;
        {insert_values(emails)};
        insert into contact (id) values ({last + 1});
        analyze contact, field_value;
        """)
    page = call("GET", "/contacts?opted_out=false")
    assert [card["id"] for card in page["items"]] == [last + 1] and not page.get("next")
    assert call("GET", "/contacts?opted_out=false&search=expo")["items"] == []
    assert call("GET", f"/contacts/{first + 10_007}")["mail_held_by"] == first + 7
    assert call("GET", f"/contacts/{last - 1}")["mail_held_by"] == last


def held_by_a_large_merge():
    """Each of a long run of people has another of the addresses of one merged person, who has opted out."""
    first, size = 100_000, 20_000
    address = f"id % {size} || '@fair.com'"
    emails = f"select id, 'email', {address}, {address} from contact where id >= {first}"
    sql(f"""
        insert into contact (id, opted_out)
          select n, n = {first + size - 1} from generate_series({first}, {first + 2 * size - 1}) n;
        {insert_values(emails)};
        analyze contact, field_value;
        """)
    for start in range(first + 1, first + size, 9_000):
        ids = range(start, min(start + 9_000, first + size))
        call("POST", f"/contacts/{first}/merge", {"duplicate_ids": list(ids)})
    expect_quick("GET", "/contacts?opted_out=false&search=fair", tries=2, seconds=8)


run(long_run_of_held, held_by_a_large_merge)
