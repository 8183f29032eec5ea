#!/usr/bin/env python3
"""Merges the sure duplicates of large books, on two copies of the built server."""
import itertools
import os
from concurrent.futures import ThreadPoolExecutor

from servers import PORTS, add_contact, call, insert_values, run, sql, timed

BOOK_SIZE = int(os.environ.get("BOOK_SIZE", 20_000))  # slow/full_size.sh sets it.
new_ids = itertools.count(1)


def add_people(people):
    """Each is a list of names and a list of emails, which are their own keys. Returns their ids."""
    ids, rows = [], []
    for (names, emails), id in zip(people, new_ids):
        ids.append(id)
        rows += [f"{id}\tname\t{name}\n" for name in names] + [f"{id}\temail\t{email}\n" for email in emails]
    sql(f"""
        create temporary table sent (contact_id bigint, field text, text text);
        copy sent from stdin;\n{"".join(rows)}\\.
        insert into contact (id) select distinct contact_id from sent order by 1;
        {insert_values("select contact_id, field, text, text from sent")};
        """)
    return ids


def merge_sure(preview=False, port=None):
    reply = timed("POST", "/duplicates/merge", {"preview": preview}, port)
    return [[merge["survivor_id"], *merge["duplicate_ids"]] for merge in reply["merges"]]


def expect_saved(groups):
    pairs = [(id, group[0]) for group in groups for id in group[1:]]
    sql(f"""do $$ begin assert not exists (
        values {",".join(map(str, pairs))} except select id, merged_into from contact); end $$""")


def expect_merges(groups):
    assert merge_sure(preview=True) == groups
    assert merge_sure() == groups
    expect_saved(groups)
    assert merge_sure() == []


def test_users():
    """Half of the book is one person, and the other half share an address."""
    same = add_people([(["test user"], ["test@example.com"])] * 5_000)
    add_people((([f"lee{n} pat"], ["none@none.com"]) for n in range(5_000)))
    expect_merges([same])

    listed, after = 0, ""
    while after is not None:
        page = call("GET", f"/contacts?after={after}")
        listed, after = listed + len(page["items"]), page.get("next")
    assert listed == 5_001


def long_chain():
    """Each person is only sure with the one before and the one after."""
    expect_merges([add_people(([f"link{n}", f"link{n + 1}"], ["chain@x.org"]) for n in range(5_000))])


def many_values():
    """Two people share 5,000 names and 5,000 addresses."""
    expect_merges([add_people([([f"alias{n}" for n in range(5_000)], [f"a{n}@x.org" for n in range(5_000)])] * 2)])


def clashes():
    """In each crowd of 5,000, one person has 5,000 sets of initials. In the second, another has one too."""
    def crowd(email, last_name):
        initialed = [f"jo {' '.join(letters)} day" for letters in itertools.product("abcdefghijklmnopqr", repeat=3)]
        return add_people([(initialed[:5_000], [email])] + [(["ms jo day"], [email])] * 4_998 + [([last_name], [email])])

    clear = crowd("jo@x.org", "mrs jo day")
    crowd("day@x.org", "jo z day")
    sql("update field_value set match_key = 'day jo' where field = 'name' and text like '%jo %day'")
    expect_merges([clear])


def busy_book():
    """Two managers call at once, while reps write. Besides the sure groups, 100 have a mark inside."""
    def customers(count):
        return add_people(([f"wu{n % 10_000}"], [f"c{n}@x.org"]) for n in range(count))

    sure, linked = BOOK_SIZE // 40, BOOK_SIZE // 40 + 100
    groups = [list(ids) for ids in zip(customers(BOOK_SIZE - 2 * linked), customers(linked), customers(linked))]
    marks = [group[1:] for group in groups[sure:]] + [(a[0], b[0]) for a, b in zip(groups, groups[1:])]
    sql(f"""
        insert into difference values {",".join(f"({a}, {b}, 1, now())" for a, b in marks)};
        alter sequence contact_id_seq restart 1000000;
        """)
    groups = groups[:sure]
    assert merge_sure(preview=True) == groups

    opted_out = []
    with ThreadPoolExecutor(2) as callers:
        both = [callers.submit(merge_sure, port=port) for port in PORTS]
        for survivor, duplicate, _ in itertools.takewhile(lambda _: not all(c.done() for c in both), groups):
            add_contact(name="Di Ray", email=f"di{survivor}@x.org")
            call("PUT", f"/contacts/{duplicate}/opt-out")
            opted_out.append(survivor)
    assert sorted(reply.result() for reply in both) == [[], groups]
    expect_saved(groups)
    assert all(call("GET", f"/contacts/{id}")["opted_out"] for id in opted_out)


def crowds():
    """Each crowd shares its name with a second and its address with a third."""
    groups = [add_people([([name], [email])] * (BOOK_SIZE // 8))
              for name in ["al roe", "bo roe"] for email in ["no@x.org", "na@x.org"]]
    assert merge_sure(preview=True) == groups


run(test_users, long_chain, many_values, clashes, busy_book, crowds)
