#!/usr/bin/env python3
"""Sends the largest imports to two copies of the built server, and races them."""
import os
from concurrent.futures import ThreadPoolExecutor

from servers import PORTS, add_contact, run, send, sql, timed

BOOK_SIZE = int(os.environ.get("BOOK_SIZE", 15_000))  # slow/full_size.sh sets it.
PATH = "/imports?source=trade_show&collected_at=2026-06-01T00:00:00Z"


def counts(file, port=None):
    reply = timed("POST", PATH, file.encode(), port)
    return {outcome: count for outcome, count in reply["counts"].items() if count}


def badges(numbers):
    return "name,email,phone,title,company,note,opted_out\n" + "".join(
        f"Pat Lee{n},p{n}@x.org,{4150000000 + n},Buyer,SOCIETE {n},Badge {n},{n % 2}\n" for n in numbers)


def expect_rows(table, count):
    sql(f"do $$ begin assert (select count(*) from {table}) = {count}; end $$")


def first_import():
    """Two reps send an empty book the same file at once."""
    assert send("POST", PATH, badges(range(5_001)).encode())[0] == 413
    expect_rows("contact", 0)
    with ThreadPoolExecutor(2) as callers:
        both = list(callers.map(counts, [badges(range(5_000))] * 2, PORTS))
    assert {"added": 5_000} in both and {"unchanged": 5_000} in both, both
    for table, count in [("contact", 5_000), ("field_value", 25_000), ("company", 5_000), ("note", 5_000)]:
        expect_rows(table, count)
    assert timed("GET", "/duplicates")["items"] == []
    for card in timed("GET", "/contacts?opted_out=false")["items"]:
        n = int(card["name"]["text"].removeprefix("Pat Lee"))
        assert n % 2 == 0 and card["company"]["text"] == f"SOCIETE {n}"


def large_book():
    """Half of a file is already in a large book, which other reps are adding to."""
    for start in range(5_000, BOOK_SIZE, 5_000):
        assert counts("name,email,phone,company\n" + "".join(
            f"Pat Lee{n},p{n}@x.org,212 555 0000,Société {n}\n" for n in range(start, start + 5_000)
        )) == {"added": 5_000}

    file = badges(range(BOOK_SIZE - 2_500, BOOK_SIZE + 2_500))
    with ThreadPoolExecutor(1) as callers:
        first = callers.submit(counts, file)
        while not first.done():
            add_contact(name="Di Ray", email="di@x.org")
    assert first.result() == {"added": 2_500, "updated": 2_500}
    assert counts(file) == {"unchanged": 5_000}
    expect_rows("company", BOOK_SIZE + 2_500)
    assert len(timed("GET", "/duplicates")["items"]) == 100

    # Most of the book shares this switchboard.
    file = "name,phone\n" + "".join(f"Pat Lee{n},212.555.0000\n" for n in range(5_000, 10_000))
    assert counts(file) == {"updated": 5_000}


def largest_files():
    notes = "email,note\n" + "".join(f"n@x.org,{n:064000}\n" for n in range(32))
    assert send("POST", PATH, notes.ljust((2 << 20) + 1).encode())[0] == 413
    assert counts(notes.ljust(2 << 20)) == {"added": 1, "updated": 31}
    assert counts("name\n".ljust(2 << 20, ",")) == {}

    # This name grows elevenfold when it's normalized.
    name = "\ufdfa" * 134
    assert counts("name,email\n" + "".join(f"{name},q{n}@x.org\n" for n in range(5_000))) == {"added": 5_000}

    # Each of the later rows fits all of the earlier ones.
    half = BOOK_SIZE // 80
    named = "".join(f"Al Roe{n},info@x.org\n" for n in range(half))
    assert counts("name,email\n" + named + ",info@x.org\n" * half) == {"added": half, "ambiguous": half}


run(first_import, large_book, largest_files)
