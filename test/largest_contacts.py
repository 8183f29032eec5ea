#!/usr/bin/env python3
"""Makes one person as large as they can be: by their texts, by a merge by hand, and by their history."""
from servers import add_contact, call, insert_values, run, send, sql


def largest_texts():
    # The second of these grows elevenfold when it's normalized.
    for name in ["".join(chr(0x20000 + 97 * i) for i in range(300)), "\ufdfa" * 300]:
        first, second = add_contact(name=name, title=name), add_contact(name=name)
        assert call("GET", f"/contacts/{first}/duplicates")["items"][0]["other_id"] == second
    assert len(call("POST", f"/contacts/{first}/notes", {"text": "n" * 65_500})["text"]) == 65_500
    assert send("POST", f"/contacts/{first}/notes", {"text": "n" * 65_600})[0] == 413


def largest_merge():
    """Merges as many contacts as a request can name, each with a value and a deal."""
    first, last = 10_000, 20_899
    names = f"select id, 'name', 'Al Diaz', 'al diaz' from contact where id >= {first}"
    sql(f"""
        insert into contact (id, opted_out) select n, n = {last} from generate_series({first}, {last}) n;
        {insert_values(names)};
        insert into deal (contact_id, title, amount_cents, stage, added_by, added_at)
          select id, repeat('t', 300), 1, 'open', 1, now() from contact where id >= {first};
        analyze;
        """)
    # They make 59 million pairs, so none of these lists may work out more than it shows.
    assert len(call("GET", "/duplicates")["items"]) == 100
    assert len(call("GET", f"/duplicates?after={last - 500}.0")["items"]) == 100
    assert call("GET", "/duplicates?field=email")["items"] == []

    page = call("POST", f"/contacts/{first}/merge", {"duplicate_ids": list(range(first + 1, last + 1))})
    assert page["opted_out"] and len(page["deals"]) == last - first + 1
    assert call("GET", f"/contacts/{last}/duplicates")["items"] == []
    assert len(call("GET", "/contacts?search=diaz")["items"]) == 1


def long_history():
    """However much piles up on one person, the lists that everyone shares go on working."""
    busy, quiet = add_contact(name="Bo Busy"), add_contact(name="Cy Quiet")
    titles = f"select {busy}, 'title', rpad(n::text, 300), null, n from generate_series(1, 400000) n"
    sql(f"""
        {insert_values(titles, collected_at="now() - n * interval '1s'")};
        insert into deal (contact_id, title, amount_cents, stage, added_by, added_at)
          select {busy}, repeat('t', 300), 1, 'open', 1, now() from generate_series(1, 200000);
        insert into note (contact_id, text, added_by, added_at)
          select {busy}, repeat('n', 1500), 1, now() from generate_series(1, 200000);
        analyze field_value, deal, note;
        """)
    for query in ["", "?opted_out=false", "?search=u"]:
        listed = {card["id"]: card for card in call("GET", f"/contacts{query}")["items"]}
        assert quiet in listed and listed[busy]["title"]["text"].strip() == "1"
    for path in ["/deals", f"/contacts/{busy}/values", f"/contacts/{busy}/notes"]:
        assert len(call("GET", path)["items"]) == 100
    assert call("GET", f"/contacts/{busy}/duplicates")["items"] == []


run(largest_texts, largest_merge, long_history)
