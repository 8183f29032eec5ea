#!/usr/bin/env python3
"""Has many callers act at once, on two copies of the built server that share a database."""
import random
import time
from concurrent.futures import ThreadPoolExecutor

from servers import PORTS, add_contact, add_manager, call, run, send, sql


def merge_race():
    """Eight callers merge, mark and add to the same few contacts at once."""
    ids = [add_contact(name="Pat Lee") for _ in range(24)]
    marks, opt_outs, deals, notes = [], [], [], []

    def act(seed):
        rng = random.Random(seed)
        a, b = rng.sample(ids, 2)
        kind = rng.choice(["merge"] * 8 + ["mark"] * 4 + ["deal"] * 4 + ["note"] * 3 + ["opt out"])
        if kind == "merge":
            status, reply = send("POST", f"/contacts/{a}/merge", {"duplicate_ids": [b]})
            assert status == 200 or reply.get("code") in ("already_merged", "marked_different"), reply
        elif kind == "mark":
            status, reply = send("PUT", f"/contacts/{a}/different-from/{b}")
            assert status == 204 or reply.get("code") == "same_contact", reply
            if status == 204:
                marks.append((a, b))
        elif kind == "deal":
            deal = call("POST", f"/contacts/{a}/deals", {"title": "Pilot", "amount_cents": 1})
            deals.append((a, deal["id"]))
        elif kind == "note":
            notes.append((a, call("POST", f"/contacts/{a}/notes", {"text": "Called"})["id"]))
        else:
            call("PUT", f"/contacts/{a}/opt-out")
            opt_outs.append(a)

    with ThreadPoolExecutor(8) as callers:
        list(callers.map(act, range(200)))

    pages = {id: call("GET", f"/contacts/{id}") for id in ids}
    assert marks and any(page["merged"] for page in pages.values())
    assert all(pages[a]["id"] != pages[b]["id"] for a, b in marks)
    for id, page in pages.items():
        group = {other for other in ids if pages[other]["id"] == page["id"]}
        assert page["opted_out"] == any(contact in group for contact in opt_outs)
        assert [deal["id"] for deal in page["deals"]] == sorted(d for c, d in deals if c in group)
        listed = call("GET", f"/contacts/{id}/notes")["items"]
        assert sorted(note["id"] for note in listed) == sorted(n for c, n in notes if c in group)


def token_race():
    """Managers renew their own tokens as fast as they can, while the one who let them in is revoked."""
    def renew(account, token):
        for _ in range(2_000):
            status, reply = send("POST", f"/accounts/{account}/token", token=token)
            if status != 201:
                return status
            token = reply["token"]

    for _ in range(10):
        first, others = add_manager(), [add_manager() for _ in range(3)]
        token = call("POST", f"/accounts/{first}/token")["token"]
        tokens = [send("POST", f"/accounts/{id}/token", token=token)[1]["token"] for id in others]
        with ThreadPoolExecutor(3) as callers:
            ends = callers.map(renew, others, tokens)
            time.sleep(0.05)
            call("DELETE", f"/accounts/{first}/token")
            assert list(ends) == [401] * 3
    assert [account["id"] for account in call("GET", "/accounts")["items"] if account["has_token"]] == [1]


def slow_suggestions():
    """Callers who are waiting for suggestions don't hold up an opt-out."""
    contact, port = add_contact(name="Di Ray"), PORTS[0]
    with ThreadPoolExecutor(33) as callers:
        # A large book takes seconds to look through. A lock does the same to a small one.
        lock = callers.submit(sql, "begin; lock table difference; select pg_sleep(8); commit")
        time.sleep(1)
        lists = [callers.submit(send, "GET", "/duplicates", port=port) for _ in range(32)]
        time.sleep(1)
        assert send("PUT", f"/contacts/{contact}/opt-out", port=port)[0] == 204
        assert not lock.done() and not any(reply.done() for reply in lists), "the opt-out had to wait"
        lock.result()
        assert [reply.result()[0] for reply in lists] == [200] * 32


run(merge_race, token_race, slow_suggestions)
