# Sales Contact Merger

A contact book that a sales team shares, as an HTTP service on Postgres. Reps add contacts, companies, deals and notes, and the service suggests likely duplicates. A manager merges them. Each field then shows its best value and where that came from, and the survivor has the whole group's deals, notes and opt-outs.

## Running it

Postgres 14 or later has to be installed.

    export ADMIN_TOKEN=$(openssl rand -hex 16)
    stet run        # serves http://127.0.0.1:8080, on a development database
    stet release    # builds it into out/, to run on the Postgres that DATABASE_URL names

`ADMIN_TOKEN` signs in the first manager. `HOST` and `PORT` say where to listen. `PHONE_COUNTRY_CODE` is the country of phone numbers that don't give one, and is 1 unless it's set. Several copies can share a database.

In another shell, with the same `ADMIN_TOKEN`:

    api() { p=$1; shift; curl -s "127.0.0.1:8080$p" -H "Authorization: Bearer $ADMIN_TOKEN" "$@"; echo; }

    api /contacts --json '{"source": "phone_call", "name": "Pat Lee", "phone": "(415) 555-0100"}'
    api /contacts --json '{"source": "web_form", "name": "LEE, pat", "phone": "+1 415 555 0100", "email": "pat@example.com", "opted_out": true}'
    api /contacts/2/deals --json '{"title": "Pilot", "amount_cents": 500000}'
    api /duplicates
    api /contacts/1/merge --json '{"duplicate_ids": [2]}'

The last reply is Pat's page. It has the name and phone from the call, the email from the form, the deal, and `"opted_out": true`.

## Routes

Each needs a bearer token, apart from `GET /healthz`. Those in bold are for managers. A `?` marks what may be left out.

| Route | Takes | Does |
|-|-|-|
| **`POST /accounts`** | `name`, `role` (`rep` or `manager`) | Adds someone to the team |
| **`POST`, `DELETE /accounts/:id/token`** | | Replaces or revokes their token |
| `GET /accounts` | | Lists the team |
| `POST /companies` | `name` | Adds a company |
| `GET /companies`, `/companies/:id` | `search?` on the list | |
| `POST /contacts` | Details, `opted_out?` | Adds a contact, who needs a name, an email or a phone |
| `GET /contacts` | `search?`, `opted_out?` | Lists each person once. `?opted_out=false` is who may be mailed |
| `GET /contacts/:id` | | The page: surviving fields, opt-out, merged contacts and every deal |
| `POST /contacts/:id/values` | Details | Records what a rep has learned |
| `GET /contacts/:id/values` | | Lists every value, including those that lost |
| `DELETE /contacts/:id/values/:value_id` | | Removes a wrong value |
| `PUT /contacts/:id/opt-out` | | Opts them out of mail |
| **`DELETE /contacts/:id/opt-out`** | | Opts them back in |
| `POST /contacts/:id/deals` | `title`, `amount_cents`, `stage?` (`open`, `won` or `lost`), `company_id?` | Adds a deal |
| `PATCH /deals/:id` | Any of the same | Changes it |
| `GET /deals`, `/deals/:id` | `stage?`, `company_id?` on the list | |
| `POST`, `GET /contacts/:id/notes` | `text` to add one | Adds a note, or lists them newest first |
| `GET /duplicates` | `field?`, any number of times, to compare only those | Lists pairs who share an `email`, a `phone` or a `name` |
| `GET /contacts/:id/duplicates` | | The same for one person, likeliest first |
| `PUT /contacts/:id/different-from/:other_id` | | Marks two people as different, for good |
| `GET /contacts/:id/different-from` | | Lists who they've been marked different from |
| **`POST /contacts/:id/merge`** | `duplicate_ids` | Merges those into this one, or gives 409 `marked_different` or `already_merged` |

*Details* are a `source` (`web_form`, `trade_show`, `phone_call` or `other`), `trust?` (`confirmed` or `imported`), `collected_at?` (RFC 3339), and any of `name`, `email`, `phone`, `title` and `company_id`.

A list returns up to 100 `items`, or `limit`. If there are more, pass its `next` as `after`. A write that's sent again with the same `Idempotency-Key` header is only done once, apart from a request for a token. NOTES.md has the finer rules.

## What keeps the rules

A merge only points the duplicates' rows at the survivor. Values, deals, notes, opt-outs and marks stay where they were added, and a page reads all of a person's rows.

**Proved**, of the rows that the code is given:
- Each field shows one of the person's own values, with its source. A confirmed one beats any imported one, and between equals the newest wins. The order of the values doesn't matter.
- A person is opted out exactly when one of their contacts is.
- The check before a merge only refuses a group that has both sides of a mark, and a merge that it allows leaves every marked pair apart.

Finding those rows, saving the merge and writing the reply are only tested.

**Checked by the database at every commit:** two contacts that are marked as different never have one survivor; no mark, deal or note is deleted; merging a contact doesn't change its opt-out; and a value's source is never rewritten.

**Only tested:** that the survivor has every deal and note, who may use each route, normalizing and suggesting. The server is compared with a plain model on generated histories, and a merge is tried under crashes and lost replies. test/two_servers.py races two real copies, and merges 10,900 contacts at once.

**Measured by hand,** with 200,000 contacts: a page or a merge takes about 10 ms, and a search 0.1 s. `GET /duplicates` takes about 5 s if it has to look through the whole book. One person's page still loads with 100,000 deals, and runs out of time with 200,000.
