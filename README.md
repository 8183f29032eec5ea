# Sales Contact Merger

A contact book that a sales team shares, as an HTTP service on Postgres. Reps add contacts, companies, deals and notes, or import a spreadsheet, and the service suggests likely duplicates. A manager merges them. Each field then shows its best value and where that came from, and the survivor has the whole group's deals, notes and opt-outs.

## Running it

Postgres 14 or later has to be installed.

    export ADMIN_TOKEN=$(openssl rand -hex 16)
    stet run        # serves http://127.0.0.1:8080, on a development database
    stet release    # builds it into out/, to run on the Postgres that DATABASE_URL names

`ADMIN_TOKEN` signs in the first manager, and to end that token, restart with another. That doesn't end the tokens that the old one handed out, so if it leaked, revoke or replace each of those too. `HOST` and `PORT` say where to listen. `PHONE_COUNTRY_CODE` is the country of phone numbers that don't give one, and is 1 unless it's set. Several copies can share a database. At each start, the server brings the keys that it matches names by up to date.

In another shell, with the same `ADMIN_TOKEN`:

    api() { p=$1; shift; curl -s "127.0.0.1:8080$p" -H "Authorization: Bearer $ADMIN_TOKEN" "$@"; echo; }

    api /contacts --json '{"source": "phone_call", "name": "Pat Lee", "phone": "(415) 555-0100"}'
    api /contacts --json '{"source": "web_form", "name": "LEE, pat", "phone": "+1 415 555 0100", "email": "pat@example.com", "opted_out": true}'
    api /contacts/2/deals --json '{"title": "Pilot", "amount_cents": 500000}'
    api /duplicates
    api /contacts/1/merge --json '{"duplicate_ids": [2]}'

The last reply is Pat's page. It has the name and phone from the call, the email from the form, the deal, and `"opted_out": true`.

## Routes

Each needs a bearer token, apart from `GET /healthz`. Those in bold are for managers. A `?` marks what may be left out.

| Route | Takes | Does |
|-|-|-|
| **`POST /accounts`** | `name`, `role` (`rep` or `manager`) | Adds someone to the team |
| **`POST`, `DELETE /accounts/:id/token`** | | Replaces their token, or revokes it and its descendants. The admin's gives 409 `token_is_a_setting` |
| `GET /accounts` | | Lists the team. `has_token` is false for anyone who needs a new one |
| `POST /companies` | `name` | Adds a company |
| `GET /companies`, `/companies/:id` | `search?` on the list | |
| `POST /contacts` | Details, `opted_out?` | Adds a contact, who needs a name, an email or a phone |
| `POST /imports` | A CSV file, and in the query `source`, `collected_at`, `trust?`, `preview?` and any number of `ignore` | Imports a list of people (below) |
| `GET /contacts` | `search?`, `opted_out?` | Lists each person once. `?opted_out=false` is who may be mailed, so it also leaves out anyone whose address someone else has opted out with |
| `GET /contacts/:id` | | The page: surviving fields, opt-out, `mail_held_by`, merged contacts and every deal |
| `POST /contacts/:id/values` | Details | Records what a rep has learned |
| `GET /contacts/:id/values` | | Lists every value, including those that lost |
| `DELETE /contacts/:id/values/:value_id` | | Removes a wrong value. Only a manager may remove an opted-out person's email |
| `PUT /contacts/:id/opt-out` | | Opts them out of mail |
| **`DELETE /contacts/:id/opt-out`** | | Opts them back in |
| `POST /contacts/:id/deals` | `title`, `amount_cents`, `stage?` (`open`, `won` or `lost`), `company_id?` | Adds a deal |
| `PATCH /deals/:id` | Any of the same | Changes it |
| `GET /deals`, `/deals/:id` | `stage?`, `company_id?` on the list | |
| `POST`, `GET /contacts/:id/notes` | `text` to add one | Adds a note, or lists them newest first |
| `GET /duplicates` | `field?`, any number of times, to compare only those of the three | Lists pairs who share an `email`, a `phone` or a `name` |
| `GET /contacts/:id/duplicates` | | The same for one person, likeliest first |
| `PUT /contacts/:id/different-from/:other_id` | | Marks two people as different, for good |
| `GET /contacts/:id/different-from` | | Lists who they've been marked different from |
| **`POST /contacts/:id/merge`** | `duplicate_ids` | Merges those into this one, or gives 409 `marked_different` or `already_merged` |
| **`POST /duplicates/merge`** | `preview` | Merges all the sure duplicates (below) |

*Details* are a `source` (`web_form`, `trade_show`, `phone_call` or `other`), `trust?` (`confirmed` or `imported`), `collected_at?` (RFC 3339), and any of `name`, `email`, `phone`, `title` and `company_id`.

A token *descends* from the token that asked for it, and from all that one descends from. Revoking an account's token also ends, at once, every token that descends from any that the account has had, even the caller's own. Replacing a token ends only that one. `ADMIN_TOKEN` is never ended this way. Tokens that were made before the server recorded who asked count as descending from `ADMIN_TOKEN` alone, so replace any of those that a former manager may have seen.

An opt-out doesn't cover the xn-- or full-width spelling of an address. With pat@münchen.de opted out, someone who was added as pat@xn--mnchen-3ya.de stays on the mailing list.

A list returns up to 100 `items`, or `limit`. If there are more, pass its `next` as `after`, with the same filters. A write that's sent again with the same `Idempotency-Key` header is only done once, apart from a request for a token. NOTES.md has the finer rules.

## Imports

    api '/imports?source=trade_show&collected_at=2026-06-01T00:00:00Z&ignore=badge+id' \
      -H 'Content-Type: text/csv' --data-binary @badges.csv

The file is UTF-8 CSV, of up to 2 MiB and 5,000 rows after its header. Its columns are any of `name` (or `first_name` and `last_name`), `email`, `phone`, `title`, `company`, `note` and `opted_out`, in any case, and a space may stand for the underscore. Any other column refuses the file unless `ignore` names it. Cells are trimmed, and one that the other routes would refuse is *dropped*.

Rows go in order, and each sees what earlier ones did. A row *fits* everyone who matches its name and also its email or phone, or just its email if it has no name. Failing that, it fits a nameless person who alone has its email.

| Outcome | When |
|-|-|
| `too_little` | It has neither an email nor both a name and a phone, and is skipped |
| `ambiguous` | It fits several people, and is skipped |
| `added` | It fits nobody, and becomes a contact |
| `updated`, `unchanged` | It fits one person, who gets whatever is new |

A value isn't new if the person has it with the same text, source, trust and date, nor is a note whose text they have. `company` is the lowest-numbered company of that name, whatever its case and accents, and is added if there's none. `opted_out` is yes, true or 1, which opts the person out, or no, false or 0, which does nothing. Any other word refuses the file, and so does a yes on a row that would be skipped, or whose email would be dropped. A blank email isn't a dropped one.

The reply has the `counts` of each outcome, and `rows`, each with its `row`, `outcome`, `contact_ids` and `dropped`. `preview=true` saves nothing, and leaves those who'd be new out of `contact_ids`. A refusal names the row or column, and saves nothing. Sending a file again changes nothing more.

A large import that keeps conflicting with other writes makes them wait for it, for up to 10 s. Large imports at the same moment can get 503. Those save nothing, so send them again, one at a time.

## Sure duplicates

    api /duplicates/merge --json '{"preview": true}'

A *sure pair* is one that `GET /duplicates` suggests with both `name` and `email` among its matches. People who are linked by sure pairs, directly or through others, form a group, which is merged into its lowest id. A pair that only becomes sure through these merges waits for the next call.

A group is left alone, whole, if two of its people are marked as different, or if any name of one clashes with any name of another. The reply doesn't list it. Two names that match *clash* if one is a Mr and the other a Mrs, Ms or Miss, or if both have initials and those aren't the same. Such people are still suggested, and can be merged by hand.

Names can't settle every pair. Two people who were both entered as "N/A", with one email, are merged for good unless they've been marked as different.

The reply has all the `merges`, in order of `survivor_id`, each with its `duplicate_ids` ascending. They're saved together or not at all. `"preview": true` gives the same reply and saves nothing. A preview doesn't bind the real call, which goes by the book as it is by then, and so may merge people whom the preview didn't show.

Like an import, a call that keeps conflicting with other writes makes them wait, for up to 10 s. One that needs longer than that, as with more than about 15,000 duplicates, can give 503 and save nothing while others are writing, so make it when the book is quiet.

## What keeps the rules

A merge only points the duplicates' rows at the survivor. Values, deals, notes, opt-outs and marks stay where they were added, and a page draws on all of a person's rows. It reads the id and date of every value, and then the rest of each field's newest confirmed value and newest imported one.

**Proved of the code that decides,** going by the rows that were read:
- Each field shows one of the person's own values, with its source. However many they have, a confirmed one beats any imported one, and between equals the newest wins. The order of the values doesn't matter.
- A person's fields and opt-out come from their own contacts, and from nobody else's. They're opted out exactly when one of those contacts is.
- Someone who hasn't opted out is held exactly when looking up the email on their page finds an opt-out. Nobody who's held is on the mailing list. The lookup is only tested, and so is that the list leaves nobody else out.
- When a rep adds a contact or its values, each field keeps its text, and the source, trust and date that were sent or their defaults. That date is never in the future. For an import, this is only tested.
- A phone number that begins with "+" is read the same whatever the team's country is. That it's read correctly is only tested.
- The check for marks refuses a merge by hand exactly when its group has two people who are marked as different.
- Each merge of sure duplicates only has people who are linked by sure pairs, and no two of them are marked as different. That every group is found, that nobody is in two merges, that the lowest id survives and that the list is in order are only tested.
- Of the groups that were found, just those are left out in which two people have names that clash. So no such merge joins those two, even by way of a third. Finding all their names, and reading a name's honorific and initials, are only tested.
- A row of an import fits everyone who has its name and also its email or phone, or just its email if the row has no name. Anyone else that it fits is nameless and alone has its email. That it does fit such a person, and that its values go to the person it fits, are only tested.
- If a row says yes to `opted_out` and the file isn't refused, whatever is in its email cell is kept, and the import plans for one person to be opted out and to have that email. No later row undoes that, and a skipped row plans nothing. Finding a row's cells, and which words are a yes, are only tested.

**Proved of the whole server:**
- Every route but the health check needs a signed-in caller, and the six in bold above need a manager. That a revoked token also stops a request that's still arriving is only tested.
- No merge touches deals or notes, so it can't change their number. Nor does one touch the values, except to look for shared names and emails, and for names that clash.
- A merge by hand is only saved if its whole group passed the check for marks, and it only asks to change the duplicates' rows. That it refuses a contact who's already merged is only tested.
- `POST /duplicates/merge` replies with the merges that it planned. Unless it's a preview, it asks to save just those, once.
- A preview, of an import or of the sure duplicates, skips the step that saves.
- Only six routes write to a contact's row: adding one, importing, opting out, opting back in and the two that merge. Only three write to an account: adding one, and replacing or revoking its token.

**The proofs don't cover reading or saving.** They don't say that a request or a file is read correctly, whose a token is, which rows a statement reads or changes, or what JSON is sent. So it's only tested that all of a person's rows are found, that an import saves what it planned, and that a merge points its duplicates at the right survivor. The proofs about tables go by today's functions in src/access.stet, so a new one there could get around them.

**Checked by the database at every commit,** whichever route or program writes:
- Two contacts that are marked as different never have one survivor, and a mark is never changed or deleted.
- A merged contact stays merged, and only moves when its survivor does. No contact is deleted.
- A deal or a note stays on its contact, and is never deleted. With the rule above, that keeps each with the survivor.
- A transaction that merges a duplicate can't clear its opt-out.
- A value, a note or a company is never edited, apart from the key that a name is matched by. No company is deleted.
- The admin has no stored token.

**Checked on every call:** `GET /contacts?opted_out=` gives 500 sooner than list someone whose page says otherwise.

**Only tested:**
- That the statements find the right rows: all of a person's contacts, values, deals, notes and marks, everyone who may be mailed, who holds an address, and the suggestions. That includes which rows are the duplicates'. src/model.tests compares the pages and those lists with a plain model, on generated and long histories.
- That names, emails and phones match as NOTES.md says, on examples and on drawn spellings, and that old keys are mended.
- That an email with punctuation or a symbol from outside ASCII is refused, on every such character.
- That a rep can't remove an opted-out person's email.
- That searches ignore case and accents, on drawn spellings, on every letter that has a capital, and on every accented Latin, Greek and Cyrillic letter below U+2000.
- That tokens sign in the right people and end when they or an ancestor are revoked, that no reply tells an outsider of a contact, that a misspelled parameter is refused, and that no run of generated requests gets a 500.
- That a merge is whole under crashes, lost replies and races. test/races.py races two real copies, and test/largest_contacts.py merges 10,900 contacts at once.
- That the sure duplicates are the ones that the suggestions show, and that saving a list of merges does just those. The model covers calls, previews and names that clash. They're also tested under crashes, lost replies and races with marks and other merges. test/many_sure_duplicates.py races two real copies, and slow/full_size.sh does so in a book of 200,000.
- That an import reads its file, and gives the outcomes and values, as described above, and that it merges nobody and opts nobody back in. The model covers imports, previews and repeats.
- That an import is whole under crashes and lost replies, and that a repeat changes nothing more, even at the same moment. test/large_imports.py races two real copies with the largest files, and slow/full_size.sh does so in a book of 200,000.
- That lists, pages and adding a contact stay quick after a large merge, before and after Postgres has noticed it. test/contacts_quick_after_merge.py and test/every_list_quick_after_merge.py time them with up to 20,000 contacts merged into one. slow/full_size.sh does so in a book of 200,000, and with up to 50,000 merged.
- That the shared lists work when one person has 400,000 values or 30,000 people in a row are held, and that slow lists of suggestions don't hold up an opt-out.

**Measured by hand,** with 200,000 contacts: a start or a merge of 9,000 takes about 2 s, and a search 0.2 s. A page or a merge of two takes under 10 ms, but took 50 to 70 ms once two people had 200,000 deals each. `GET /duplicates` takes 5 to 8 s if it has to look through the whole book, and gives 504 at 30 s. Only four of those run at once on a copy. A person with 400,000 values makes their page of the list take about 1 s, and with 8 million their own page takes 11 s. One person's page takes 4 s with a million deals that have the longest titles. A search of 300 characters takes 3 s. The mailing list took 15 to 20 s to pass over 100,000 people in a row who were held by one address. An import of 5,000 rows takes 2 to 4 s, or 5 s while others write, and a repeat 1 s. Previewing the sure duplicates takes 1.5 s, and merging 5,000 pairs of them 4 s. 5,000 groups of three took 12 s while others wrote, and 100,000 pairs about a minute. Once 20,000 contacts are merged into one, that person's page, or a list that has them, takes about 0.3 s.
