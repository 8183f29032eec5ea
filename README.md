# Sales Contact Merger

A sales team meets the same customer through web forms, trade shows and phone calls, and ends up with several contacts for one person. This HTTP service keeps the team's contact book in Postgres, suggests which contacts are duplicates, and lets a manager merge them. Reps add the contacts, companies, deals and notes, one at a time or from a spreadsheet.

A merge keeps one contact, the *survivor*, which from then on stands for the whole person and has all of the group's deals, notes and opt-outs. Each field of its page shows the best value that any of the group had, and where that came from. A *confirmed* value, such as one heard on a call, beats an *imported* one, and otherwise the newer one wins. A merge can't be undone, so anyone who knows that two contacts are different people can *mark* them, and then they're never merged.

The mailing list leaves out everyone who has opted out. It also leaves out anyone who is *held*, which means that the email on their page matches any email of someone who has opted out.

## Getting started

You need Stet, Postgres 14 or later, and curl 7.82 or later. From the project's folder, make a token for the first manager and start the server. It listens on http://127.0.0.1:8080, and starts a development database of its own.

    mkdir -p tmp && openssl rand -hex 16 > tmp/admin-token
    ADMIN_TOKEN=$(cat tmp/admin-token) stet run

Run the other examples in order, in a second shell in the same folder. They expect an empty book, and use this helper.

    api() { p=$1; shift; curl -s "127.0.0.1:8080$p" -H "Authorization: Bearer $(cat tmp/admin-token)" "$@"; echo; }

### Merge two contacts

Add the same person twice, give one of the two contacts a deal, see that they're suggested, and merge them.

    api /contacts --json '{"source": "phone_call", "name": "Pat Lee", "phone": "(415) 555-0100"}'
    api /contacts --json '{"source": "web_form", "name": "LEE, pat", "phone": "+1 415 555 0100", "email": "pat@example.com", "opted_out": true}'
    api /contacts/2/deals --json '{"title": "Pilot", "amount_cents": 500000}'
    api /duplicates
    api /contacts/1/merge --json '{"duplicate_ids": [2]}'

The last reply is the page of the survivor, contact 1. It has the name and phone from the call, the email from the form, the deal, and `"opted_out": true`.

### Import a spreadsheet

    printf '%s\n' 'badge id,name,email,company' '7,Pat Lee,pat@example.com,Acme' '8,Ann Wu,ann@example.com,Globex' > tmp/badges.csv
    api '/imports?source=trade_show&collected_at=2026-06-01T00:00:00Z&ignore=badge+id' \
      -H 'Content-Type: text/csv' --data-binary @tmp/badges.csv

The reply says that Pat was `updated`, and that Ann was `added` as contact 3.

### Merge all the sure duplicates

People who share both a name and an email are *sure duplicates*, and one call merges them all. Add Ann again, preview the merges, make them, and then ask for the mailing list.

    api /contacts --json '{"source": "web_form", "name": "Ann Wu", "email": "ANN@example.com"}'
    api /duplicates/merge --json '{"preview": true}'
    api /duplicates/merge --json '{"preview": false}'
    api '/contacts?opted_out=false'

Both calls list one merge, of contact 4 into contact 3. The mailing list has Ann once, and doesn't have Pat.

## Deploying

`stet release` builds the server into out/. Several copies can share a database. At each start, the server migrates the database, and brings the keys that it matches names by up to date. It won't start with a bad setting, and says which one that is.

| Setting | Meaning |
|-|-|
| `DATABASE_URL` | The Postgres database to use |
| `ADMIN_TOKEN` | The token of the first manager, the admin. It needs at least 16 bytes |
| `HOST`, `PORT` | Where to listen, which is 127.0.0.1 and 8080 unless they're set |
| `PHONE_COUNTRY_CODE` | The country of phone numbers that don't give one, from 1 to 999. It's 1 unless it's set |

## Routes

Each route needs a bearer token, apart from `GET /healthz`. Those in bold are for managers. A `?` follows what may be left out.

| Route | Takes | Does |
|-|-|-|
| **`POST /accounts`** | `name`, `role` (`rep` or `manager`) | Adds someone to the team |
| **`POST`, `DELETE /accounts/:id/token`** | | Replaces their token, or revokes it and its descendants (below). The admin's gives 409 `token_is_a_setting` |
| `GET /accounts` | | Lists the team. `has_token` is false for anyone who needs a new one |
| `POST /companies` | `name` | Adds a company |
| `GET /companies`, `/companies/:id` | `search?` on the list | Lists companies, or shows one |
| `POST /contacts` | Details, `opted_out?` | Adds a contact, who needs a name, an email or a phone |
| `POST /imports` | A CSV file, and in the query `source`, `collected_at`, `trust?`, `preview?` and any number of `ignore` | Imports a list of people (below) |
| `GET /contacts` | `search?`, `opted_out?` | Lists each person once. `?opted_out=false` is the mailing list |
| `GET /contacts/:id` | | Shows the page, with its surviving fields, opt-out, `mail_held_by`, merged contacts and every deal |
| `POST /contacts/:id/values` | Details | Records what a rep has learned |
| `GET /contacts/:id/values` | | Lists every value, including those that lost |
| `DELETE /contacts/:id/values/:value_id` | | Removes a wrong value. Only a manager may remove an opted-out person's email |
| `PUT /contacts/:id/opt-out` | | Opts them out of mail |
| **`DELETE /contacts/:id/opt-out`** | | Opts them back in |
| `POST /contacts/:id/deals` | `title`, `amount_cents`, `stage?` (`open`, `won` or `lost`), `company_id?` | Adds a deal |
| `PATCH /deals/:id` | Any of the same | Changes it |
| `GET /deals`, `/deals/:id` | `stage?`, `company_id?` on the list | Lists deals, or shows one |
| `POST`, `GET /contacts/:id/notes` | `text` to add one | Adds a note, or lists them newest first |
| `GET /duplicates` | `field?`, any number of times, to compare only those of the three | Lists pairs who share an `email`, a `phone` or a `name` |
| `GET /contacts/:id/duplicates` | | Does the same for one person, likeliest first |
| `PUT /contacts/:id/different-from/:other_id` | | Marks two people as different, for good |
| `GET /contacts/:id/different-from` | | Lists who they've been marked different from |
| **`POST /contacts/:id/merge`** | `duplicate_ids` | Merges those into this one, or gives 409 `marked_different` or `already_merged` |
| **`POST /duplicates/merge`** | `preview` | Merges all the sure duplicates (below) |

*Details* are a `source` (`web_form`, `trade_show`, `phone_call` or `other`), `trust?` (`confirmed` or `imported`), `collected_at?` (RFC 3339), and any of `name`, `email`, `phone`, `title` and `company_id`.

A list returns up to 100 `items`, or `limit`. If there are more, pass its `next` as `after`, with the same filters. A write that's sent again with the same `Idempotency-Key` header is only done once, apart from a request for a token. NOTES.md has the finer rules.

### Tokens

A token *descends* from the token that asked for it, and from all that one descends from. Revoking an account's token also ends, at once, every token that descends from any that the account has had, even the caller's own. Replacing a token ends only that one. `ADMIN_TOKEN` is never ended in these ways. To end it, restart the server with another.

### Imports

The file is UTF-8 CSV, of up to 2 MiB and 5,000 rows after its header. Its columns are any of `name` (or `first_name` and `last_name`), `email`, `phone`, `title`, `company`, `note` and `opted_out`, in any case, and a space may stand for the underscore. Any other column refuses the file unless `ignore` names it. Cells are trimmed, and one that the other routes would refuse is *dropped*.

Rows go in order, and each sees what earlier ones did. A row *fits* everyone who matches its name and also its email or phone, or just its email if it has no name. Failing that, it fits a nameless person who alone has its email.

| Outcome | When |
|-|-|
| `too_little` | It has neither an email nor both a name and a phone, and is skipped |
| `ambiguous` | It fits several people, and is skipped |
| `added` | It fits nobody, and becomes a contact |
| `updated`, `unchanged` | It fits one person, who gets whatever is new |

A value isn't new if the person has it with the same text, source, trust and date, nor is a note whose text they have. `company` is the lowest-numbered company of that name, whatever its case and accents, and is added if there's none. `opted_out` is yes, true or 1, which opts the person out, or no, false or 0, which does nothing. Any other word refuses the file, and so does a yes on a row that would be skipped, or whose email would be dropped. A blank email isn't a dropped one.

The reply has the `counts` of each outcome, and `rows`, each with its `row`, `outcome`, `contact_ids` and `dropped`. `preview=true` saves nothing, and leaves those who'd be new out of `contact_ids`. A refusal names the row or column, and saves nothing. Sending a file again changes nothing more.

### Sure duplicates

A *sure pair* is one that `GET /duplicates` suggests with both `name` and `email` among its matches. People who are linked by sure pairs, directly or through others, form a group, which is merged into its lowest id. A pair that only becomes sure through these merges waits for the next call.

A group is left alone, whole, if two of its people are marked as different, or if any name of one clashes with any name of another. The reply doesn't list it. Two names that match *clash* if one is a Mr and the other a Mrs, Ms or Miss, or if both have initials and those aren't the same. Such people are still suggested, and can be merged by hand.

The reply has all the `merges`, in order of `survivor_id`, each with its `duplicate_ids` ascending. They're saved together or not at all. `"preview": true` gives the same reply and saves nothing.

## Limits and warnings

**The sure duplicates can be different people.**
- Names can't settle every pair. Two people who were both entered as "N/A", with one email, are merged for good unless they've been marked as different. So are two with one email whose names differ only in their accents, such as "Nguyễn Văn Hùng" and "Nguyễn Văn Hưng".
- Any rep can make two people a sure pair, by giving one the other's name and email, and a preview shows the manager only ids.
- A preview doesn't bind the real call, which goes by the book as it is by then, and so may merge people whom the preview didn't show.

**Some spellings are missed.**
- An opt-out doesn't cover the xn-- or full-width spelling of an address. With pat@münchen.de opted out, someone who was added as pat@xn--mnchen-3ya.de stays on the mailing list.
- A search for `O'Brien` doesn't find "O’Brien", and one for `4155550177` doesn't find "(415) 555-0177". Nor does the usual form of a Korean name, or of a Japanese が, find one that was stored in its separate parts. Suggestions match all of these.

**Some tokens have to be ended by hand.**
- Changing `ADMIN_TOKEN` doesn't end the tokens that the old one handed out. If it leaked, revoke or replace each of those too. `GET /accounts` doesn't say who asked for a token, or when.
- Tokens that were made before the server recorded who asked count as descending from `ADMIN_TOKEN` alone, so replace any of those that a former manager may have seen.

**Large jobs can wait or be refused.**
- A large import, or a merge of the sure duplicates, that keeps conflicting with other writes makes them wait for it, for up to 10 s.
- Large imports at the same moment can get 503. Those save nothing, so send them again, one at a time.
- A merge of the sure duplicates that needs longer than those 10 s, as with more than about 15,000 duplicates, can give 503 and save nothing while others are writing. So make it when the book is quiet.
- A reply of over 1 MiB isn't kept for its `Idempotency-Key`, and a repeat gets 409 `already_done`. So a manager who loses the reply to merging 40,000 pairs can't get that list again, though they can for 5,000.
- After thousands of contacts are added to a new book by `POST /contacts`, `GET /duplicates` can be slow, or give 504, until Postgres has analyzed the tables. That takes up to a minute. Filling the book by imports avoids it.

## What is proved, and what is only tested

`stet prove` checks the proofs, and `stet test --scripts` runs the tests. The numbers below are those of the rules in NOTES.md. Each rule is kept in up to three ways:

- What is **proved** holds for every input, going by the rows that were read.
- What **the database** checks holds at every commit, whichever route or program writes.
- What is **only tested** has been tried on examples and on generated input. Much of it is tested by src/model.tests, which compares the pages and lists with a plain model, over generated and long histories of changes, merges, imports, previews and repeats.

The proofs don't cover reading or saving. They don't say that a request or a file is read correctly, whose a token is, which rows a statement reads or changes, or what JSON is sent. So it's only tested that the statements find all of a person's contacts, values, deals, notes and marks, and that a merge points just its duplicates' rows at the right survivor. The proofs about tables go by today's functions in src/access.stet, so a new one there could get around them.

### Rule 1: a merge keeps an opt-out
- **Proved:** A person is opted out exactly when one of their own contacts is. A merge by hand only asks to change the duplicates' rows. Only six routes write to a contact's row: adding one, importing, opting out, opting back in and the two that merge.
- **The database:** A transaction that merges a duplicate can't clear its opt-out.

### Rule 2: people who are marked as different stay apart
- **Proved:** A merge by hand is only saved if its whole group passed the check for marks, which refuses it exactly when the group has two people who are marked as different. No merge of sure duplicates has two such people.
- **The database:** Two contacts that are marked as different never have one survivor, and a mark is never changed or deleted.

### Rule 3: a merged contact, its deals and its notes stay with the survivor
A merge only points the duplicates' rows at the survivor. Values, deals, notes, opt-outs and marks stay where they were added, and a page draws on all of a person's rows.
- **Proved:** No merge touches deals or notes, so it can't change their number. Nor does one touch the values, except to look for shared names and emails, and for names that clash.
- **The database:** A merged contact stays merged, and only moves when its survivor does. A deal or a note stays on its contact. No contact, deal, note or company is deleted, and no note or company is edited.
- **Only tested:** A merge by hand refuses a contact who's already merged. A merge is whole under crashes, lost replies and races, including races between two real copies of the server, and one can take 10,900 contacts.

### Rules 4 and 5: a page shows the best values, their sources and every deal
- **Proved:** Each field shows one of the person's own values, with its source, and never anyone else's. However many they have, a confirmed one beats any imported one, and between equals the newest wins. The order of the values doesn't matter.
- **Proved:** When a rep adds a contact or its values, each field keeps its text, and the source, trust and date that were sent or their defaults. That date is never in the future.
- **The database:** A value is never edited, apart from the key that a name is matched by.
- **Only tested:** A page has every deal, and an import's values keep their text, source, trust and date.

### Rule 6: the mailing list has just those who are neither opted out nor held
- **Proved:** Someone who hasn't opted out is held exactly when looking up the email on their page finds an opt-out. Nobody who's held is on the mailing list.
- **Checked on every call:** `GET /contacts?opted_out=` gives 500 sooner than list someone whose page says otherwise.
- **Only tested:** That lookup finds who holds an address, the list leaves nobody else out, and a rep can't remove an opted-out person's email.

### Rules 7 and 8: only the team gets in, and an ended token stays ended
- **Proved:** Every route but the health check needs a signed-in caller, and the six in bold above need a manager. Only three routes write to an account: adding one, and replacing or revoking its token.
- **The database:** The admin has no stored token.
- **Only tested:** Tokens sign in the right people, and end when they or an ancestor are revoked, even for a request that's still arriving. No reply tells an outsider of a contact.

### Rules 9 to 11: an import is whole, can be repeated, and loses no opt-out
- **Proved:** A preview skips the step that saves.
- **Proved:** A row fits everyone who has its name and also its email or phone, or just its email if the row has no name. Anyone else that it fits is nameless and alone has its email.
- **Proved:** If a row says yes to `opted_out` and the file isn't refused, whatever is in its email cell is kept, and the import plans for one person to be opted out and to have that email. No later row undoes that, and a skipped row plans nothing.
- **Only tested:** An import reads its file as described above, including which cells are a row's and which words are a yes. A row does fit a nameless person who alone has its email, its outcome is the right one, and its values go to the person it fits. An import saves what it planned, merges nobody and opts nobody back in.
- **Only tested:** An import is whole under crashes and lost replies, and a repeat changes nothing more, even when two real copies get the largest files at the same moment.

### Rules 12 and 13: only sure duplicates are merged, and the reply is what was saved
- **Proved:** Each merge only has people who are linked by sure pairs. Of the groups that were found, just those are left out in which two people have names that clash. So no merge joins those two, even by way of a third.
- **Proved:** The call replies with the merges that it planned. Unless it's a preview, it asks to save just those, once. A preview skips that step.
- **Only tested:** The sure pairs are the ones that the suggestions show, every group is found, nobody is in two merges, the lowest id survives and the list is in order. All of a group's names are found, and their honorifics and initials are read correctly.
- **Only tested:** Saving a list of merges does just those, and is whole under crashes, lost replies, and races with marks, with other merges and between two real copies.

### The other rules
- **Proved:** A phone number that begins with "+" is read the same whatever the team's country is.
- **Only tested:** Names, emails and phones match as NOTES.md says, on examples and on drawn spellings. The right pairs are suggested, and old keys are mended. An email with punctuation or a symbol from outside ASCII is refused, on every such character.
- **Only tested:** Searches ignore case and accents, on drawn spellings, on every letter that has a capital, and on every accented Latin, Greek and Cyrillic letter below U+2000.
- **Only tested:** A misspelled parameter or a bad setting is refused, and no run of generated requests gets a 500.

## Speed

The scripts in test/ check that lists, pages and adding a contact stay quick once 20,000 contacts are merged into one, before and after Postgres has noticed. They also check that the shared lists work when one person has 400,000 values or 30,000 people in a row are held, and that slow lists of suggestions don't hold up an opt-out. slow/full_size.sh repeats the checks of imports, sure duplicates and large merges with books of 200,000, and with up to 50,000 merged into one.

These times were measured by hand, in a book of 200,000 contacts.

| Everyday work | Time |
|-|-|
| Starting the server | About 2 s |
| A page, or a merge of two | Under 10 ms |
| A search | 0.2 s |
| `GET /duplicates`, if it has to look through the whole book | 5 to 8 s. It gives 504 at 30 s, and only four run at once on a copy |

| Large jobs | Time |
|-|-|
| Merging 9,000 contacts by hand | About 2 s |
| Importing 5,000 rows | 2 to 4 s, or 5 s while others write |
| Importing them again | 1 s |
| Previewing the sure duplicates | 1.5 s |
| Merging 5,000 sure pairs | 4 s |
| Merging 5,000 sure groups of three, while others write | 12 s |
| Merging 100,000 sure pairs | About a minute |

| Extreme cases | Time |
|-|-|
| A search of 300 characters | 3 s |
| A page, or a merge of two, once two people have 200,000 deals each | 50 to 70 ms |
| The page of a person with a million deals that have the longest titles | 4 s |
| A list that has a person with 400,000 values | About 1 s |
| The page of a person with 8 million values | 11 s |
| The page of a person with 20,000 merged contacts, or a list that has them | About 0.3 s |
| The mailing list, passing over 100,000 people in a row who are held by one address | 15 to 20 s |
