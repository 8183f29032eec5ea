# Reviews

Bugs 1 to 4 have since been fixed, and for bug 5 the notes were corrected. The owner has settled the questions, as README.md and NOTES.md now say.

## 2027-01-07, at 870064a

Tried on the built server: 150 drawn histories of values, marks, deals, notes and both kinds of merge, against a model written for this review; a mark and an opt-out racing two calls of `POST /duplicates/merge` on two copies; killing the server during that call; reps, strangers and repeated idempotency keys; names in a dozen scripts, odd emails, dates and queries; broken and repeated CSV; and books of 200,000 with up to 40,000 duplicates. No merge was wrong by the rules or half saved. There were two bugs.

### Bug 1. An import leaves the address in a row that says yes on the mailing list

**Input.** Add Pat Lee, pat@example.com. Then import this, where the address ends in a semicolon, as one copied from a mail program does:

    name,email,phone,opted_out
    Pat Lee,pat@example.com;,415 555 0100,yes

**Right answer.** Either the file is refused, as it is without the phone, or pat@example.com leaves the mailing list. Rule 12 says that an import "leaves no address from a row that says yes on the mailing list". The ticket for imports did say that a dropped cell counts as blank, but it made rule 12 a must, and here someone who said no is mailed.

**What it did.** It gave 200, with `added` and `"dropped": ["email"]`. It added a second Pat Lee, opted out and with no email, and `GET /contacts?opted_out=false` still listed the first, with pat@example.com. Nothing in the reply says that the opt-out missed. The same happens with `Pat Lee <pat@example.com>`, `mailto:pat@example.com`, `pat@example.com / pat@home.org`, a final full stop, or a zero-width space after the address, which nobody can see.

### Bug 2. Merging a large group makes the shared lists take seconds, or time out

**Input.** Add Test User, test@example.com, 20,000 times by `POST /contacts`. Import 180,000 different people, one in 50 of them opted out. Call `POST /duplicates/merge` with `{"preview": false}`. Then ask for `GET /contacts?opted_out=false` and `GET /contacts` about ten times, since only some requests are hit.

**Right answer.** Each gives its page in a fraction of a second. Before the merge, eight in a row took 0.15 s or less. The ticket's case 8 has such a group, and README.md says that even a person with 400,000 values only makes their page of the list take about 1 s.

**What it did.** The merge took 7 s. The next request for the mailing list gave 504 after 30 s. After a `vacuum analyze` and a restart, the first five took 0.3 s, and three of the next four lists gave 504. It's the first page that fails, so the caller gets no `next`, and a merge can't be undone. In a like book, filled by SQL, adding one more Test User gave 500 after 30 s, though the contact was saved.

At the size of case 8, with 5,000 Test Users in a book of 10,000, the lists and that `POST /contacts` often take 4 s, where the lists took 0.03 s before. `GET /contacts/1` took up to 3.8 s in books filled by SQL.

### For the owner to decide

Each of these follows the ticket or the notes, and each was seen.

- **A sure pair can be two people, and the merge is final.** "Mr Lee" and "Mrs Lee" at one family address were merged, though their phones differed. So were two people entered as "N/A", none@none.com. A preview also pairs "John A. Smith" with "John B. Smith", "A. Ravi Kumar" with "B. Ravi Kumar", and "Nguyễn Văn Hùng" with "Nguyễn Văn Hưng", when they share an email. Should differing honorifics or initials keep a pair from being sure?
- **A preview doesn't bind the real call.** A pair that was added after the preview was merged too. A rep can also make any two people a sure pair, by giving one the other's name and email, and the preview shows the manager only ids.
- **One mark stops a whole group, and the reply doesn't say so.** With eight of Jo Day, jo@x.org, two of them marked as different, the reply was `{"merges": []}`. This is the open question in NOTES.md.
- **A large merge holds up other writes.** While 40,000 pairs were merged, adding a contact and recording an opt-out took 12.6 s together. All were saved. Sending that call again with its `Idempotency-Key` gives 409 `already_done`, so a manager who lost the reply can't get the list. With 5,000 pairs the reply is sent again.
- **A file that was accepted can be refused the second time.** `name,email,opted_out / Ann Wu,info@acme.com, / ,info@acme.com,yes / Bob Ray,info@acme.com,` gives 200 and then 400. Nothing is lost, but a rep who retries is told that the file failed.
- **A rep can empty a contact for good.** One removed a person's confirmed name and email, and nothing on the page shows that they were there.

## 2027-01-07, a second review, at 98b6b77

The code is the same, so bugs 1 and 2 are still open, and the numbers go on from them.

Tried on the built server: searches in both cases of 1,000 or more letters; odd addresses, amounts, patches, queries, cursors and settings; every list at 1, 2 and 7 to a page; one idempotency key on different requests, and a replay whose token is revoked on the way; uploads cut short; ended database connections; up to 16 different imports at once; 5,000 rows that each fit 5,000 people; merges in a book with 10,000 marks; and repeated reads in a book of 200,000 with common names, switchboards, deals, notes and marks, including its whole mailing list. No data was lost, and no outsider saw any of the book. There were three bugs, and the last two are small.

### Bug 3. An address with non-ASCII punctuation at its ends is taken for another address, so an opt-out misses

**Input.** Add Pat Lee, pat@example.com. Then import this, where the address is in a word processor's curly quotes:

    name,email,opted_out
    Pat Lee,“pat@example.com”,yes

**Right answer.** Either the file is refused, as it is when the quotes are straight, or pat@example.com leaves the mailing list. NOTES.md says that an email that isn't an address is refused, and no domain ends in a quotation mark. Rule 12 says that no address from a row that says yes is left on the list.

**What it did.** It gave 200, with `added` and `"dropped": []`. It added a second, opted-out Pat Lee, whose email includes the quotes, and the first stayed on the mailing list. The same happens with `«…»`, or with `，`, `。`, `；`, `’` or `…` after the address. Unlike bug 1, no cell is dropped and the row needs no phone, so nothing in the reply hints at it, and refusing a yes with a dropped email won't mend it.

`POST /contacts` accepts each of these too. And a row that fitted Bo Li by name and phone replaced bo@x.org on Bo's page with “bo@x.org”.

### Bug 4. A search doesn't ignore the case of the Turkish ı

**Input.** Add "Ayşe Yılmaz" and "MEHMET YILDIZ". Search the contacts for `YILMAZ`, and for `Yıldız`. Then import two people, whose companies are "Yapı Kredi" and "YAPI KREDİ".

**Right answer.** Each search finds its person, and the import adds one company. NOTES.md says that a search ignores case on both sides, and README.md says so of an import's company. I is the capital of ı, and suggestions do pair "Yılmaz" with "YILMAZ".

**What it did.** Both searches gave no items, so a rep would add them again. The import added two companies, which can't be merged or deleted. No other letter whose capital is one character was missed.

### Bug 5. A middle initial counts when the first name is an initial too

**Input.** Add J. Smith, js@x.org, and a contact who's only named J. A. Smith. Ask for the first one's duplicates. Then import `name,email / J. A. Smith,js@x.org`.

**Right answer.** The two are suggested by name, and the row goes to J. Smith. NOTES.md says that names match whatever their middle initials, and gives no exception.

**What it did.** Nothing was suggested, and the row was `added` as a third contact.

### For the owner to decide

Each of these was seen, and the notes allow it.

- **An opt-out doesn't cover another spelling of an international domain.** With pat@münchen.de opted out, pat@xn--mnchen-3ya.de isn't held, though it's the same mailbox. Nor does pat@example.com hold the same address in full-width letters.
- **Changing a leaked `ADMIN_TOKEN` doesn't end the tokens that it handed out.** A manager's token from the old one still worked after the restart. `GET /accounts` doesn't say who asked for a token or when, so each has to be revoked or replaced.
- **Suggestions are slow for up to a minute after a new book is filled by `POST /contacts`.** With 4,000 people, `GET /duplicates` took 10 s, and then 0.02 s once Postgres had analyzed the tables. With case 8's 5,000 Test Users it gave 504 in one run of two. Filling the book by imports avoids this.
- **Large imports at the same moment can be refused.** With two copies, and a few other writes a second, one of four files of 5,000 rows got 503, and so did five of eight. Those saved nothing. All went through on one quiet copy, and so did 16 files of 600 on the busy two. README.md only warns of a 503 for the sure duplicates.
- **A search misses some spellings of the same thing.** `O'Brien` doesn't find "O’Brien", and `4155550177` doesn't find "(415) 555-0177". A Korean name, or a Japanese が, that's stored in its separate parts isn't found by the usual form. Suggestions match all of these.
