# Reviews

## 2027-01-07, at 870064a

Tried on the built server: 150 drawn histories of values, marks, deals, notes and both kinds of merge, against a model written for this review; a mark and an opt-out racing two calls of `POST /duplicates/merge` on two copies; killing the server during that call; reps, strangers and repeated idempotency keys; names in a dozen scripts, odd emails, dates and queries; broken and repeated CSV; and books of 200,000 with up to 40,000 duplicates. No merge was wrong by the rules or half saved. There were two bugs.

### Bug 1. An import leaves the address in a row that says yes on the mailing list

**Input.** Add Pat Lee, pat@example.com. Then import this, where the address ends in a semicolon, as one copied from a mail program does:

    name,email,phone,opted_out
    Pat Lee,pat@example.com;,415 555 0100,yes

**Right answer.** Either the file is refused, as it is without the phone, or pat@example.com leaves the mailing list. Rule 12 says that an import "leaves no address from a row that says yes on the mailing list". The ticket for imports did say that a dropped cell counts as blank, but it made rule 12 a must, and here someone who said no is mailed.

**What it did.** It gave 200, with `added` and `"dropped": ["email"]`. It added a second Pat Lee, opted out and with no email, and `GET /contacts?opted_out=false` still listed the first, with pat@example.com. Nothing in the reply says that the opt-out missed. The same happens with `Pat Lee <pat@example.com>`, `mailto:pat@example.com`, `pat@example.com / pat@home.org`, a final full stop, or a zero-width space after the address, which nobody can see.

### Bug 2. Merging a large group makes the shared lists take seconds, or time out

**Input.** Add Test User, test@example.com, 20,000 times by `POST /contacts`. Import 180,000 different people, one in 50 of them opted out. Call `POST /duplicates/merge` with `{"preview": false}`. Then ask for `GET /contacts?opted_out=false` and `GET /contacts` about ten times, since only some requests are hit.

**Right answer.** Each gives its page in a fraction of a second. Before the merge, eight in a row took 0.15 s or less. The ticket's case 8 has such a group, and README.md says that even a person with 400,000 values only makes their page of the list take about 1 s.

**What it did.** The merge took 7 s. The next request for the mailing list gave 504 after 30 s. After a `vacuum analyze` and a restart, the first five took 0.3 s, and three of the next four lists gave 504. It's the first page that fails, so the caller gets no `next`, and a merge can't be undone. In a like book, filled by SQL, adding one more Test User gave 500 after 30 s, though the contact was saved.

At the size of case 8, with 5,000 Test Users in a book of 10,000, the lists and that `POST /contacts` often take 4 s, where the lists took 0.03 s before. `GET /contacts/1` took up to 3.8 s in books filled by SQL.

### For the owner to decide

Each of these follows the ticket or the notes, and each was seen.

- **A sure pair can be two people, and the merge is final.** "Mr Lee" and "Mrs Lee" at one family address were merged, though their phones differed. So were two people entered as "N/A", none@none.com. A preview also pairs "John A. Smith" with "John B. Smith", "A. Ravi Kumar" with "B. Ravi Kumar", and "Nguyễn Văn Hùng" with "Nguyễn Văn Hưng", when they share an email. Should differing honorifics or initials keep a pair from being sure?
- **A preview doesn't bind the real call.** A pair that was added after the preview was merged too. A rep can also make any two people a sure pair, by giving one the other's name and email, and the preview shows the manager only ids.
- **One mark stops a whole group, and the reply doesn't say so.** With eight of Jo Day, jo@x.org, two of them marked as different, the reply was `{"merges": []}`. This is the open question in NOTES.md.
- **A large merge holds up other writes.** While 40,000 pairs were merged, adding a contact and recording an opt-out took 12.6 s together. All were saved. Sending that call again with its `Idempotency-Key` gives 409 `already_done`, so a manager who lost the reply can't get the list. With 5,000 pairs the reply is sent again.
- **A file that was accepted can be refused the second time.** `name,email,opted_out / Ann Wu,info@acme.com, / ,info@acme.com,yes / Bob Ray,info@acme.com,` gives 200 and then 400. Nothing is lost, but a rep who retries is told that the file failed.
- **A rep can empty a contact for good.** One removed a person's confirmed name and email, and nothing on the page shows that they were there.
