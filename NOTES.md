# Notes

README.md explains the terms, and says how each of the numbered rules is kept.

## Rules that must always hold

### Merges
1. If any merged contact had opted out of mail, the survivor is opted out too.
2. Two people marked as different never end up merged, even by way of a third.
3. A merged contact stays with its survivor for good, and so do its opt-out, deals and notes. A merge leaves the number of deals and notes unchanged.

### Pages and the mailing list
4. A confirmed value is never replaced by an imported one. Between equals, the newer one wins.
5. A contact's page shows every related deal, and the true source of each surviving field.
6. The mailing list, which is `GET /contacts?opted_out=false`, has exactly the people who are neither opted out nor held. So it never shows an opted-out person's address.

### Access
7. Only a manager merges, and nobody outside the team sees or changes the book.
8. A token that's revoked or replaced ends at once, even for a request that's still arriving. Once an account's token is revoked, no token that descends from it, or from an earlier one of that account, works again.

### Imports
9. An import is saved whole or not at all, and a preview saves nothing.
10. Importing a file again with the same query, straight afterward or at the same moment, changes nothing more.
11. An import merges nobody and opts nobody back in. One that's accepted has dropped no email from a row that says yes, and leaves none of those on the mailing list.

### Sure duplicates
12. `POST /duplicates/merge` only merges people who were linked by sure pairs when it began. It never joins two people whose names clash, even by way of a third.
13. Its preview changes nothing. Otherwise its reply lists exactly the merges that were saved, and they're saved together or not at all.

## Other rules

### Values
- A value from a phone call is confirmed, and any other is imported, unless the rep says otherwise.
- "Newer" means collected later, so a box of old trade show cards doesn't replace last week's details. If two values tie on trust and time, the one that was entered last wins.
- `collected_at` is the time of the request unless it's sent. One in the future, or before 1970, is refused.
- Values are weighed in the same way without a merge. To correct a confirmed value, add another confirmed one, or remove the wrong one.
- A name, a title, an email or a phone has up to 300 characters, which can't all be spaces but may all be invisible.
- An email that isn't an address is refused, and so is a phone with words in it, or with under 5 or over 18 digits.
- An email with punctuation or a symbol from outside ASCII, anywhere in it, isn't an address. Letters of any script are fine. If the book already has such an email, it's still shown, but doesn't match the address without those characters.

### Matching
- Names match whatever their case, accents, punctuation, honorifics, middle initials and word order. Nicknames and typos don't match.
- In a name, an apostrophe, or a ´ or ` typed for one, joins its two sides, and other punctuation parts them. So "O'Brien" matches "OBrien" and not "O Brien". Spaces count too, so "王小明" misses "王 小明".
- An initial is one letter of any script but Chinese, Japanese or Korean. Initials do count in a name with fewer than two other words, so "J. A. Smith" misses "J. Smith".
- Emails match whatever their case and "+tag", and at Gmail whatever their dots.
- Phones match in international form, and their extensions have to match too. A zero after the country code is ignored, even in Italy. A number keeps the country that it was read in when it was entered.
- The only dialing prefixes that are known are 0 and 00, and in North America 1 and 011. So a number that's typed with Russia's 8 or Australia's 0011 misses its duplicates.

### Suggestions and searches
- Suggestions use all of a person's names, emails and phones, including those that lost. People who are marked as different aren't suggested.
- A suggestion's score adds 4 for a shared email, 2 for a phone and 1 for a name.
- A search of contacts looks at all of a person's names, emails, phones and titles, including those that lost, and not at their company.
- A search of contacts or of companies ignores case and accents, on both sides, whether or not an accent was typed as a separate character. Hebrew and Arabic vowel marks count as accents, and "й" matches "и". So that Turkish names are found, i, I, ı and İ are one letter. Letters such as ø and ß don't match o and ss. A search that's only accents finds any text.

### Merges and marks
- A merge by hand is done whole or not at all. It doesn't need to have been suggested.
- A merged contact's id leads to its survivor on every route but a merge. That refuses it, since the manager may not have seen who it now stands for.
- The `contact_id` of a value, a deal or a note is the contact that it was added to, and a merge doesn't change it. A deal's `survivor_id` is whose it is now.
- Anyone on the team can mark two people as different, unless they're already merged.

### Sure duplicates
- Two people who are marked as different aren't a sure pair, so they don't link their groups, and each of those can still be merged.
- Two people whose names clash are still a sure pair, so everyone who's linked to either is left alone too.
- Initials are compared whatever their case and accents. All of them count, and so does their order. So "John A. Smith" clashes with "John A. B. Smith", and "J. A. Smith" with "A. J. Smith", though not with "Smith, J. A.".
- "Mr and Mrs Lee" is both a Mr and a Mrs, so it clashes with another of the same.
- A `POST /duplicates/merge` that conflicts with another write begins again, on the book as it then is. So two at the same moment act as one call and then the next.

### Holds
- A hold goes by every email of whoever opted out, including those that lost, and lasts only while the other's page shows a match. Emails match as they do for suggestions, and a mark of "different" doesn't lift a hold.
- Only someone who hasn't opted out is held. Their `opted_out` is false, and they're on neither `?opted_out=false` nor `?opted_out=true`. Their `mail_held_by` is the lowest id among the opted-out survivors who hold them, and anyone else's is null.
- A rep who tries to remove an email of someone who has opted out gets 403, since that could lift a hold.

### Imports
- A file that isn't UTF-8 is refused, and so is a blank `preview` or `trust`.
- `ignore` matches a heading as known columns are matched, and may name one that the file doesn't have. A column with no heading needs an empty `ignore=`.
- A row is blank if every cell is, however many it has. Blank rows count toward the 5,000, and a blank row 1 is no header. A row with only dropped or ignored cells is reported as `too_little`.
- `first_name` and `last_name` are joined before they're checked, and are dropped together, as "name".
- A note that's too long for `POST /contacts/:id/notes` is dropped.
- A company's name is compared as a search compares it.
- A *nameless* person has no name among their values. Marks of "different" don't change whom a row fits.
- A name that suggestions can't match, such as "Dr." or "???", matches the same text, in an import only. So it never makes a sure pair.
- A new note or opt-out is enough to make a row `updated`.
- A repeated import can report a row as `ambiguous` that it placed before, if later rows gave its details to someone else. If that row says yes, the repeat is refused.

### Deals, notes and companies
- A deal has one contact, and its amount is in cents of the team's one currency, from 0 up to 15 digits.
- A page's deals are those of the contact and of every contact merged into it. A colleague's deals at the same company aren't.
- A page's deals aren't paged, so one person's page can fail past about a million, and a merge into them is then saved but answers with an error.
- Contacts, companies, deals and notes can't be deleted, and notes and companies can't be edited. Companies aren't merged, and two may have one name.

### Requests
- A request has up to 64 KiB, apart from an import.
- A name in a query string that the route doesn't read is refused with 400, as one in a body is. A route that takes no body ignores one.
- Reps have no quota. Any rep can add rows without limit, remove for good any value but an opted-out person's email, or keep others' `GET /duplicates` waiting. A page shows no sign of a value that was removed.
