# Notes

## Open questions
- **What makes a value "confirmed"?** The spec names three sources, and doesn't say which are confirmed. Here a value from a phone call is confirmed, and any other is imported, unless the rep says otherwise.
- **Does "newer" mean collected later, or typed in later?** Here it's collected later, so a box of old trade show cards doesn't replace last week's details.
- **Can someone who opted out ask for mail again?** Here they can, but only a manager may record it.
- **Can a mistaken merge, or a mistaken mark of "different", be taken back?** Here neither can, since the spec says "never" and has no undo.
- **Which deals are "related" to a contact?** Here they're the deals of that contact and of every contact merged into it. A colleague's deals at the same company aren't.

## Rules that must always hold
1. If any merged contact had opted out of mail, the survivor is opted out too.
2. Two people marked as different never end up merged, even by way of a third.
3. A merge leaves the number of deals and notes unchanged, and the survivor has all of them.
4. A confirmed value is never replaced by an imported one. Between equals, the newer one wins.
5. A contact's page shows every related deal, and the true source of each surviving field.
6. Only a manager merges, and nobody outside the team sees or changes the book.
