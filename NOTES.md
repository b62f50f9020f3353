# Notes

## Open questions
None.

## Rules that always hold
- Every day that I was granted is used, waiting or canceled, and is counted exactly once.
- Each day on my timeline is paid for by at most one piece.
- I'm never on basic, or without a membership, while I have premium time that has started. My basic time waits, and loses nothing.
- Nobody's time runs during a break.
- Unless the pieces or the breaks change, I have a tier as a member on every day up to my last day, and I'm Premium on every day through my "Premium until".
- Canceling a piece never takes away days that came from another, whether it's mine or someone else's. It changes no other piece and no break, and nor does restoring or removing one. The one exception is undoing an import, which removes all of that import's remaining pieces together.
- Canceling, restoring, editing or removing only ever touches the piece that the blogger chose, even from an old screen.
- My timeline is made from all of my pieces and all of the breaks, and I'm never removed while I have a piece.
- A piece's reader, tier, length and start never change. No piece is ever erased, unless the blogger removes it, or undoes its import, on the day that it was entered.
- No two pieces ever have the same reference, so importing a file a second time changes nothing. Removing a piece frees its reference, and nothing else frees or changes one.
- Whether commas, semicolons or tabs separate a file's cells, it gives the same sales, unless a problem blocks it. What the later rows hold never changes how the header is read.
- An import adds just the pieces that its preview showed, or nothing at all. Neither it nor its undo changes any other piece.
- A day that's over stays over, even if the time zone changes.
- A piece is canceled from the day on which the blogger cancels it, and never from an earlier one.
- Days that a break has already given back aren't taken away again, unless the blogger undoes that break on the day that she entered it.
- Only the blogger changes the pieces, the breaks and the blog's settings.
- I see only my own timeline, and nothing that I'm sent depends on anyone else's pieces.
- Only a blogger imports, undoes an import or sees references, and nothing that I'm sent depends on them.
- Correcting an address changes no piece, reference or break, and no other account.
- Only a blogger corrects an address, and no two accounts ever have the same one, except that an earlier release may have saved each of its spellings.
- If I've been invited at an address, I can sign in by typing it, and its other spelling never gets a second account.
- Sending an invitation again changes no name, piece, reference or other account, and never ends a password.
- Once my address has been corrected, nothing that came from the old one lets anyone into my account: no link, password or session.

### Who may do what
| | Visitor | Reader | Blogger |
|-|-|-|-|
| See the blog's name, join and sign in | yes | yes | yes |
| See their own timeline, and the blog's breaks | | yes | yes |
| See every reader's timeline and email address | | | yes |
| Add, relabel, cancel, restore and remove pieces | | | yes |
| Import sales, undo an import, and see references | | | yes |
| Add and call off breaks, and change the settings | | | yes |
| Invite people, send an invitation again, disable them, and make someone a blogger | | | yes |
| Correct a reader's address | | | yes |

## Other rules
- A day begins at midnight in the blog's time zone, which is UTC until the blogger chooses one. If she chooses a zone where it's still yesterday, today lasts until that zone's calendar has passed it. If it's already tomorrow there, today ends at once, and so does her time to undo a piece, a cancellation or a break.
- Today counts as waiting until it's over. So the days left include today, and a piece that's canceled today doesn't pay for today.
- Within a tier, the piece with the earliest start goes first, and then the one that was entered first.
- A piece has 1 to 3,660 days. A break has 1 to 366, and can't overlap another. Dates are in the years 2000 to 2099.
- The day that a membership runs out is its last paid day before a day with no membership. A piece that starts after that gap is shown separately.
- During a break, a reader keeps the best tier that they have started and not used up. One who's paid for on both the day before it and the day after it is a paused member throughout, with at least the lower of those two days' tiers. Breaks that touch count as one, and this moves no days. "Basic takes its turn on" names the first day that basic pays for, so a reader can be "Basic, paused" in a break just before it.
- The spreadsheet's last column is "Premium until". For a reader who's Premium today, paused or not, it's their last paid premium day before any basic day or day with no membership. Breaks don't interrupt it. For anyone else it's empty.
- Canceling takes only a piece's waiting days, and its used days stay used. It can be undone until the end of the day on which it was made.
- Any blogger can remove a piece until the end of the day on which it was entered, whether it's waiting, used up or canceled. She first sees the timeline before and after. A piece that was saved without its day of entry, by an earlier release, can't be removed.
- After a removal, the reader's timeline, totals and piece numbers are as if it had never been entered. Their other pieces keep their terms, their order and their days of cancellation, so how many of their days are used or canceled may change.
- A break that hasn't begun can be removed, and one that's under way can be ended, so that today is the first day back. If the number of days in her warning is out of date when she confirms, she's refused and looks again.
- A backdated piece or break gives the timeline that there would have been if it had been entered on time. So a canceled piece gets no days back from one: the days that it no longer pays for count as canceled.
- A grant to several readers gives each a piece of their own, or else fails for all of them. Searching the list clears the ticks, and so a grant goes to readers who are listed together.
- "Ending in 30 days" lists the current members whose last day is at most 30 days after today.
- An invited reader can be given time before they accept, and the invitation can only be withdrawn while they have no pieces. Disabling an account doesn't stop its clock.
- A blogger is only listed among the readers if she has pieces.
- Readers see the notes on their pieces and the reason for each break.

### Addresses
- Any address that an import takes works as typed, for signing in, joining, "Forgot your password?" and "Invite a reader". Spaces around it are dropped. "Invite a reader" refuses any other.
- An accented domain and its xn-- spelling are one address, in those forms, in imports and corrections, and as ADMIN_EMAIL. An account keeps the spelling that it was saved with, which is the one that lists show and search.
- If an earlier release gave both spellings an account, both stay, and each is found by its own spelling.

### Sending an invitation again
- On Accounts, the menu of anyone who's "Invited" has "Send invitation again", whether or not their link has lapsed. That includes someone who was made a blogger before accepting.
- It mails one new link to their present address, even if that has been corrected since the menu was opened. The link works for a week, and ends the earlier one. The blogger is told that it's on its way.
- It's refused, with a reason and no mail, if they've accepted, are disabled, have been removed or are "Not invited yet", or if the site can't send mail.

### References
- A reference has 1 to 100 characters. Spaces around it are dropped, in the form as in a file, and it's then compared exactly.
- Adding time for one reader takes an optional reference, and refuses one that's in use, saying whose it is. Adding time for several takes none.

### Importing
- A file is CSV, chosen or pasted, of up to 500 KB (512,000 bytes) and 2,000 rows, not counting the header or empty rows. Commas, semicolons, tabs or bars (|) may separate its cells. The header alone decides which, by the one that finds the most required columns in it. A chosen file that isn't UTF-8 is read as Windows-1252, with a warning. A chosen file's size is its size as saved, and a pasted one's is its size in UTF-8.
- The header is the first row that isn't empty, and names the columns in any order. Reference, Email, Tier, Days and Starts (YYYY-MM-DD) are required. Name, Kind (Purchase if empty) and Note are optional. Other columns are ignored, and so is a row that has nothing in any of those eight.
- Spaces around a cell are ignored. Headers, addresses, tiers and kinds may be in any case.
- A file that's too large, has no sales, lacks a required column or has one of the eight twice is refused with one message. Otherwise every problem is listed with its row, as the spreadsheet numbers them, and one problem blocks the whole file. Nothing is read after a row whose quotes are broken.
- Each row has to be within the form's limits, even if it would be skipped. An address that mail can't be sent to is a problem, and so is a cell beyond the header's last column, which usually means a comma that should have been in quotes.
- A cell that holds a line break, an @ and four or more of the file's separators is a problem, even in an ignored column or the header. Its row is listed once, saying that a stray quote may have joined two rows.
- A row is new unless a piece or an earlier row has its reference. If one does, with the same reader, tier, days and start, the row is skipped, even if that piece is canceled. If any of those four differs, it's a problem.
- New rows are entered today, in the file's order, after their reader's other pieces.
- An unknown address adds a reader, with the first name that any row gives for it, or else the part before the @. An existing account is left as it is, and a disabled one still gets its pieces.
- The preview saves nothing. Confirming is refused if the day has changed, or which rows or readers are new, and a fresh preview is then shown. It isn't refused for a break or another piece that has only moved a last day.
- An import mails nobody. Its new readers are "Not invited yet", and their time runs, but they can't join or ask for a link until they've been invited. The blogger invites one from their menu or by "Invite a reader", or all of those who were counted when she was asked. Disabled accounts are left out, and if one of those counted has since been invited, disabled or removed, nothing is sent. She can remove such an account while it has no pieces.
- Until its day ends, an import is listed on Readers and on Import, as in "Imported 3 pieces and 0 new readers", and any blogger can undo it. She's told how many pieces and readers will go, and is refused if either number is out of date.
- Undo removes the import's remaining pieces, canceled or not. The readers that it added go too, unless they've been sent an invitation or have another piece. One who stays isn't removed by undoing a later import.

### Correcting an address
- On Accounts, a reader's menu has "Correct address". It shows the present address and says what will be mailed. It isn't offered for a blogger or a disabled account, and is refused for them.
- It's still the same reader, with the same name, even one that was taken from the old address. Imports find them by the new address, and the old one is free, like any unknown address.
- A reader who's "Not invited yet" stays so, and isn't mailed. Any other gets one invitation at the new address, whose link works for a week. Nothing is mailed to the old address, not even a link that was waiting to be sent.
- A reader who had a password loses it, is signed out everywhere, and is "Invited" until they choose another. That invitation can't be withdrawn, since an account that has been used is never removed.
- Spaces around the new address are dropped. It's refused if an import wouldn't take it, or if any account has it, even this one, whatever its capitals or its domain's spelling. The refusal says whose it is.
- It's refused if the address has changed since the dialog was opened, or if a mail is due and the site can't send any. It's also refused if the dialog said that nothing would be mailed, and the reader has since been invited.
- A refusal gives its reason, changes nothing and mails nobody.
