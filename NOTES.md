# Notes

## Open questions
None.

## Rules that always hold
"I" is a reader.

### Days
- Every day that I was granted is used, waiting or canceled, and is counted exactly once.
- My timeline is made from all of my pieces and all of the breaks. Each day on it is paid for by at most one piece, and by none during a break.
- I'm never on basic, or without a membership, while I have premium time that has started. My basic time waits, and loses nothing.
- Unless the pieces or the breaks change, I have a tier as a member on every day up to my last day, and I'm Premium on every day through my "Premium until".
- A day that's over stays over, even if the time zone changes, and a piece is never canceled from a day that's over.
- Days that a break has already given back aren't taken away again, unless the blogger undoes that break on the day that she entered it.

### Pieces
- Canceling a piece never takes away days that came from another, whether it's mine or someone else's.
- Canceling, restoring, editing or removing changes only the piece that the blogger chose, even from an old screen, and no break.
- A piece's reader, tier, length and start never change, and I'm never removed while I have a piece.
- No piece is ever erased, unless the blogger removes it, or undoes its import, on the day that it was entered.
- No two pieces ever have the same reference, so importing a file a second time changes nothing. Removing a piece frees its reference, and nothing else frees or changes one.

### Imports
- An import adds just the pieces that its preview showed, or nothing at all, and its undo removes all that remain of them together. Neither changes any other piece, or a break.
- Whether commas, semicolons or tabs separate a file's cells, it gives the same sales, unless a problem blocks it. What the later rows hold never changes how the header is read.

### Accounts
- Only a blogger changes the pieces, the breaks or the settings, imports or undoes an import, or changes someone else's account. That covers inviting them, correcting their address, disabling them and making them a blogger.
- I see only my own timeline, with its notes, and the blog's breaks, with their reasons. I'm never sent anyone else's address, or anything that depends on another's pieces, on a reference or on an import. A visitor sees only the blog's name, and can join or sign in.
- No two accounts ever have the same address, under either spelling, except that an earlier release may have saved both. If I've been invited at an address, I can sign in by typing it.
- Correcting an address or sending an invitation again changes no name, piece, reference, break or other account. Sending one again never ends a password.
- Once my address has been corrected, nothing that came from the old one lets anyone into my account: no link, password or session.
- On a site that's online, a mail's link leads to SITE_URL, whatever address the request came to.
- When the app is started as README.md shows, all of "Try it" runs in a real browser, and each link opens its page just as it's printed.

## Other rules

### Days and timelines
- A day begins at midnight in the blog's time zone, which is UTC until the blogger chooses one. If she chooses a zone where it's still yesterday, today lasts until that zone's calendar has passed it. If it's already tomorrow there, today ends at once, and so does her time to undo a piece, a cancellation or a break.
- Today counts as waiting until it's over. So the days left include today, a piece that's canceled today doesn't pay for today, and a break that's ended today has today as its first day back.
- Within a tier, the piece with the earliest start goes first, and then the one that was entered first.
- A piece has 1 to 3,660 days. Dates are in the years 2000 to 2099.
- The day that a membership runs out is its last paid day before a day with no membership. A piece that starts after that gap is shown separately.
- A reader who has a tier during a break is a paused member. Breaks that touch count as one, and this moves no days. "Basic takes its turn on" names the first day that basic pays for, so a reader can be "Basic, paused" in a break just before it.
- After a removal, the reader's timeline, totals and piece numbers are as if it had never been entered, so how many of their other pieces' days are used or canceled may change.
- A backdated piece or break gives the timeline that there would have been if it had been entered on time. So a canceled piece gets no days back from one: the days that it no longer pays for count as canceled.
- If the number of days in a break's warning is out of date when the blogger confirms it, she's refused and looks again.

### The blogger's list
- "Ending in 30 days" lists the current members whose last day is at most 30 days after today.
- A grant to several readers reaches all of them or none. Searching the list clears the ticks, and so a grant goes to readers who are listed together.
- The spreadsheet's last column is "Premium until". For a reader who's Premium today, paused or not, it's their last paid premium day before any basic day or day with no membership. Breaks don't interrupt it. For anyone else it's empty.

### Accounts and invitations
- An invited reader can be given time before they accept, and the invitation can only be withdrawn while they have no pieces. Disabling an account doesn't stop its clock.
- An import's new readers are "Not invited yet". Their time runs, but they can't join or ask for a link until they've been invited. The blogger can remove such an account while it has no pieces.
- She invites one of them from their menu or by "Invite a reader", or all of those who were counted when she was asked. Disabled accounts are left out, and if one of those counted has since been invited, disabled or removed, nothing is sent.
- "Send invitation again" is offered for anyone who's "Invited", even someone who was made a blogger before accepting. It goes to their present address, even if that has been corrected since the menu was opened, and the blogger is told that it's on its way. For anyone else, or if the site can't send mail, it's refused with a reason.

### Addresses
- Spaces around a typed address are dropped. "Invite a reader" and "Correct address" refuse one that an import wouldn't take.
- An accented domain and its xn-- spelling are one address, in every form, in imports and as ADMIN_EMAIL. An account keeps the spelling that it was saved with, which is the one that lists show and search. If an earlier release gave both spellings an account, each is found by its own.
- "Correct address" is on the menu of each reader who isn't disabled. It shows the present address, and says what will be mailed. Imports then find the reader by the new address, and the old one is free, like any unknown address.
- After a correction, a reader who had a password is "Invited" until they choose another, by a link that works for a week. That invitation can't be withdrawn, since an account that has been used is never removed.
- A correction is refused if any account has the new address, even this one, whatever its capitals, and the refusal says whose it is. It's also refused if the dialog said that nothing would be mailed, and the reader has since been invited. A refusal gives its reason and mails nobody.

### References
- A reference has 1 to 100 characters. Spaces around it are dropped, in the form as in a file, and it's then compared exactly.
- Adding time for one reader takes an optional reference, and the refusal of one that's in use says whose it is.

### Importing
- A file is CSV, chosen or pasted, of up to 500 KB (512,000 bytes) and 2,000 rows, not counting the header or empty rows. A chosen file's size is its size as saved, and a pasted one's is its size in UTF-8. A chosen file that isn't UTF-8 is read as Windows-1252, with a warning.
- Commas, semicolons, tabs or bars (|) may separate its cells. The separator is the one that finds the most required columns in the header.
- The header is the first row that isn't empty, and names the columns in any order. Reference, Email, Tier, Days and Starts (YYYY-MM-DD) are required. Name, Kind (Purchase if empty) and Note are optional. Other columns are ignored, and so is a row that has nothing in any of those eight.
- Spaces around a cell are ignored. Headers, addresses, tiers and kinds may be in any case.
- A file that's too large, has no sales, lacks a required column or has one of the eight twice is refused with one message. Otherwise every problem is listed with its row, as the spreadsheet numbers them. Nothing is read after a row whose quotes are broken.
- Each row has to be within the form's limits, even if it would be skipped. An address that mail can't be sent to is a problem, and so is a cell beyond the header's last column, which usually means a comma that should have been in quotes.
- A row that repeats a sale is skipped even if that piece is canceled. One that has a piece's or an earlier row's reference, with another reader, tier, days or start, is a problem.
- An unknown address adds a reader, with the first name that any row gives for it, or else the part before the @. A disabled account still gets its pieces.
- The preview saves nothing. Confirming is refused if the day has changed, or which rows or readers are new, and a fresh preview is then shown. It isn't refused for a break or another piece that has only moved a last day.
- Until its day ends, an import is listed on Readers and on Import, as in "Imported 3 pieces and 0 new readers", and any blogger can undo it. She's told how many pieces and readers will go, and is refused if either number is out of date.
- An undo takes canceled pieces too. A reader who stays after one isn't removed by undoing a later import.
