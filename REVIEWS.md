# Reviews

## January 9, 2027, at 006bb86

I ran the built server with a stand-in mail relay and Chromium, and used scenes for anything that takes days. I found two bugs.

### Bugs

**1. A reader whose address has an accented letter can never sign in.**
- Input: import this file, and choose "Send invitation" for each reader. In Chromium, each follows their link, chooses a password, and then signs in with the address in the file.

      Reference,Email,Name,Tier,Days,Starts
      R1,bo@müller.de,Bo,Premium,30,2027-01-09
      R2,zoë@example.com,Zoë,Premium,30,2027-01-09

- Right answer: each sees their 30 premium days, as a reader at plain@example.com did. SPEC.md says that readers see their timeline, and the app took these addresses and mailed them.
- What it did: both were told "Your password has been set". Bo's sign-in then said "Those details don't match an account", and "Forgot your password?" mailed him nothing. Zoë couldn't send either form: "A part followed by '@' should not contain the symbol 'ë'". Both passwords worked when I called the server directly.
- Bo also ends up with two accounts for one mailbox. "Create an account" with bo@müller.de succeeded, and showed him "No membership yet". The list then had both bo@müller.de and bo@xn--mller-kva.de, and his next imported sale went to the one that he can't open. "Invite a reader", with an imported address of that kind, added a second account too. NOTES.md says that this form invites the imported reader, and that no two accounts have the same address.
- "Correct address" locks a reader out in the same way. I corrected Ann, who had joined, to ann@müller.de. She chose her new password, and was refused at sign-in.

**2. A file from Excel that's within the size limit is refused as too large.** This one is minor, since splitting the file gets round it.
- Input: choose a Windows-1252 file of 494,039 bytes. It has the header `Reference,Email,Tier,Days,Starts,Note`, CRLF line ends, and 2,000 rows like `W-0000,w0000@example.com,Basic,30,2027-03-01,NOTE`, in which each note is 10 "é" and 190 "x".
- Right answer: a preview of 2,000 new pieces. NOTES.md allows 512,000 bytes and 2,000 rows, in that encoding too.
- What it did: "That file is over 500 KB. Split it, and import each part." A file of just the same size, with 5 "é" in each note, was previewed.

### For the owner to decide
I saw each of these. They follow NOTES.md or README.md, or neither speaks of them, but they could hurt someone.

1. **Ditto marks lose a sale, and show it to another reader.** I pasted three sales, separated by tabs, in which the last two notes were a lone `"`. The preview had 2 new pieces, no skipped row and no problem. The third buyer got nothing, and their reference, address and terms became the second buyer's note, which readers see. That's valid CSV, but the preview shows no notes, so only the count gives it away.
2. **An address can't be corrected to the one that its reader has already joined with.** If Bo joins as bo@example.com to look for his membership, correcting boo@example.com to that is refused, as the ticket asks. His empty account can't be removed, so it has to be "corrected" to some other address first.
3. **A reader who misses the week after a correction is locked out.** Their old password is gone, and after eight days "Forgot your password?" mailed nothing. Accounts still says "Invited", and their menu can't send another link. "Invite a reader" does, but it also replaces their name with whatever is typed. Disabling and enabling an invited reader ends their link too, with no warning and no new one.
4. **Choosing a wrong time zone for a moment ends the day for everyone.** At 11:00 UTC, I chose Pacific/Auckland and then UTC again. Bo's 16 premium days became 15 at once, though his last day didn't move, and that morning's import could no longer be undone. Settings only warns of a zone where it's still yesterday.
5. **A backdated break gives nothing back for days that a canceled piece paid for.** Ann had two 30-day pieces, and the first was canceled after 10 days. A break over 5 of those days left her last day at April 9, and raised her canceled days from 20 to 25. The form does warn of it.
6. **Two of the same item in one order count as one.** Two rows with the same reference, reader, tier, days and start gave one piece and one skipped row. A shop that writes a row for each item would shortchange that buyer.
7. **A blogger can sign in as a reader,** by correcting their address to her own. README.md says so. Nothing is mailed to the old address, so the reader isn't told.

### What held
- Accounts: strangers and readers calling the blogger's routes, old links after correcting an address and then correcting it back, and a tab left open through a correction.
- Files: odd numbers, dates, separators and capitals, a repeated header, and UTF-16.
- Repeats: eight confirmations of one file at once, a grant sent again after a kill, and replies that were lost for ten minutes.
- The page: ticks across a change of group, going back to another reader with a dialog open, midnight in Asia/Kathmandu, and 1,600 random steps over four screens.
- Size: 12,000 readers, and one reader with 2,000 pieces, whose page took under 2 s. I invited all 12,000 with refused and deferred addresses among them, and killed the server partway. Every good address got its mail, and one got it twice.

## January 9, 2027, second review, at 31f162e

I looked where the review above didn't, with the built server, a stand-in mail relay, Chromium and scenes. I found one more bug. The code hasn't changed since that review, so its two are still open.

### Bug

**A good file with semicolons or tabs is refused as having no columns, if its cells have line breaks and commas.** Nothing is lost, but the message is false, and gives the blogger nothing to correct.
- Input: choose this file on Import, or paste it with tabs in place of the semicolons.

      Reference;Email;Name;Tier;Days;Starts;Note
      R1;bo@example.com;Bo;Premium;30;2027-01-09;"Dear Bo,
      Happy birthday, and enjoy!
      Love, Ann"

- Right answer: a preview of 1 new piece and 1 new reader. It's valid CSV, its header has every required column, and NOTES.md says that commas, semicolons or tabs may separate the cells. The same sale was previewed when commas separated its cells, when its note was on one line, and when its note had no commas.
- What it did: "That file has no Reference or Email or Tier or Days or Starts column."
- A column that should be ignored does it too. I used the header `Reference;Email;Tier;Days;Starts;Address`, and gave each sale the quoted two-line address `1 Main St, Apt 2` and `Salem, OR`. Every file of 2 to 17 sales was refused in the same words, and those of 1 and of 18 to 21 were previewed.

### For the owner to decide
I saw each of these. They follow NOTES.md, or it doesn't speak of them, but they could hurt someone.

1. **A sale can be given twice, with no warning.** I imported 365 days as `001042`, and then previewed the same row as `1042`, which is how a spreadsheet would save it again. It was a new piece, and moved the last day by a year. A sale that was entered by hand without a reference was also added again by an import, and a reference can't be put on it afterwards.
2. **A wrong sale that's noticed the next day blocks the shop's corrected file for good.** ORD-1002 was imported with 60 days in place of 365. The next day I canceled it, and the corrected file was still blocked, with its other sales. That row has to be changed or taken out of every later file that has it.
3. **A backdated piece cancels days that a reader had already used.** Ann had used 20 of her 30 basic days when the other 10 were canceled. The next day I gave her 30 premium days from the same start. Her basic piece then had 0 used and 30 canceled, so she had 30 days in all where she'd kept 20 and been given 30.
4. **An invitation that's never delivered still shows as "Invited".** With a relay that refused the mail, and with one that was down for four days, the blogger was told that it was on its way, and it never came. "Invite all who aren't invited yet" was gone, and nothing on Accounts said who had been missed. An outage of two days did no harm.
5. **An invitation doesn't say which blog it's from.** Its subject is "You're invited", its sender has no name, and its text is a link to choose a password and "If you didn't expect this email, ignore it." Imported buyers aren't expecting it, and it lasts a week.
6. **Of two files that are dropped on Import together, only the first is read.** There's no message, and the preview doesn't name its file.
7. **The spreadsheet could mislead a paywall.** A disabled reader is listed as Premium with nothing to mark them, there or on Readers. The address +1555@example.com is written as '+1555@example.com, as are others that begin with - or =.

### What held
- Timelines in Chromium: after each of 144 rounds of random grants, cancellations, restores, removals and breaks, an open page's pieces and last day matched a day-by-day model of my own, and it showed what a fresh page did.
- The page: ticks across pages, "Select all", double clicks, sending while offline, dates typed by keyboard, six browser languages, and a phone in dark mode.
- Accounts: a session that ends with a dialog open, Back after signing out, two bloggers demoting each other at once, and ADMIN_EMAIL after the first blogger's address was corrected. Links still worked late in their week after a correction or a second invitation. Names with markup or formulas did no harm.
- Files: 6,000 generated ones, of which five were refused in the same words as the bug above and the rest were read correctly. Also old Mac and mixed line ends.
- Saved data: upgrades from 1bcbb6e and 849fb8c kept the timelines, sessions and links. It refused to start on a log that was cut short or damaged, and on a folder that was in use.
- Size: with 2,000 readers, 60 pieces each and 312 breaks, the list took under 2 s.

I didn't try `stet release`, the Docker files, out/backup or any browser but Chromium.
