# Subscriber Time and Gifts

A membership timeline for a blog. The blogger records each plan, gift or goodwill extension as a *piece*: a number of days at the basic or the premium tier. The app lays each reader's pieces end to end. Premium time interrupts basic time, which waits its turn, and the blogger's breaks stop everyone's clock.

Readers see their tier, the day that their membership runs out, and where every day has gone. The blogger sees who is about to run out, previews a piece, a cancellation or a removal before she makes it, gives time to many readers at once, and downloads the list as a spreadsheet. She can import her shop's sales from a CSV file, which skips the ones that are already here and mails nobody, and can undo that until midnight. If a buyer mistyped their address, she corrects it on Accounts, and they keep their time. The app takes no payments, and doesn't lock the blog itself. NOTES.md has the rules.

"Invited" on Accounts doesn't mean that the mail arrived, or that its link still works, since a link lasts a week. If a reader has missed theirs, choose "Send invitation again" from their menu.

Two stray quotes in a file, such as ditto marks, make one cell of everything between them, and a file can't show whether they were meant. So a cell that holds a line break, an @ and four or more of the file's separators is a problem, even in an ignored column, and blocks the import. That rule can miss a stray quote, and it can refuse an honest cell, which then has to be reworded.

## Starting it

    ADMIN_EMAIL=you@example.com ADMIN_PASSWORD='a long password' stet run --watch

Open http://127.0.0.1:8081 and sign in with those, as the blogger. Choose your time zone in Settings, and then import your sales, invite readers or let them join. `stet run` prints the mail that it would send. It needs Node 22.15 or later, and some tests need Chromium and Python 3.

    stet prove --thorough
    stet test --thorough --scripts

## What's proved
For any pieces and breaks:
- The timeline matches the day-by-day rules in share/clock_rules.stet.
- Each piece's used, waiting and canceled days add up to what was granted, and a piece that isn't canceled is laid out in full.
- No day is charged to two pieces, and none is charged during a break.
- While a reader has premium time that has started, each day on their timeline is a premium one or a break.
- Canceling a piece cancels just its waiting days. Every other piece keeps its used days, has at least as many waiting, and gets none of them later.
- A reader's tier, last day, "Premium until" and totals match the rules in share/standing_rules.stet.
- A reader is shown the best tier that they've started and not used up. In a break with a paid day on each side, they keep at least the lower of those two days' tiers.
- A reader is told that they have no time left just when no day is waiting.
- Unless the pieces or the breaks change, a member is told the same last day on every day up to it, and has no tier on the day after. Until then they have a tier on every day, in a break or not, and are Premium on every day through "Premium until".

For each call that the server has now:
- A grant gives each reader named one piece, on the terms entered and after their others, and saves any reference with it. It changes nothing else. It's only refused if it names nobody or an unknown reader, or if its reference is too long, is in use or is for several readers.
- Canceling, restoring, relabeling and removing make just that change, and only to the piece that the page named.
- A cancellation takes as many days as the blogger was told. Every other piece, of that reader or of another, keeps its used days and has at least as many waiting. It's accepted if the piece has days waiting, isn't canceled yet, and her screen is up to date.
- A canceled piece can be restored until its day of cancellation is over, and not after.
- A removal is accepted just when a blogger asks on the piece's day of entry, and it's still as she saw it. Every other piece stays as it was, in the same order.
- An import is only accepted on the day of its preview, and if no problem was found in the file. It adds just the pieces and the readers that the server previewed. Each piece has its reference, and comes after its reader's others, in the file's order. No other piece, reference or name changes, and no break.
- Of the rows that were read from the file, an import adds just those whose reference is on no piece and no earlier row. Each of the rest repeats a sale, with the same reader, tier, days and start. Importing the same file straight afterwards is refused. That every row is read, is read correctly and goes to the right reader is only tested.
- An import's preview gives each reader who gains a piece the right tier and last day, before and after, and the right number of days used at once.
- An undo is only accepted on its import's day. It removes just the import's remaining pieces, and the readers that it added who are still "Not invited yet" and have no other piece. As many go as the blogger was told.
- Correcting an address changes no piece, reference, break or name, and a reader who's "Not invited yet" stays so. It's only accepted for a reader who isn't disabled and still has the address that was shown, and only if no account is found at the new one.
- A correction asks Stet to change that reader's address and nobody else's, and to replace any password that they had. Unless they're "Not invited yet", it also asks for one link to be mailed to them.
- Sending an invitation again changes no name, piece, reference or break. It asks Stet to mail one link, to the person chosen, and only if they're "Invited": they have no password, aren't disabled, and aren't "Not invited yet".
- Adding a break saves the dates and the reason entered, and changes nothing else. It's only refused if it's backwards, is over 366 days or overlaps another.
- Calling a break off does what the blogger was told. It removes the break or ends it, with as many days kept or charged again as her warning said, and changes nothing else. If her screen is up to date, it's accepted for a break that has no day in the past, was entered today, or is under way, even on its last day.
- A reader's timeline is made from all of their pieces, in order, and all of the breaks, and from nobody else's pieces. A preview of a grant, a cancellation or a removal differs from it only by that change.
- In the blogger's list, each row has the right tier, last day, "Premium until" and days left. Of the accounts that Stet lists, it leaves out only bloggers who have no pieces, and anyone with no name saved, such as someone who's joining at that moment.
- When a reader asks for any timeline, the blog's name or their own name, or changes their name, the answer doesn't depend on anyone else's pieces, or on any reference or import. That goes for refusals too. A new call isn't covered until it's added to src/privacy.stet.

For every change that the server can make, including any that's added later:
- Only a blogger changes the pieces, the breaks or the settings, imports or undoes an import.
- No change gives two pieces the same reference. A reference is only saved with a new piece, never changes, and is freed just when that piece is removed.
- An import and its undo change no piece but the import's own, and no break. An undo leaves none of the import's pieces.
- A piece is never moved to another reader, and its tier, length and start never change.
- A piece is saved with the day on which it's entered, and can't be erased on any other. One that was saved without that day is never erased.
- A new piece never gets the id of one of its reader's removed pieces, so an old screen can't mistake one for the other.
- A piece is only given to a known reader, who isn't removed while they have any.
- No change makes today an earlier day, not even a change of time zone.
- Canceling or restoring a piece never reaches back before today. Neither they nor a removal change another piece or a break, except that an undo removes its import's pieces together.
- The days that a break has given back stay given, unless it's removed on the day that it was entered.

The functions that hand out saved pieces refuse anyone but their reader or a blogger, and the compiler checks that only they and the store's rules can open one. It also checks that only a correction changes another person's address or password.

Wherever a reader is added, kept or removed above, what's proved is the app's own record of them: their name, their pieces and whether they're "Not invited yet". Their account, with its address, password and mail, is kept by Stet, and what happens to it is only tested. So is the rule that no two accounts have the same address.

The proofs are about calls that return, so they don't rule out a panic, and they say nothing of how long a reply takes. They take Stet's word for its store and for who is signed in, and the machine's word for the time.

## What's checked as it runs
- That breaks don't overlap, and that the time zone is a real one, are checked on every save. So is the rule that a new account doesn't have another's address under its other spelling, as bo@xn--mller-kva.de is of bo@müller.de.

## What's only tested
- Which day is "today" in the blog's time zone, and how long it lasts after the zone is changed.
- That a reader is refused the blogger's calls, such as her list, her references and her previews, and that joining, signing in and changing or resetting a password tell nothing of another's time. Nor is it proved that email addresses stay private.
- That a refused change saves nothing, that the settings are saved as entered, and everything else about accounts.
- That the blogger's list is given every account, its small drawings, and the spreadsheet that's made from it.
- How the page shows the proved answers. Its figures, lists and drawings are compared with answers that were worked out by hand, and its screens are tried with the longest names and notes.
- That an open menu or dialog sends the id of the piece that was chosen, and that a break's warning sends the number that it showed.
- Reading a file: its encoding, separator, rows, columns, cells and limits, the wording and row of each problem, which account an address belongs to, and a new reader's name.
- That a good file or an up-to-date undo is accepted, that the preview counts its skipped rows, that the page confirms the preview that it shows, and that today's imports are listed.
- Which spellings are one address, and that any address that an import takes works for signing in, joining, asking for a link and being invited.
- That an import mails nobody, and that its readers are marked as invited just when they're sent an invitation.
- That only a blogger corrects an address, that a good one is accepted and a malformed one isn't, and that no other account changes or has the same one. Also that the old address's links, password and sessions end, and that it gets no more mail.
- That only a blogger sends an invitation again, that it's accepted for anyone who's "Invited", that its link works for a week and ends the earlier one, and that no other account changes.
- That an invitation can be withdrawn once its reader has no pieces.
- Whole histories of grants, imports, undos, corrected addresses, cancellations, removals, breaks, midnights, time zones and restarts, which are compared with plain lists.
- Stale screens, two bloggers acting at once, lost replies, crashes, files of 2,000 rows, and a blog of 2,000 readers with 36 pieces each.

## Finding your way
- share/ is what both sides use. Start with clock_rules.stet, and then read timeline.stet, standing_rules.stet, standing.stet and guarantees.stet.
- src/ is the server. state.stet has the saved data and its rules, and access.stet says who may see a piece. saved_rows.stet defines the words that the server's claims use. An import goes through sales_file.stet, import_plan.stet, import_preview.stet and imports.stet, and import_rules.stet says what it has to do. address_book.stet finds the account that has an address, and addresses.stet corrects one.
- site/ is the page, which starts in site/src/app.stet. It uses Stet's look, data table, dialogs, menus, tabs, toasts, tooltips, combobox, and the file button and drop zone from uploads. It leaves that part's queue, since a file is read in the page and sent as text, as a pasted one is. The timeline has three fixed ranges in place of extra/zoomable, which would enlarge its labels along with its days.

## Putting it online
Stet's pages are experimental.

For a hosting service, run `stet release --verify --target x86_64-linux-gnu` and then `stet deploy docker`, which adds a Dockerfile and out/backup. Ship everything in out/, and give it these settings. `stet doc DEPLOY BACKUPS` has the rest.
- HOST=0.0.0.0 serves other machines, and PORT is 8080 by default. HOSTS lists the names that people call it by, separated by commas, such as notes.example.com or a router's nas.lan or nas.fritz.box. The server refuses any other, apart from an address or a local name such as localhost.
- STET_BEHIND_PROXY=https says that a proxy in front of it handles TLS. With no proxy, as on a local network, set it to `none`. Passwords and cookies then travel unencrypted.
- DATA is the folder that it saves in, which has to be on a disk that lasts. After the first start, set DATA_THERE=1, so that it won't start empty if that disk is missing. Back it up with `out/backup --from FOLDER --to NEW_FOLDER`, and never with cp.
- ADMIN_EMAIL and ADMIN_PASSWORD add the blogger. Use an address that's yours, since its mail can reset the password. If no blogger can sign in, a new address adds another. A blogger can make someone else one, and they can then demote or disable each other. A blogger could also sign in as any reader, or as a blogger whom she has demoted, by correcting their address to one of her own.
- SMTP is the mail relay's HOST:PORT, and SMTP_LOGIN is user:password@HOST if it needs a login. The relay has to offer SMTPUTF8 to mail an address that has an accent before its @. MAIL_FROM is the sender's address, and SITE_URL is where a mail's links lead. Without these, nobody can join or be invited, and an address can only be corrected for a reader who isn't invited yet.
