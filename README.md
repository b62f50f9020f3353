# Subscriber Time and Gifts

This web app keeps track of how much membership time each of a blog's readers has. The blogger records each plan, gift or goodwill extension as a *piece*, which is a number of days at the basic or the premium tier. The app lays each reader's pieces end to end. Premium time interrupts basic time, which waits its turn, and the blogger's breaks stop everyone's clock.

Readers sign in to see their tier, the day that their membership runs out, and where every day has gone. The app takes no payments, and doesn't lock the blog itself.

## Try it
You need Stet, and Node 22.15 or later. Start the app from this folder:

    ADMIN_EMAIL=you@example.com ADMIN_PASSWORD='a long password' stet run

The first start can take a couple of minutes to build, and makes an empty store in data/. Wait until it prints `ready 8080`, and then open http://127.0.0.1:8080. This example gives the same answers on any day, so long as you finish it before midnight UTC.

1. **Sign in** as `you@example.com`, with `a long password`. You're the blogger, and the page says "No readers yet".
2. **Add a reader.** Choose "Invite a reader", enter `Ann` and `ann@example.com`, and choose "Invite". Then choose Ann's name in the list.
3. **Record her basic plan.** Choose "Add time", "Annual plan" and "Add piece". That gives her 365 basic days from today.
4. **Record her premium gift.** Choose "Add time" and "Gift month", set Tier to Premium, and choose "Add piece". That gives her 30 premium days from today.
5. **Read her timeline.** It's as in the middle column below. The gift goes first, and her plan waits for it.
6. **Cancel the gift.** Under Pieces, open the menu at the end of the "Gift month" row. Choose "Cancel the rest", and then "Cancel 30 days". Her plan moves up, and keeps all of its days.

| Her page shows | With the gift | Once it's canceled |
|-|-|-|
| Today's tier | Premium | Basic |
| Last day | in 394 days | in 364 days |
| Days granted | 395 | 395 |
| Used | 0 | 0 |
| Waiting | 395 | 365 |
| Canceled | 0 | 30 |
| Day by day | 30 premium days, then 365 basic | 365 basic days |

On your own machine, mail is printed in the terminal and isn't sent. To see what Ann sees, open her invitation's link from there in a private window, choose a password, and sign in as her.

## Running a blog with it
First name your blog and choose its time zone, in Settings. Then invite your readers, let them join, or import your shop's sales from a CSV file. An import skips the sales that are already here, mails nobody, and can be undone until midnight.

The Readers screen shows who is about to run out. From there you can give time to many readers at once, or download the list as a spreadsheet. A reader's page previews a new piece, a cancellation or a removal before you make it. Enter your days away on Breaks. If a buyer mistyped their address, correct it on Accounts, and they keep their time.

NOTES.md has the finer rules. These two limits are worth knowing early:

- "Invited" on Accounts doesn't mean that the mail arrived, or that its link still works, since a link lasts a week. If a reader has missed theirs, choose "Send invitation again" from their menu.
- Two stray quotes in a file, such as ditto marks, make one cell of everything between them, and a file can't show whether they were meant. So a cell that holds a line break, an @ and four or more of the file's separators blocks the import, even in the header or an ignored column, and its row is listed once. That rule can miss a stray quote, and it can refuse an honest cell, which then has to be reworded.

## Putting it online
Stet's pages are experimental.

For a hosting service, run `stet release --verify --target x86_64-linux-gnu` and then `stet deploy docker`, which adds a Dockerfile and out/backup. Ship everything in out/, and give it these settings.

- HOST=0.0.0.0 serves other machines, and PORT is 8080 by default. HOSTS lists the names that people call it by, separated by commas, such as notes.example.com or a router's nas.lan or nas.fritz.box. The server refuses any other, apart from an address or a local name such as localhost.
- STET_BEHIND_PROXY=https says that a proxy in front of it handles TLS. With no proxy, as on a local network, set it to `none`. Passwords and cookies then travel unencrypted.
- DATA is the folder that it saves in, which has to be on a disk that lasts. After the first start, set DATA_THERE=1, so that it won't start empty if that disk is missing. Back it up with `out/backup --from FOLDER --to NEW_FOLDER`, and never with cp. Keep the backups on another machine, since the app keeps no second copy.
- ADMIN_EMAIL and ADMIN_PASSWORD add the blogger. Use an address that's yours, since its mail can reset the password. If no blogger can sign in, a new address adds another. A blogger can make someone else one, and they can then demote or disable each other. A blogger could also sign in as any reader, or as a blogger whom she has demoted, by correcting their address to one of her own.
- SMTP is the mail relay's HOST:PORT, and SMTP_LOGIN is user:password@HOST if it needs a login. The relay has to offer SMTPUTF8 to mail an address that has an accent before its @. MAIL_FROM is the sender's address, and SITE_URL is where a mail's links lead. Without these, nobody can join or be invited, and an address can only be corrected for a reader who isn't invited yet.

## What's proved and what's only tested
A proof covers every input, and a test covers those that it tries. A sentence that's marked † is proved of every change that the server can make, including any that's added later. The others are proved of the code as it is now. The first three subjects are the rules in SPEC.md.

### Every day is counted exactly once
These are proved:
- Each piece's used, waiting and canceled days add up to what was granted, and a piece that isn't canceled is laid out in full.
- No day is charged to two pieces, and none is charged during a break.
- A reader's timeline is made from all of their pieces, in order, and all of the breaks, and from nobody else's pieces. It matches the day-by-day rules in share/clock_rules.stet.

How the page shows those answers is only tested, against figures that were worked out by hand.

### Canceling one piece takes no days from another
These are proved:
- Canceling a piece cancels just its waiting days, and as many as the blogger was told. Every other piece, of that reader or another, keeps its used days and has at least as many waiting. None of the reader's other days comes later than it would have.
- A cancellation is accepted if the piece has days waiting, isn't canceled yet, and her screen is up to date. The piece can be restored until that day is over, and not after.
- Canceling and restoring never reach back before today.† Neither they nor a removal change another piece or a break, except that an undo removes its import's pieces together.†

It's only tested that an open menu or dialog sends the piece that was chosen.

### Only the blogger changes pieces, and readers see only their own
These are proved:
- Only a blogger changes the pieces, the breaks or the settings, imports or undoes an import.†
- The functions that hand out saved pieces refuse anyone but their reader or a blogger. The compiler checks that only they and the store's rules can open one.
- When a reader asks for any timeline, the blog's name or their own name, or changes their name, neither the answer nor a refusal depends on anyone else's pieces, or on any reference or import. A new call isn't covered until it's added to src/privacy.stet.

It's only tested that a reader is refused the blogger's list, references and previews, that email addresses stay private, and that joining, signing in and changing or resetting a password tell nothing of another's time.

### Tiers and last days
These are proved:
- A reader's tier, last day, "Premium until" and totals match the rules in share/standing_rules.stet. They're told that they have no time left just when no day is waiting.
- While a reader has premium time that has started, each day on their timeline is a premium one or a break.
- A reader is shown the best tier that they've started and not used up. In a break with a paid day on each side, they keep at least the lower of those two days' tiers.
- Unless the pieces or the breaks change, a member is told the same last day, and has a tier, on every day up to it, and has none on the day after. They're Premium on every day through "Premium until".
- Each row of the blogger's list has the right tier, last day, "Premium until" and days left. Of the accounts that it's given, it leaves out only bloggers who have no pieces, and anyone with no name saved, such as someone who's joining at that moment.
- No change makes today an earlier day, not even a change of time zone.†

That the time zone is a real one is checked on every save. Only tests cover which day is "today" there, how long it lasts after a change of zone, and that the settings are saved as entered. The same goes for the list's drawings, its spreadsheet, and its being given every account.

### Adding, editing and removing pieces
These are proved:
- A grant gives each reader named one piece, on the terms entered and after their others, saves any reference with it, and changes nothing else. It's only refused if it names nobody or an unknown reader, or if its reference is too long, is in use or is for several readers.
- Canceling, restoring, relabeling and removing make just that change, to the piece that the page named. The preview of a grant, a cancellation or a removal differs from the timeline only by that change.
- A removal is accepted just when a blogger asks on the piece's day of entry, and it's still as she saw it. A piece can't be erased on any other day, or at all if an earlier release saved it without that day.†
- A piece's reader, tier, length and start never change.† It's only given to a known reader, who isn't removed while they have any.†
- A new piece never gets the id of one of its reader's removed pieces, so an old screen can't mistake one for the other.†
- No change gives two pieces the same reference.† A reference is only saved with a new piece, never changes, and is freed just when that piece is removed.†

### Breaks
These are proved:
- Adding a break saves the dates and the reason entered, and changes nothing else. It's only refused if it's backwards, is over 366 days or overlaps another.
- Calling one off removes it or ends it, with as many days kept or charged again as the blogger was told, and changes nothing else. If her screen is up to date, she can remove a break that has no day in the past or was entered today, and end any other that's under way, even on its last day.
- The days that a break has given back stay given, unless it's removed on the day that it was entered.†

That breaks don't overlap is checked on every save. It's only tested that a break's warning sends the number that it showed.

### Importing
These are proved:
- An import is only accepted on the day of its preview, and if no problem was found in the file. It adds just the pieces and the readers that the server previewed. Each piece has its reference, and comes after its reader's others, in the file's order. No other reference or name changes.
- Of the rows that were read, it adds just those whose reference is on no piece and no earlier row. Each of the rest repeats a sale, with the same reader, tier, days and start. Importing the same file straight afterwards is refused.
- For each reader who gains a piece, the preview works out the right tier and last day, before and after, and the right number of days used at once.
- An undo is only accepted on its import's day. It removes the import's remaining pieces, and just those of its new readers who haven't been invited and have no other piece. As many go as the blogger was told.
- An import and its undo change no piece but the import's own, and no break.†

Reading a file is only tested. That covers its encoding, separator, rows, cells and limits, the wording and row of each problem, which account an address belongs to, and a new reader's name. It's also only tested that a good file or an up-to-date undo is accepted, that skipped rows are counted, that the page confirms the preview that it shows, that today's imports are listed, and that an import mails nobody.

### Accounts
Stet keeps each account's address, password and mail. So where a reader is added, kept or removed above, what's proved is the app's own record of them: their name, their pieces and whether they've been invited. These are proved too:
- Correcting an address changes no piece, reference, break or name, and a reader who's "Not invited yet" stays so. It's only accepted for a reader who isn't disabled and still has the address that was shown, and only if no account is found at the new one.
- A correction asks Stet to change that reader's address and nobody else's, and to replace any password that they had. Unless they're "Not invited yet", it also asks for one link to be mailed to them. The compiler checks that no other code sets another person's address or password.
- Sending an invitation again changes no name, piece, reference or break. It asks Stet to mail one link, to the person chosen, and only if they're "Invited".

Every save checks that only a blogger sets someone else's name, and that a new account doesn't have another's address under its other spelling, as bo@xn--mller-kva.de is of bo@müller.de. Everything else about accounts is only tested, including these:
- No two accounts have the same address. Any address that an import takes works for signing in, joining, asking for a link and being invited.
- Only a blogger corrects an address or sends an invitation again. A good request is accepted, a malformed address isn't, and no other account changes.
- After a correction, the old address's links, password and sessions end, and it gets no more mail, not even one that was waiting to be sent.
- A mail's link leads to SITE_URL. When the app is started as in "Try it", each link opens in Chromium just as it's printed.
- An invitation that's sent again works for a week, and ends the earlier one. An imported reader is marked as invited just when they're sent an invitation, which can be withdrawn once they have no pieces.

### What no proof covers
The proofs are about calls that return, so they don't rule out a panic, and they say nothing of how long a reply takes. They take Stet's word for its store and for who is signed in, and the machine's word for the time.

It's only tested that a refused change saves nothing. The tests also compare whole histories with plain lists, and try stale screens, two bloggers acting at once, lost replies, crashes, the longest names and notes, files of 2,000 rows, and a blog of 2,000 readers with 36 pieces each.

## Changing it
Read AGENTS.md first. These two commands run the proofs and the tests, some of which need Chromium and Python 3:

    stet prove --thorough
    stet test --thorough --scripts

To see each edit as you make it, replace `stet run` in the start command with `SMTP=log SITE_URL=http://127.0.0.1:8081 stet run --watch`, which moves the page to that address. Without those two settings, the links that `--watch` prints lead to port 8080 and open a blank page.

- share/ is what both sides use. Start with clock_rules.stet, and then read timeline.stet, standing_rules.stet, standing.stet and guarantees.stet.
- src/ is the server. state.stet has the saved data, state_rules.stet has its rules, and access.stet says who may see a piece. saved_rows.stet defines the words that the server's claims use. An import goes through sales_file.stet, import_plan.stet, import_preview.stet and imports.stet, and import_rules.stet says what it has to do. address_book.stet says what an address is and whose, and addresses.stet corrects one. The tests' shared helpers are in src/helpers/.
- site/ is the page, which starts in site/src/app.stet. It uses Stet's look, data table, dialogs, menus, tabs, toasts, tooltips, combobox, and the file button and drop zone from uploads. It leaves that part's queue, since a file is read in the page and sent as text, as a pasted one is. The timeline has three fixed ranges in place of extra/zoomable, which would enlarge its labels along with its days.
