# Subscriber Time and Gifts

A membership timeline for a blog. The blogger records each plan, gift or goodwill extension as a *piece*: a number of days at the basic or the premium tier. The app lays each reader's pieces end to end. Premium time interrupts basic time, which waits its turn, and the blogger's breaks stop everyone's clock.

Readers see their tier, the day that their membership runs out, and where every day has gone. The blogger sees who is about to run out, previews a piece or a cancellation before she makes it, gives time to many readers at once, and downloads the list as a spreadsheet. The app takes no payments, and doesn't lock the blog itself. NOTES.md has the rules, and the questions that the brief left open.

## Starting it

    ADMIN_EMAIL=you@example.com ADMIN_PASSWORD='a long password' stet run --watch

Open http://127.0.0.1:8081 and sign in with those, as the blogger. Choose your time zone in Settings, and then invite readers or let them join. `stet run` prints the mail that it would send. It needs Node 22.15 or later, and some tests need Chromium and Python 3.

    stet prove --thorough
    stet test --thorough --scripts

## What's proved
For any pieces and breaks:
- The timeline matches the day-by-day rules in share/clock_rules.stet.
- Each piece's used, waiting and canceled days add up to what was granted, and a piece that isn't canceled is laid out in full.
- No day is charged to two pieces, and none is charged during a break.
- While a reader has premium time that has started, each day on their timeline is a premium one or a break.
- Canceling a piece cancels just its waiting days. Every other piece keeps its used days, has at least as many waiting, and gets none of them later.

For every change that the server can make:
- Only a blogger changes the pieces, the breaks or the settings.
- A piece is never erased or moved to another reader, and its tier, length and start never change.
- Canceling or restoring a piece never reaches back before today.
- The days that a break has given back stay given, unless it's removed on the day that it was entered.

The functions that hand out saved pieces refuse anyone but their reader or a blogger, and the compiler checks that only they and the store's rules can open one.

## What's only tested
- The current tier, the last day and a reader's totals, which are read off the proved timeline. They're compared with a separate model on generated pieces.
- Which day is "today" in the blog's time zone.
- That a mutation saves what was asked for, to the piece that was named, and that a timeline is given all of its reader's pieces and the breaks.
- That no reply tells a reader about another's time.
- Everything on the page. Its figures, lists and drawings are compared with answers that were worked out by hand.
- Stale screens, two bloggers acting at once, lost replies, crashes, and a blog of 2,000 readers with 36 pieces each.

That breaks don't overlap, and that the time zone is a real one, are checked on every save.

## Finding your way
- share/ is what both sides use. Start with clock_rules.stet, and then read timeline.stet and guarantees.stet.
- src/ is the server. state.stet has the saved data and its rules, and access.stet says who may see a piece.
- site/ is the page, which starts in site/src/app.stet. It uses Stet's look, data table, dialogs, menus, tabs, toasts, tooltips and combobox. The timeline has three fixed ranges in place of extra/zoomable, which would enlarge its labels along with its days.

## Putting it online
Stet's pages are experimental.

For a hosting service, run `stet release --verify --target x86_64-linux-gnu` and then `stet deploy docker`, which adds a Dockerfile and out/backup. Ship everything in out/, and give it these settings. `stet doc DEPLOY BACKUPS` has the rest.
- HOST=0.0.0.0 serves other machines, and PORT is 8080 by default. HOSTS lists the names that people call it by, separated by commas, such as notes.example.com or a router's nas.lan or nas.fritz.box. The server refuses any other, apart from an address or a local name such as localhost.
- STET_BEHIND_PROXY=https says that a proxy in front of it handles TLS. With no proxy, as on a local network, set it to `none`. Passwords and cookies then travel unencrypted.
- DATA is the folder that it saves in, which has to be on a disk that lasts. After the first start, set DATA_THERE=1, so that it won't start empty if that disk is missing. Back it up with `out/backup --from FOLDER --to NEW_FOLDER`, and never with cp.
- ADMIN_EMAIL and ADMIN_PASSWORD add the blogger. Use an address that's yours, since its mail can reset the password. If no blogger can sign in, a new address adds another. A blogger can make someone else one, and they can then demote or disable each other.
- SMTP is the mail relay's HOST:PORT, and SMTP_LOGIN is user:password@HOST if it needs a login. MAIL_FROM is the sender's address, and SITE_URL is where a mail's links lead. Without these, nobody can join or be invited.
