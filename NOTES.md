# Notes

## Open questions
None.

## Rules that always hold
- Every day that I was granted is used, waiting or canceled, and is counted exactly once.
- Each day on my timeline is paid for by at most one piece.
- I'm never on basic, or without a membership, while I have premium time that has started. My basic time waits, and loses nothing.
- Nobody's time runs during a break.
- Unless the pieces or the breaks change, I have a tier as a member on every day up to my last day, and I'm Premium on every day through my "Premium until".
- Canceling a piece never takes away days that came from another, whether it's mine or someone else's. It changes no other piece and no break, and nor does restoring or removing one.
- Canceling, restoring, editing or removing only ever touches the piece that the blogger chose, even from an old screen.
- My timeline is made from all of my pieces and all of the breaks, and I'm never removed while I have a piece.
- A piece's reader, tier, length and start never change. No piece is ever erased, unless the blogger removes it on the day that it was entered.
- A day that's over stays over, even if the time zone changes.
- A piece is canceled from the day on which the blogger cancels it, and never from an earlier one.
- Days that a break has already given back aren't taken away again, unless the blogger undoes that break on the day that she entered it.
- Only the blogger changes the pieces, the breaks and the blog's settings.
- I see only my own timeline, and nothing that I'm sent depends on anyone else's pieces.

### Who may do what
| | Visitor | Reader | Blogger |
|-|-|-|-|
| See the blog's name, join and sign in | yes | yes | yes |
| See their own timeline, and the blog's breaks | | yes | yes |
| See every reader's timeline and email address | | | yes |
| Add, relabel, cancel, restore and remove pieces | | | yes |
| Add and call off breaks, and change the settings | | | yes |
| Invite people, disable them, and make someone a blogger | | | yes |

## Other rules
- A day begins at midnight in the blog's time zone, which is UTC until the blogger chooses one. If she chooses a zone where it's still yesterday, today lasts until that zone's calendar has passed it. If it's already tomorrow there, today ends at once, and so does her time to undo a piece, a cancellation or a break.
- Today counts as waiting until it's over. So the days left include today, and a piece that's canceled today doesn't pay for today.
- Within a tier, the piece with the earliest start goes first, and then the one that was entered first.
- A piece has 1 to 3,660 days. A break has 1 to 366, and can't overlap another. Dates are in the years 2000 to 2099.
- The day that a membership runs out is its last paid day before a day with no membership. A piece that starts after that gap is shown separately.
- During a break, a reader keeps the best tier that they have started and not used up. One who's paid for on both the day before it and the day after it is a paused member throughout, with at least the lower of those two days' tiers. Breaks that touch count as one, and this moves no days. "Basic takes its turn on" names the first day that basic pays for, so a reader can be "Basic, paused" in a break just before it.
- The spreadsheet's last column is "Premium until". For a reader who's Premium today, paused or not, it's their last paid premium day before any basic day or day with no membership. Breaks don't interrupt it. For anyone else it's empty.
- Canceling takes only a piece's waiting days, and its used days stay used. It can be undone until the end of the day on which it was made.
- Any blogger can remove a piece until the end of the day on which it was entered, whether it's waiting, used up or canceled. She first sees the timeline before and after. A piece that was saved without its day of entry, by an earlier release, can't be removed.
- After a removal, the reader's timeline, totals and piece numbers are as if it had never been entered. Their other pieces keep their terms, their order and their days of cancellation, so how many of their days are used or canceled may change.
- A break that hasn't begun can be removed, and one that's under way can be ended, so that today is the first day back. If the number of days in her warning is out of date when she confirms, she's refused and looks again.
- A backdated piece or break gives the timeline that there would have been if it had been entered on time. So a canceled piece gets no days back from one: the days that it no longer pays for count as canceled.
- A grant to several readers gives each a piece of their own, or else fails for all of them. Searching the list clears the ticks, and so a grant goes to readers who are listed together.
- "Ending in 30 days" lists the current members whose last day is at most 30 days after today.
- An invited reader can be given time before they accept, and the invitation can only be withdrawn while they have no pieces. Disabling an account doesn't stop its clock.
- A blogger is only listed among the readers if she has pieces.
- Readers see the notes on their pieces and the reason for each break.
