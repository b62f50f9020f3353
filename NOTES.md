# Notes

## Open questions
- **Does canceling a piece reach back into the past?** Here it doesn't. If its used days were erased, the reader's other pieces would have to pay for them, and the brief says that canceling never takes away days that came from another piece. So used days stay used, and only the waiting ones are canceled.
- **Should the blogger be able to erase a piece that she entered by mistake?** Here she can't, for the same reason. She cancels it. If it was backdated, the reader keeps the days that it has already covered, so the form says how many those are before she saves.
- **Does a piece that starts in the past count from then?** Here it does, so that she can enter the plans that she has already sold. A break can be entered afterwards too, and gives its days back.

## Rules that always hold
- Every day that I was granted is used, waiting or canceled, and is counted exactly once.
- Each day on my timeline is paid for by at most one piece.
- I'm never on basic, or without a membership, while I have premium time that has started. My basic time waits, and loses nothing.
- Nobody's time runs during a break.
- Canceling one of my pieces never takes away days that came from another.
- A piece's reader, tier, length and start never change, and no piece is ever erased.
- A piece is canceled from the day on which the blogger cancels it, and never from an earlier one.
- Days that a break has already given back aren't taken away again, unless the blogger undoes that break on the day that she entered it.
- Only the blogger changes the pieces, the breaks and the blog's settings.
- I see only my own timeline.

### Who may do what
| | Visitor | Reader | Blogger |
|-|-|-|-|
| See the blog's name, join and sign in | yes | yes | yes |
| See their own timeline, and the blog's breaks | | yes | yes |
| See every reader's timeline and email address | | | yes |
| Add, relabel, cancel and restore pieces | | | yes |
| Add and call off breaks, and change the settings | | | yes |
| Invite people, disable them, and make someone a blogger | | | yes |

## Other rules
- A day begins at midnight in the blog's time zone, which is UTC until the blogger chooses one.
- Today counts as waiting until it's over. So "days left" includes today, and a piece that's canceled today doesn't pay for today.
- Within a tier, the piece with the earliest start goes first, and then the one that was entered first.
- A piece has 1 to 3,660 days. A break has 1 to 366, and can't overlap another. Dates are in the years 2000 to 2099.
- The day that a membership runs out is its last paid day before a day with no membership. A piece that starts after that gap is shown separately.
- During a break, a reader keeps the best tier that they have started and not used up.
- A cancellation can be undone until the end of the day on which it was made.
- Readers see the notes on their pieces and the reason for each break.
