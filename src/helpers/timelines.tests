// Gives readers their pieces and the blog its breaks, and reads back what they come to. These call
// the server as the blogger, and a scene starts on March 1, 2027.
import calls { Edit, Seen }
import time
import server/scenarios { TestClient }
import ../../share/blog_break { CallOff, days_before }
import ../../share/piece { Grant, Length, Note, Piece, PieceId, Tier }
import ../../share/timeline { Tally, Timeline }
import ../blog { Settings }
import ../breaks { Calendar, Decision, NewBreak }
import ../memberships
import ../pieces { Cancellation, Removal }
import ../references
import ./accounts { id_of, invited, joined, signed_in }

pub fn date(text: Str) -> time.Date { time.Date.parse(text) else panic("that isn't a date") }

// ## Pieces

pub fn grant_of(tier: Tier, days: Length, starts: Str, note: Note = "") -> Grant {
  Grant { tier, days, starts: date(starts), source: :purchase, note }
}

pub fn give(reader_id: Str, tier: Tier, days: Length, starts: Str, note: Note = "") {
  signed_in("admin").send(Server.pieces.grant([reader_id], grant_of(tier, days, starts, note)))
}

// Gives 365 basic days from January 1.
pub fn selling(reader_id: Str, reference: Str) -> calls.ExportCall<()> {
  Server.pieces.grant([reader_id], grant_of(:basic, 365, "2027-01-01"), reference: reference)
}

pub fn canceling(reader_id: Str, piece_id: PieceId, days: Int) -> calls.ExportCall<()> {
  Server.pieces.cancel(Seen.of(Cancellation { reader_id, piece_id, days }))
}

// The call that a screen would make if it were opened now.
pub fn removing(reader_id: Str, piece_id: PieceId) -> calls.ExportCall<()> {
  shown = signed_in("admin").send(Server.memberships.of_reader(reader_id))
  piece = shown.pieces[shown.piece_ids.find(piece_id) else panic("there's no such piece")]
  Server.pieces.remove(Seen.of(Removal { reader_id, piece_id, piece }))
}

// ## Breaks and time zones

pub fn take_break(first_day: Str, last_day: Str, reason: Note = "") {
  signed_in("admin").send(adding_break(first_day, last_day, reason))
}

pub fn adding_break(first_day: Str, last_day: Str, reason: Note = "") -> calls.ExportCall<()> {
  Server.breaks.add(NewBreak { first_day: date(first_day), last_day: date(last_day), reason })
}

pub fn calling_off_first(outcome: CallOff) -> calls.ExportCall<()> {
  Calendar { today, breaks } = signed_in("admin").send(Server.breaks.calendar())
  past_days = days_before(breaks[0].from, breaks[0].until, today)
  Server.breaks.call_off(Seen.of(Decision { pause: breaks[0], outcome, past_days }))
}

pub fn move_to(zone: Str) {
  blogger = signed_in("admin")
  was = blogger.send(Server.blog.settings())
  _ = blogger.send(Server.blog.change(Edit.of(was, Settings { ..was, zone })))
}

// ## Reading back

// Each of the reader's pieces, as (used, waiting, canceled).
pub fn tallies(reader: TestClient) -> List<(Int, Int, Int)> {
  mine = reader.send(Server.memberships.mine())
  timeline = Timeline(mine.pieces, mine.breaks)
  List.filled_by(mine.pieces.size, position => {
    Tally { used, waiting, canceled } = timeline.tally(position, mine.today)
    (used, waiting, canceled)
  })
}

pub fn pieces_of(name: Str) -> List<Piece> {
  signed_in("admin").send(Server.memberships.of_reader(id_of(name))).pieces
}

pub fn references_of(reader_id: Str) -> List<Text> {
  signed_in("admin").send(Server.references.of_reader(reader_id)).map(it => it.reference)
}

// The lines of the blogger's spreadsheet, without their quotes.
pub fn sheet() -> List<Text> {
  signed_in("admin").get("/readers.csv").body.replace("\"", "").lines().map(line => Text(line))
}

// ## Readers whom several scenes begin with

// Ann's basic plan pays for Jan 1 to Feb 9 (40 days), and her premium gift for Feb 10 to 14 and,
// after a break, Feb 20 to Mar 16. The plan then has 60 days left, which run to May 15. A third
// piece is canceled before its turn.
pub fn tangled_reader() -> (TestClient, Text) {
  (ann, ann_id) = invited("ann")
  give(ann_id, :basic, 100, "2027-01-01", note: "Winter plan")
  give(ann_id, :premium, 30, "2027-02-10", note: "From Jo")
  give(ann_id, :basic, 7, "2027-02-25")
  take_break("2027-02-15", "2027-02-19", reason: "Flu")
  signed_in("admin").send(canceling(ann_id, 2, 7))
  (ann, ann_id)
}

// Ann has 4 days from March 1 and 30 from March 8, and the blogger is away on March 5 to 9.
pub fn reader_across_a_break(
  first: Tier,
  second: Tier,
  is_split: Bool = false,
) -> (TestClient, Text) {
  (ann, ann_id) = invited("ann")
  give(ann_id, first, 4, "2027-03-01")
  give(ann_id, second, 30, "2027-03-08")
  take_break("2027-03-05", if is_split { "2027-03-06" } else { "2027-03-09" })
  if is_split { take_break("2027-03-07", "2027-03-09") }
  (ann, ann_id)
}

// Ann is on premium. Bo has just 30 days to go after today and Cy has 31, Di's time has ended, Ed's
// starts later, and Flo has none.
pub fn six_readers() {
  _ = tangled_reader()
  give(invited("bo").1, :basic, 31, "2027-03-01")
  give(invited("cy").1, :basic, 32, "2027-03-01")
  give(invited("di").1, :premium, 28, "2027-01-01")
  give(invited("ed").1, :premium, 5, "2027-03-10")
  _ = joined("flo")
}
