// A piece is a number of days at one tier, which a reader bought or was given.
import json { Json }
import ./days { Day, EnteredDate }

pub table Tier | label: Str {
  basic        | "Basic"
  premium      | "Premium"
}

pub table Source | label: Str {
  purchase       | "Purchase"
  gift           | "Gift"
  goodwill       | "Goodwill"
}

pub type Length = Int where 1 <= it <= 3_660, "Enter from 1 to 3,660 days."
pub type Note = Text where it.char_count() <= 200, "Keep the note to 200 characters."

// What the reader is told about a piece. It makes no difference to their time.
pub data Label { source: Source, note: Note }

// Names one of a reader's pieces for good, which its position in their list doesn't. Later pieces
// have higher ids.
pub type PieceId = Int

// The reader's id and the piece's.
pub type PieceKey = (Text, PieceId)

// The blogger's own number for a sale.
pub type Reference = Text
  where 1 <= it.char_count() <= 100, "Enter a reference of 1 to 100 characters."

pub data Piece {
  tier: Tier,
  days: Length,
  starts: Day,               // It may have to wait its turn after this.
  canceled_on: Day? = none,  // It pays for no day from this one on.
  label: Label,
  entered_on: Day? = none,  // The first releases didn't save this.
}

// A reader is shown all of a piece, so keep nothing in one that's only for the blogger.
pub Piece is Json

// Restoring a piece any later would rewrite days that have passed.
pub fn Piece.can_restore(self, today: Day) -> Bool { @canceled_on is some(day) and day >= today }

// A piece that was a slip can be removed whole, but only on the day that it's entered.
pub fn Piece.can_remove(self, today: Day) -> Bool { @entered_on == today }

// A new piece, as the blogger enters it.
pub data Grant { tier: Tier, days: Length, starts: EnteredDate, source: Source, note: Note }

pub fn Grant.piece(self, today: Day) -> Piece {
  claim (result.tier, result.days, result.starts) == (@tier, @days, @starts.day_number())
  claim result.canceled_on is none and (result.label.source, result.label.note) == (@source, @note)
  claim result.entered_on == today

  label = Label { source: @source, note: @note }
  Piece { tier: @tier, days: @days, starts: @starts.day_number(), label, entered_on: today }
}
