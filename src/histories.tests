// Plays generated histories on the real server, and on plain lists that follow NOTES.md. The proofs
// are about one call each, so this covers what joins them: the routes, the clock and the disk.
import calls { Seen }
import server/scenarios { TestClient, checkpoint, kill, start, wait }
import ../share/blog_break { Break, CallOff }
import ../share/days { Day, date_of }
import ../share/piece { Grant, Piece, Tier }
import ../share/timeline { model, piece_of }
import ./breaks { Decision, NewBreak }
import ./helpers/accounts { choose_password, correcting, invited, mailed_code, signed_in }
import ./helpers/timelines { canceling, date, grant_of, move_to, references_of, take_break }
import ./import_preview
import ./imports { Undo }
import ./main { play }
import ./memberships
import ./pieces { Removal }
import ./roster

// The numbers are small, so that steps often meet.
type Reader = Size where it < 2
type Choice = Size where it < 4
type Offset = Int where -4 <= it <= 4
type FewDays = Int where 1 <= it <= 6
type Order = Size where it < 5  // A sale's reference, which also decides its terms.
type Mailbox = ann | bo | cy

// How far each zone's date is from UTC's, at the two times of day that a history comes to.
table Place | zone: Str            | at_nine: Int | at_twenty_one: Int {
  pago_pago | "Pacific/Pago_Pago"  | -1           | 0
  greenwich | "UTC"                | 0            | 0
  kiribati  | "Pacific/Kiritimati" | 0            | 1
}

type Step =
  | grant(Reader, Tier, FewDays, Offset)
  | sell(Reader, Order)  // It's entered by the form, perhaps for the wrong reader.
  | import_file([Order; 3])
  | undo(Choice)
  | correct(Reader, Mailbox)
  | cancel(Reader, Choice)
  | restore(Reader, Choice)
  | remove(Reader, Choice)
  | take_break(Offset, FewDays)
  | call_off(Choice)
  | next_day
  | half_day
  | move(Place)
  | crash

type Steps = List<Step> where it.size <= 16

data Imported { id: Text, day: Day, pieces: List<(Size, Size)>, is_undone: Bool = false }

data Books {
  today: Day,
  entered: List<List<Piece?>>,             // by reader and id. A piece is none once it's removed.
  sold: Map<Order, (Size, Size)> = Map(),  // the reader and id that each was last given to
  imports: List<Imported> = [],
  mailboxes: List<Mailbox> = [:ann, :bo],  // by reader
  breaks: List<Break> = [],
  place: Place = :greenwich,
  half_days: Int = 0,  // since the scene began, at 09:00 UTC
}

// A reader's pieces are as if the removed ones had never been entered.
fn Books.pieces(self, reader: Size) -> List<Piece> {
  @entered[reader].filter_map(piece => copy piece)
}

fn Books.piece(self, reader: Size, id: Size) -> Piece? { copy try @entered[reader].get(id) }

// The reader whose piece has this reference.
fn Books.holder(self, order: Order) -> Size? {
  (reader, id) = try @sold.get(order)
  if @piece(reader, id) is none { none } else { reader }
}

fn sale(order: Order) -> Grant {
  tier: Tier = if order < 2 { :premium } else { :basic }
  Grant { ..grant_of(tier, order + 1, "2027-02-2{order + 4}"), source: :gift }
}

fn Books.sell(edit self, reader: Size, order: Order) -> (Size, Size) {
  Grant { tier, days, starts, .. } = sale(order)
  key = (reader, @entered[reader].size)
  @entered[reader].push(Piece { ..piece_of(tier, days, starts.day_number()), entered_on: @today })
  @sold[order] = key
  key
}

// Today is the latest date that the blog's calendar has shown.
fn Books.turn_calendar(edit self) {
  in_utc = date("2027-03-01").day_number() + @half_days / 2
  ahead = if @half_days % 2 == 0 { @place.at_nine } else { @place.at_twenty_one }
  @today = max(@today, in_utc + ahead)
}

test "after any history, readers and the blogger see what plain lists say" (steps: Steps)
    with scenarios {
  set_time_limit(2m)
  play(() => {
    (blogger, readers) = (signed_in("admin"), [invited("ann"), invited("bo")])
    ids = readers.map(reader => reader.1)
    var clients = readers.map(reader => reader.0)
    var books = Books { today: date("2027-03-01").day_number(), entered: [[], []] }

    // Each reader begins with something to cancel, and there's an import to undo.
    first = [Step.grant(0, :basic, 6, -1), :grant(1, :premium, 3, 0), :import_file([2, 3, 2])]
    for step in first + steps {
      take_step(edit books, edit clients, blogger, ids, step)
      listed = blogger.send(Server.roster.list()).readers
      for i, id in ids {
        mine = clients[i].send(Server.memberships.mine())
        expect (mine.today, mine.pieces, mine.breaks)
          == (books.today, books.pieces(i), books.breaks)
        held = books.sold.keys().filter(order => books.holder(order) == i)
        expect references_of(id).sorted() == held.map(order => Text("{order}")).sorted()
        expect_row(books, i, listed.first_where(row => row.id == id) else panic("not listed"))
      }
    }
  })
}

fn take_step(
  edit books: Books,
  edit clients: List<TestClient>,
  blogger: TestClient,
  ids: [Text],
  step: Step,
) {
  today = books.today
  match step {
    :grant(reader, tier, days, offset) => {
      var grant = grant_of(tier, days, "{date_of(today + offset)}")
      grant.source = :gift
      blogger.send(Server.pieces.grant([ids[reader]], grant))
      books.entered[reader].push(Piece {
        ..piece_of(tier, days, today + offset),
        entered_on: today,
      })
    }
    :sell(reader, order) => {
      is_free = books.holder(order) is none
      selling = Server.pieces.grant([ids[reader]], sale(order), reference: "{order}")
      expect is_accepted(blogger, selling) == is_free
      if is_free { _ = books.sell(reader, order) }
    }
    :import_file(orders) => import_orders(edit books, blogger, orders)
    :undo(choice) => if not books.imports.is_empty() {
      undo(edit books, blogger, choice % books.imports.size)
    }
    :correct(reader, mailbox) => {
      (is_free, since) = (not books.mailboxes.has(mailbox), checkpoint())
      expect is_accepted(blogger, correcting(ids[reader], "{mailbox.name}@example.com")) == is_free
      if not is_free { return }

      books.mailboxes[reader] = mailbox
      expect clients[reader].send(Server.memberships.mine()) fails e and e.kind is :signed_out
      choose_password(mailed_code(mailbox.name, since))
      clients[reader] = signed_in(mailbox.name)
    }
    :cancel(reader, id) => {
      // If it has gone, this sends the days of the piece that took its place.
      entered = books.entered[reader]
      position = entered[..min(id, entered.size)].count(piece => piece is not none)
      days = model(books.pieces(reader), books.breaks)
        .count((day, payer) => payer == position and day >= today)
      can_cancel = days > 0 and books.piece(reader, id) is not none
      expect is_accepted(blogger, canceling(ids[reader], id, days)) == can_cancel
      if can_cancel and edit books.entered[reader][id] is some(piece) { piece.canceled_on = today }
    }
    :restore(reader, id) => {
      is_in_time = books.piece(reader, id)?.canceled_on == today
      expect is_accepted(blogger, Server.pieces.restore(ids[reader], id)) == is_in_time
      if is_in_time and edit books.entered[reader][id] is some(piece) { piece.canceled_on = none }
    }
    :remove(reader, id) => {
      // If it has gone, this says that it looked like the reader's last piece.
      piece = (books.piece(reader, id) else books.pieces(reader).last()) else return
      is_in_time = books.piece(reader, id)?.entered_on == today
      removal = Seen.of(Removal { reader_id: ids[reader], piece_id: id, piece })
      expect is_accepted(blogger, Server.pieces.remove(removal)) == is_in_time
      if is_in_time { books.entered[reader][id] = none }
    }
    :take_break(offset, days) => add_break(edit books, blogger, today + offset, days)
    :call_off(position) => if position < books.breaks.size {
      call_off(edit books, blogger, position)
    }
    :next_day => {
      wait(24h)
      books.half_days += 2
    }
    :half_day => {
      wait(12h)
      books.half_days += 1
    }
    :move(place) => {
      move_to(place.zone)
      books.place = place
    }
    :crash => {
      kill()
      start([])
    }
  }

  books.turn_calendar()
}

// Ann has the even orders, and Bo the odd ones.
fn import_orders(edit books: Books, blogger: TestClient, orders: [Order]) {
  var file = "Reference,Email,Tier,Days,Starts,Kind"
  for order in orders {
    (name, grant) = (books.mailboxes[order % 2].name, sale(order))
    file.add("\n{order},{name}@example.com,{grant.tier.name},{grant.days},{grant.starts},gift")
  }

  is_blocked = orders.any(order => books.holder(order) is some(reader) and reader != order % 2)
  preview = blogger.send(Server.import_preview.of_file(file))
  expect (preview is :blocked(_)) == is_blocked
  :ready(proposal) = preview else return

  var pieces = List<(Size, Size)>()
  for order in orders {
    if books.holder(order) is none { pieces.push(books.sell(order % 2, order)) }
  }

  expect (proposal.plan.sales.size, proposal.skipped) == (pieces.size, orders.size - pieces.size)
  confirming = Server.imports.confirm(file, Seen.of(proposal.plan))
  expect is_accepted(blogger, confirming) == (pieces.size > 0)
  if pieces.is_empty() { return }

  // Each reader ends up where the preview said, and the same file adds nothing more.
  listed = blogger.send(Server.roster.list()).readers
  for gain in proposal.gains {
    expect listed.first_where(row => row.email == gain.email)?.standing == gain.effect.after
  }

  expect not is_accepted(blogger, confirming)
  id = copy blogger.send(Server.imports.list())[0].undo.id
  books.imports.push(Imported { id, day: books.today, pieces })
}

fn undo(edit books: Books, blogger: TestClient, position: Size) {
  made = copy books.imports[position]
  left = made.pieces.count(((reader, id)) => books.piece(reader, id) is not none)
  told = Undo { day: made.day, id: made.id, pieces: left, readers: 0 }
  is_in_time = made.day == books.today and not made.is_undone
  expect blogger.send(Server.imports.list()).any(listed => listed.undo == told) == is_in_time
  expect not is_accepted(blogger, Server.imports.undo(Seen.of(Undo { ..told, pieces: left + 1 })))
  expect is_accepted(blogger, Server.imports.undo(Seen.of(told))) == is_in_time
  if not is_in_time { return }

  for (reader, id) in made.pieces { books.entered[reader][id] = none }
  books.imports[position].is_undone = true
}

fn add_break(edit books: Books, blogger: TestClient, from: Day, days: FewDays) {
  until = from + days
  (first_day, last_day) = (date_of(from), date_of(until - 1))
  is_free = books.breaks.all(other => other.until <= from or until <= other.from)
  adding = Server.breaks.add(NewBreak { first_day, last_day, reason: "" })
  expect is_accepted(blogger, adding) == is_free
  if is_free {
    books.breaks.push(Break { from, until, reason: "", entered_on: books.today })
    books.breaks.sort_by(pause => pause.from)
  }
}

fn call_off(edit books: Books, blogger: TestClient, position: Size) {
  pause = copy books.breaks[position]
  can_remove = pause.from >= books.today or pause.entered_on == books.today
  outcome: CallOff = if can_remove { :remove } else { :end_yesterday }
  is_in_time = can_remove or pause.until > books.today
  var past_days = 0
  for day in pause.from..pause.until {
    if day < books.today { past_days += 1 }
  }

  // A warning from another day is always refused.
  told = Decision { pause, outcome, past_days }
  for wrong in [past_days - 1, past_days + 1] {
    out_of_date = Seen.of(Decision { ..told, past_days: wrong })
    expect not is_accepted(blogger, Server.breaks.call_off(out_of_date))
  }

  expect is_accepted(blogger, Server.breaks.call_off(Seen.of(told))) == is_in_time
  if can_remove {
    books.breaks.remove(position)
  } else if is_in_time {
    books.breaks[position].until = books.today
  }
}

// A refusal has to be the route's own, and not a broken rule or a panic.
fn is_accepted(blogger: TestClient, call: calls.ExportCall<()>) -> Bool {
  status = blogger.post_call(call).status()
  expect status < 500
  status == 200
}

// The row has its reader's address, and its drawing and counts have each waiting day once, at its
// tier.
fn expect_row(books: Books, reader: Size, row: roster.Reader) {
  pieces = books.pieces(reader)
  var waiting = List<(Day, Tier)>(), drawn = List<(Day, Tier)>()
  for day, payer in model(pieces, books.breaks) {
    if day >= books.today { waiting.push((day, pieces[payer].tier)) }
  }

  for band in row.bands {
    for day in band.from..band.until { drawn.push((day, band.tier)) }
  }

  expect row.email == "{books.mailboxes[reader].name}@example.com"
  expect drawn == waiting.sorted_by(it => it.0)
  expect row.premium_left == waiting.count(it => it.1 is :premium)
  expect row.basic_left == waiting.count(it => it.1 is :basic)
}
