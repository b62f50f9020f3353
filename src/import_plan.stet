// Works out what importing a file would add. The preview and the import both ask this.
import server/backend { User }
import server/members { Members }
import ../share/days { Day, date_of }
import ../share/piece { Grant, Length, Reference, Tier }
import ./access
import ./account
import ./address_book
import ./import_rules { are_fresh, is_new, is_plan_for, is_repeat, new_sales }
import ./sales_file { Problem, Row, Sheet }
import ./saved_rows { is_free }
import ./state { State, UserName }

// An account's id, or a position among the new readers.
pub type Buyer = account(Text) | newcomer(Size)

pub data Newcomer { email: Text, name: UserName }
pub data Sale { row: Int, buyer: Buyer, reference: Reference, grant: Grant }

// All that an import adds, in the file's order.
pub data Plan { today: Day, newcomers: List<Newcomer>, sales: List<Sale> }

pub type Verdict = blocked(List<Problem>) | ready(Plan)

// What two sales with one reference have to agree on. A cell that couldn't be read is none.
data Terms { buyer: Buyer?, tier: Tier?, days: Length?, starts: Day? }

pub fn judge(db: State, user: User, accounts: Members, sheet: Sheet, today: Day) -> Verdict {
  claim if succeeds and result is :ready(plan) {
    plan.today == today and sheet.problems.is_empty() and is_plan_for(db, sheet.rows, plan)
  }

  (buyers, newcomers) = find_buyers(accounts, sheet.rows)
  (sales, clashes) = sort_out(db, user, sheet.rows, buyers)
  problems = sheet.problems + clashes
  if not problems.is_empty() { return :blocked(problems.sorted_by(problem => problem.row)) }
  :ready(Plan { today, newcomers, sales })
}

// Returns the new rows, and the problems with references. Any other row is skipped.
fn sort_out(db: State, user: User, rows: [Row], buyers: [Buyer?]) -> (List<Sale>, List<Problem>) {
  require buyers.size == rows.size
  claim if succeeds {
    result.0 == new_sales(db, rows, buyers, rows.size) and are_fresh(db, result.0)
  }

  claim if succeeds and result.1.is_empty() {
    every i in 0..rows.size { is_new(db, rows, i) or is_repeat(db, rows, buyers, i) }
  }

  var sales = List<Sale>(), problems = List<Problem>(), first_rows = Map<Text, Size>()
  for at, row in rows {
    invariant sales == new_sales(db, rows, buyers, at) and are_fresh(db, sales)
    invariant every sale in sales { first_rows.has(sale.reference) }
    invariant every reference, first in first_rows {
      first < at and rows[first].reference == reference and is_new(db, rows, first)
    }

    invariant every i in 0..at {
      if rows[i].reference is some(reference) and is_free(db, reference) {
        first_rows.has(reference)
      }
    }

    invariant if problems.is_empty() {
      every i in 0..at { is_new(db, rows, i) or is_repeat(db, rows, buyers, i) }
    }

    reference = row.reference else continue
    terms = terms_of(row, buyers[at])
    if db.piece_with(reference) is some((reader_id, piece_id)) {
      piece = access.piece(db, user, reader_id, piece_id)
      saved = Terms {
        buyer: :account(reader_id),
        tier: piece.tier,
        days: piece.days,
        starts: piece.starts,
      }

      if terms.difference(saved) is some(what) {
        holder: Text = "one of {account.name_of(db, reader_id)}'s pieces"
        problems.push(clash(row, reference, holder, what))
      }
    } else if first_rows.get(reference) is some(first) {
      if terms.difference(terms_of(rows[first], buyers[first])) is some(what) {
        problems.push(clash(row, reference, "row {rows[first].number}", what))
      }
    } else {
      first_rows[reference] = at
      if sale_of(row, buyers[at]) is some(sale) { sales.push(sale) }
    }
  }

  (sales, problems)
}

fn terms_of(row: Row, buyer: Buyer?) -> Terms {
  Terms { buyer, tier: row.tier, days: row.days, starts: row.starts?.day_number() }
}

// Says how `other` differs, if it does.
fn Terms.difference(self, other: Terms) -> Text? {
  var parts = List<Text>()
  if differing(@buyer, other.buyer) is not none { parts.push("is for another reader") }
  if differing(@tier, other.tier) is some(tier) { parts.push("is {tier.label}") }
  if differing(@days, other.days) is some(days) {
    parts.push("has {days.with_noun("day", "days")}")
  }

  if differing(@starts, other.starts) is some(day) { parts.push("starts on {date_of(day)}") }
  if parts.is_empty() { none } else { parts.join(" and ") }
}

// The other value, if both are known and they differ.
fn differing<T: Equal + Copy>(own: T?, other: T?) -> T? {
  if own is none or own == other { none } else { copy other }
}

fn clash(row: Row, reference: Str, holder: Str, difference: Str) -> Problem {
  Problem { row: row.number, reason: "{reference} is already on {holder}, which {difference}." }
}

fn sale_of(row: Row, buyer: Buyer?) -> Sale? {
  grant = Grant {
    tier: try row.tier,
    days: try row.days,
    starts: try row.starts,
    source: try row.source,
    note: try row.note,
  }

  Sale { row: row.number, buyer: try buyer, reference: try row.reference, grant }
}

// Each row's buyer, and the readers who'd be added for the addresses that have no account.
fn find_buyers(accounts: Members, rows: [Row]) -> (List<Buyer?>, List<Newcomer>) {
  claim result.0.size == rows.size
  claim every i in 0..rows.size { (result.0[i] is none) == (rows[i].email is none) }

  holders = address_book.find_each(accounts, rows.map(row => row.email else ""))
  var buyers = List<Buyer?>(), positions = Map<Text, Size>(), unknown = List<(Text, UserName?)>()
  for at, row in rows {
    email = row.email else {
      buyers.push(none)
      continue
    }

    if holders[at] is some(member) {
      buyers.push(:account(member.id))
      continue
    }

    position = copy positions.get_or_insert(address_book.key(email), unknown.size)
    if position == unknown.size { unknown.push((email, none)) }
    if unknown[position].1 is none { unknown[position].1 = row.name }
    buyers.push(:newcomer(position))
  }

  (buyers, unknown.map(((email, name)) => Newcomer { email, name: name else name_in(email) }))
}

fn name_in(email: Str) -> UserName {
  UserName.of(email.cut('@').0) else panic("an address has 1 to 64 visible bytes before its @")
}
