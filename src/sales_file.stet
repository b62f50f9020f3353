// Reads a CSV file of sales, as a spreadsheet saves it. This knows nothing of what's saved.
import calls
import csv
import time
import unicode
import ../share/days { EnteredDate }
import ../share/import_limits { Encoding, max_bytes, max_rows, size_as_saved, too_large }
import ../share/piece { Length, Note, Reference, Source, Tier }
import ./address_book
import ./state { UserName }

table Column | label: Str  | is_required: Bool | advice: Str {
  reference  | "Reference" | true              | "Enter 1 to 100 characters."
  email      | "Email"     | true              | address_book.advice
  tier       | "Tier"      | true              | "Enter Basic or Premium."
  days       | "Days"      | true              | "Enter from 1 to 3660, in digits alone."
  starts     | "Starts"    | true              | "Enter a real date as YYYY-MM-DD, in 2000 to 2099."
  reader     | "Name"      | false             | "Keep it to 100 characters."
  kind       | "Kind"      | false             | "Enter Purchase, Gift or Goodwill."
  note       | "Note"      | false             | "Keep it to 200 characters."
}

// A cell that couldn't be read is none, and so is an empty name.
pub data Row {
  number: Int,  // as the spreadsheet shows it
  reference: Reference?,
  email: Text?,
  tier: Tier?,
  days: Length?,
  starts: EnteredDate?,
  name: UserName?,
  source: Source?,
  note: Note?,
}

pub data Problem { row: Int, reason: Text }
pub data Sheet { rows: List<Row> = [], problems: List<Problem> = [] }

const separators: List<csv.Separator> = [',', ';', '\t', '|']
const leniency = csv.Leniency { quotes: :allow_bare, trim_around_quotes: true }

// Fails if something is wrong with the file as a whole.
pub fn read(file: Str, encoding: Encoding = :utf8) -> Sheet {
  claim if succeeds { is_whole_or_blocked(result) }

  if size_as_saved(file, encoding) > max_bytes { fail calls.invalid(too_large) }

  text = file.strip_prefix("\u{feff}") else file
  separator = separator_of(text)
  repaired = csv.repair(text, separator, leniency)
  var cursor = Cursor { reader: csv.reader_with_blank_lines(repaired, separator), separator }
  var sheet = Sheet {}
  header = find_header(edit cursor, edit sheet.problems) catch refusal {
    // A quote may be what hid the header or its columns, so its problem is reported instead.
    if sheet.problems.is_empty() { fail refusal }
    return sheet
  }

  while cursor.next(edit sheet.problems) {
    invariant is_whole_or_blocked(sheet)

    sheet.add_row(cursor.number, cursor.reader.row, header)
    if sheet.rows.size > max_rows {
      fail calls.invalid("That file has over 2,000 rows. Split it, and import each part.")
    }
  }

  if sheet.rows.is_empty() and sheet.problems.is_empty() {
    fail calls.invalid("That file has only a header, and no sales.")
  }

  sheet
}

// No row is left out of an import for having a cell that couldn't be read.
pub spec fn is_whole_or_blocked(sheet: Sheet) -> Bool {
  sheet.problems.size > 0 or every row in sheet.rows {
    row is Row {
      reference: some(_),
      email: some(_),
      tier: some(_),
      days: some(_),
      starts: some(_),
      source: some(_),
      note: some(_),
      ..,
    }
  }
}

// ## Separators

// The header alone decides this. The best separator finds the most required columns in it, and then
// ends it soonest, since a wrong one can open a quote that takes in later rows. If none finds a
// column, it's the commonest on the first line, so that the blogger is told what's really wrong.
fn separator_of(text: Str) -> csv.Separator {
  first_line = text.trim().cut('\n').0.cut('\r').0
  separators.max_by(separator => {
    fit = header_fit(text, separator)
    (fit.required_columns, -fit.line_breaks, first_line.bytes.count(byte => byte == separator))
  }) else panic("there are separators")
}

// What the header has in it, if it's read with one separator.
data HeaderFit { required_columns: Int = 0, line_breaks: Int = 0 }

fn header_fit(text: Str, separator: csv.Separator) -> HeaderFit {
  repaired = csv.repair(text, separator, leniency)
  var reader = csv.reader(repaired, separator)
  while (reader.next() catch _ { false }) {
    if are_blank(reader.row) { continue }
    named = reader.row.filter_map(cell => column_named(cell))
    required_columns = Column.all.count(column => column.is_required and named.has(column))
    if required_columns == 0 { break }
    line_breaks = reader.row.sum(cell => cell.bytes.count(byte => byte is '\n' | '\r'))
    return HeaderFit { required_columns, line_breaks }
  }

  HeaderFit {}
}

// ## Quotes

// Goes through a file's rows, blank or not. `number` is the spreadsheet's for the latest.
data Cursor { reader: csv.Reader, separator: csv.Separator, number: Int = 0 }

// Moves to the next row, and notes any problem with its quotes. Returns false at the end of the
// file, and at a row whose quotes are broken.
fn Cursor.next(edit self, edit problems: List<Problem>) -> Bool {
  @number += 1
  has_row = @reader.next() catch e {
    reason: Text = "This row isn't valid CSV, so the rest wasn't read: {e.kind.message()}."
    problems.push(Problem { row: @number, reason })
    return false
  }

  if has_row and @reader.row.any(cell => may_hold_a_row(cell, @separator)) {
    reason =
      "A stray quote may have joined two rows here. Look for a \" by itself, such as a ditto mark."
    problems.push(Problem { row: @number, reason })
  }

  has_row
}

// Two stray quotes make one cell of all that's between them. If that's a sale, it has an address,
// and the separators between the five columns that are required.
fn may_hold_a_row(cell: Str, separator: csv.Separator) -> Bool {
  (cell.has('\n') or cell.has('\r'))
    and cell.has('@')
    and cell.bytes.count(byte => byte == separator) >= 4
}

// ## The header

// Where each column is, and how many there are, including those that are ignored.
data Header { places: Map<Column, Size>, width: Size }

// It's the first row that isn't blank.
fn find_header(edit cursor: Cursor, edit problems: List<Problem>) -> Header {
  while cursor.next(edit problems) {
    if not are_blank(cursor.reader.row) { return read_header(cursor.reader.row) }
  }

  fail calls.invalid("That file is empty.")
}

fn are_blank(cells: [Text]) -> Bool { cells.all(cell => unicode.trim(cell).is_empty()) }

fn column_named(cell: Str) -> Column? {
  copy Column.all.first_where(it => it.label.equals_no_case_ascii(unicode.trim(cell)))
}

fn read_header(cells: [Text]) -> Header {
  var places = Map<Column, Size>()
  for place, cell in cells {
    column = column_named(cell) else continue
    if places.has(column) {
      fail calls.invalid("That file has two {column.label} columns.")
    }

    places[column] = place
  }

  missing = Column.all.filter(column => column.is_required and not places.has(column))
  if not missing.is_empty() {
    fail calls.invalid("That file has no {missing.map(it => it.label).join(" or ")} column.")
  }

  Header { places, width: cells.size }
}

// A row may leave off its last cells.
fn Header.cell(self, cells: [Text], column: Column) -> Text {
  place = @places.get(column) else return ""
  if place < cells.size { unicode.trim(cells[place]) } else { "" }
}

// ## Sales

fn Sheet.add_row(edit self, number: Int, cells: [Text], header: Header) {
  claim if is_whole_or_blocked(old self) { is_whole_or_blocked(self) }

  if Column.all.all(column => header.cell(cells, column).is_empty()) { return }

  row = Row {
    number,
    reference: Reference.of(header.cell(cells, :reference)),
    email: read_email(header.cell(cells, :email)),
    tier: Tier.from_name(header.cell(cells, :tier).lower_ascii()),
    days: read_days(header.cell(cells, :days)),
    starts: read_date(header.cell(cells, :starts)),
    name: UserName.of(header.cell(cells, :reader)),
    source: read_kind(header.cell(cells, :kind)),
    note: Note.of(header.cell(cells, :note)),
  }

  if cells.size > header.width and not are_blank(cells[header.width..]) {
    reason = "This row has more cells than the header. Put quotes around a cell that has a comma."
    @problems.push(Problem { row: number, reason })
  }

  for column in Column.all {
    cell = header.cell(cells, column)
    if row.has(column) or (cell.is_empty() and not column.is_required) { continue }
    found: Text = if cell.is_empty() { "empty" } else { "“{unicode.truncate(cell, 40)}”" }
    @problems.push(Problem { row: number, reason: "{column.label} is {found}. {column.advice}" })
  }

  @rows.push(row)
}

fn Row.has(self, column: Column) -> Bool {
  match column {
    :reference => @reference is not none
    :email => @email is not none
    :tier => @tier is not none
    :days => @days is not none
    :starts => @starts is not none
    :reader => @name is not none
    :kind => @source is not none
    :note => @note is not none
  }
}

fn read_email(cell: Str) -> Text? {
  if address_book.is_address(cell) { Text(cell) } else { none }
}

fn read_days(cell: Str) -> Length? { Length.of(try cell.to_int()) }
fn read_date(cell: Str) -> EnteredDate? { EnteredDate.of(try time.Date.parse(cell)) }

fn read_kind(cell: Str) -> Source? {
  if cell.is_empty() { :purchase } else { Source.from_name(cell.lower_ascii()) }
}
