import ./helpers/sales { birthday_file, ditto_file, file_of, march_file, march_header }
import ./helpers/timelines { date }

const required = "Reference,Email,Tier,Days,Starts"
const sale = "A,ann@example.com,basic,30,2027-03-01"

fn problems_read_in(file: Str) -> List<Text> {
  read(file).problems.map(problem => Text("{problem.row}: {problem.reason}"))
}

test "each cell is found by its column's name, and trimmed" {
  sheet = read(march_file)
  expect sheet.problems.is_empty() and sheet.rows.size == 3
  expect sheet.rows[1].name == "Bo, Jr."
  expect sheet.rows[2] == Row {
    number: 4,
    reference: "ORD-1003",
    email: "BO@example.com",
    tier: :premium,
    days: 16,
    starts: date("2027-03-01"),
    name: none,
    source: :purchase,
    note: "",
  }
}

test "a file reads the same however a spreadsheet saved it" {
  capitals = march_file.replace(march_header, march_header.upper_ascii())
  saved: Text = each(
    "\u{feff}{capitals.replace("\n", "\r\n")}\r\n,,,,,,\r\n",
    "\u{feff}{march_file.replace("Email,", "\"Email\" ,")}",
    march_file.replace("\n", "\r"),
    march_file.replace(",\"Bo, Jr.\",", ",  \"Bo, Jr.\" ,\u{a0}"),
    march_file.replace(",", ";").replace("Bo; Jr.", "Bo, Jr."),
    march_file.replace(",", "\t").replace("\"Bo\t Jr.\"", "Bo, Jr."),
    march_file.replace(",", "\t").replace("Bo\t", "Bo,").replace(" Premium ", "\"Premium\""),
    march_file.replace(",", "|").replace("Bo| Jr.", "Bo, Jr."),
    march_file.replace("\n", ",,\n"),
    "{march_file}\n,,,,,,54",
  )
  expect read(saved) == read(march_file)
}

test "a note of several lines with commas is read, whatever separates the cells" {
  sheet = read(birthday_file.replace(";", each(";", "\t", ",")))
  expect sheet.problems.is_empty()
  expect sheet.rows.map(row => row.note) == ["Dear Bo,\nHappy birthday, and enjoy!\nLove, Ann"]
}

test "any number of sales may have a postal address of two lines" {
  var file = "Reference;Email;Tier;Days;Starts;Address"
  for count in 1..=25 {
    file.add("\nR{count};bo@example.com;Basic;30;2027-03-01;\"1 Main St, Apt 2\nSalem, OR\"")
    expect read(file).problems.is_empty() and read(file).rows.size == count
  }
}

test "rows are numbered as the spreadsheet does, past empty rows and cells of several lines" {
  file = "\n{required},Note,KIND\n{sale},\"One\ntwo\",GIFT\n\n,,,\n{sale},5\" disc\n{sale}"
  expect read(file).problems.is_empty()
  expect read(file).rows.map(row => (row.number, row.note, row.source))
    == [(3, "One\ntwo", :gift), (6, "5\" disc", :purchase), (7, "", :purchase)]
}

test "every problem in a row is listed" {
  long = "x".repeat(201)
  shown: Text = "“{"x".repeat(39)}…”"
  expect problems_read_in("{required},Name,Kind,Note\n,nope,Gold,0,3/1/2027,{long},Loan,{long},5")
    == [
      "2: This row has more cells than the header. Put quotes around a cell that has a comma.",
      "2: Reference is empty. Enter 1 to 100 characters.",
      "2: Email is “nope”. Enter an address such as ann@example.com.",
      "2: Tier is “Gold”. Enter Basic or Premium.",
      "2: Days is “0”. Enter from 1 to 3660, in digits alone.",
      "2: Starts is “3/1/2027”. Enter a real date as YYYY-MM-DD, in 2000 to 2099.",
      "2: Name is {shown}. Keep it to 100 characters.",
      "2: Kind is “Loan”. Enter Purchase, Gift or Goodwill.",
      "2: Note is {shown}. Keep it to 200 characters.",
    ]
}

test "a row has the form's limits" {
  header: Text = "{required},Name,Note"
  (hundred, two_hundred) = ("é".repeat(100), "é".repeat(200))
  expect problems_read_in("{header}\n{hundred},a@b.co,basic,1,2000-01-01,{hundred},{two_hundred}")
    == []
  expect problems_read_in("{header}\nA,a@b.co,basic,3660,2099-12-31") == []
  expect problems_read_in("{header}\n{hundred}x,../a@b.co,basic,3661,1999-12-31,{hundred}x").size
    == 5
  expect problems_read_in("{header}\nA,a@b,basic,1.5,2100-01-01").size == 3
}

test "a quote that's never closed is a problem at its row" {
  expect problems_read_in("{required}\n{sale}\n\"{sale}\n{sale}")
    == ["3: This row isn't valid CSV, so the rest wasn't read: a quote isn't closed."]
}

const joined_rows =
  "A stray quote may have joined two rows here. Look for a \" by itself, such as a ditto mark."

test "ditto marks that join two rows are a problem, even in an ignored column" {
  file = ditto_file.replace(",", each(",", ";", "\t")).replace("Note", each("Note", "Memo"))
  expect problems_read_in(file) == ["3: {joined_rows}"]
  expect read(file.replace("\"", "Spring offer")) is Sheet { rows: [_, _, _], problems: [] }
}

test "a ditto mark in the header that joins a sale to it is a problem on row 1" {
  (header, row) = each(("{required},\"", "{sale},\""), ("Reference,Email,\",Tier", "A,a@b.co,,\""))
  expect problems_read_in("{header}\n{row}") == ["1: {joined_rows}"]
}

test "a cell is only taken for two rows if it has a line break, an @ and four separators" {
  (note, is_problem) = each(
    ("Dear Bo, dear Cy, dear all,\nfrom ann@example.com", false),
    ("Dear Bo, dear Cy, dear all,\nfrom, ann@example.com", true),
    ("Dear Bo, dear Cy, dear all, from, ann@example.com", false),
    ("Dear Bo, dear Cy, dear all,\nfrom, Ann", false),
    ("Dear Bo; dear Cy; dear all;\nfrom; ann@example.com", false),
  )
  expect problems_read_in("{required},Note\n{sale},\"{note}\"")
    == if is_problem { ["2: {joined_rows}"] } else { [] }
}

table Separator | text: Str {
  comma         | ","
  semicolon     | ";"
  tab           | "\t"
}

table LineEnd | text: Str {
  unix        | "\n"
  windows     | "\r\n"
  old_mac     | "\r"
}

// An extra column goes before any of the five that are required, or after them all.
type Place = Size where it <= 5

fn line_of(cells: Str, extra: Str, place: Place, separator: Separator) -> Text {
  var all = cells.split(',').list().map(cell => Text(cell))
  all.insert(place, extra)
  all.join(separator.text)
}

table Heading | text: Str {
  note        | "Note"
  reader      | "Name"
  ignored     | "Memo"
  ditto       | "\""
}

type Line = plain_sale | sale_with_ditto | only_ditto

test "ditto marks in a column never lose a sale, or put it in another's note or name" (
  lines: List<Line>,
  heading: Heading,
  place: Place,
  separator: Separator,
  end: LineEnd,
) {
  var written: List<Text> = [line_of(required, heading.text, place, separator)]
  var sold = List<Reference?>()
  for number, line in lines + [:sale_with_ditto] {
    cells: Text = if line is :only_ditto { ",,,," } else { "{number}{sale}" }
    written.push(line_of(cells, if line is :plain_sale { "Hi" } else { "\"" }, place, separator))
    if line is not :only_ditto { sold.push(Reference.of("{number}A")) }
  }

  sheet = read(written.join(end.text)) catch refusal {
    // The header's own ditto mark hides the columns after it.
    expect heading is :ditto and place < 5 and refusal.message.starts_with("That file has no")
    return
  }

  if sheet.problems.is_empty() {
    expect sheet.rows.map(row => row.reference) == sold
    expect sheet.rows.all(row => not "{row.note else ""}{row.name else ""}".has('@'))
  }
}

table Bit   | text: Str {
  comma     | ","
  semicolon | ";"
  tab       | "\t"
  bar       | "|"
  quote     | "\""
  line_feed | "\n"
  verse     | "One, two,\nthree, four,\n"
  columns   | ",Reference,Email,Tier,Days,Starts,"
}

type Bits = List<Bit> where it.size <= 5

fn text_of(bits: Bits) -> Text { bits.map(bit => bit.text).join("") }

// A spreadsheet may quote every cell, or just those that need it.
fn save_as(rows: [List<Text>], separator: Separator, end: LineEnd, quotes_all: Bool) -> Text {
  var file = ""
  for cells in rows {
    written = cells.map(cell => {
      is_bare = not (quotes_all or cell.contains(separator.text) or cell.has('"') or cell.has('\n'))
      if is_bare { copy cell } else { Text("\"{cell.replace("\"", "\"\"")}\"") }
    })

    file.add("{written.join(separator.text)}{end.text}")
  }

  file
}

test "a file gives the sales that were saved in it, whatever its separator and its cells" (
  heading: Bits,
  cells: List<(Bits, Bits)>,
  end: LineEnd,
  quotes_all: Bool,
  has_gap: Bool,
) {
  var rows: List<List<Text>> = if has_gap { [List.filled(7, "")] } else { [] }

  // A header that named the columns twice over, with two separators, would have two meanings.
  title = text_of(heading).replace(Bit.columns.text, "")
  rows.push([title, "Reference", "Email", "Tier", "Days", "Starts", "Note"])
  var sold = List<(Reference?, Note?)>()
  for number, (ignored, note) in cells + [([], [])] {
    rows.push([text_of(ignored), "{number}", "a@b.co", "basic", "30", "2027-03-01", text_of(note)])
    sold.push((Reference.of("{number}"), Note.of(text_of(note).trim())))
  }

  for separator in Separator.all {
    sheet = read(save_as(rows, separator, end, quotes_all))
    expect sheet.problems == [] and sheet.rows.map(row => (row.reference, row.note)) == sold
  }
}

test "a later row can't pass for the header's end, with another separator" {
  header: Text = "{required.replace(",", ";")};\",,,,,,\"\"\""
  sheet = read("{header}\n{sale.replace(",", ";")};5\",{required}")
  expect sheet.problems == [] and sheet.rows.size == 1
}

test "a header that's wrong gets the same message with any separator" {
  separator = each(",", ";", "\t")
  expect problems_read_in("{required},\"Note\n{sale}".replace(",", separator))
    == ["1: This row isn't valid CSV, so the rest wasn't read: a quote isn't closed."]
  expect read("\"Order\",\"Buyer\"\n1,2".replace(",", separator)) fails e
    and e.message == "That file has no Reference or Email or Tier or Days or Starts column."
}

test "whatever follows a header, it's read the same" (later: List<Bit>, separator: Separator) {
  rest = later.map(bit => bit.text).join("")
  header = required.replace(",", separator.text)
  expect read("{header.replace("Days", "Length")}\n{rest}") fails e
    and e.message == "That file has no Days column."
  expect read("{header}\n{sale.replace(",", separator.text)}\n{rest}").rows[0].days == 30
}

test "a file that's wrong as a whole gets one message" {
  (file, message): (Text, Text) = each(
    (march_file.replace("Days", "Length"), "That file has no Days column."),
    ("Email,Tier,Starts\n", "That file has no Reference or Days column."),
    (march_file.replace("Amount", "days"), "That file has two Days columns."),
    ("{march_header}\n,,\n", "That file has only a header, and no sales."),
    (" \n", "That file is empty."),
    (file_of(2_001), "That file has over 2,000 rows. Split it, and import each part."),
    (march_file.pad_end(512_001), "That file is over 500 KB. Split it, and import each part."),
  )
  expect read(file) fails e and e.message == message
}

test "a file may be as large as its limits" {
  expect read("{file_of(2_000)}\n\n,,,,,,".pad_end(512_000)).rows.size == 2_000
}

test "a file's size is counted as it was saved" {
  (encoding, room) = each((Encoding.utf8, 2), (:windows_1252, 1))
  file: Text = "{march_file.pad_end(512_000 - room)}é"
  expect read(file, encoding: encoding).rows.size == 3
  expect read("{file} ", encoding: encoding) fails e and e.message == too_large
}

table Scrap | text: Str {
  comma     | ","
  quote     | "\""
  space     | " "
  line_feed | "\n"
  carriage  | "\r"
  word      | "é"
  good      | sale
}

test "a row either has all of its cells or is listed as a problem" (scraps: List<Scrap>) {
  sheet = read("{required},Kind\n{sale}\n{scraps.map(it => it.text).join("")}")
  for row in sheet.rows {
    is_whole = Column.all.all(column => column is :reader or row.has(column))
    expect is_whole or sheet.problems.any(problem => problem.row == row.number)
  }
}
