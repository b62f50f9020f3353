// The list of readers as a spreadsheet, from which the blogger can update her blog's own paywall.
import csv
import error
import server/backend { Staff }
import server/http
import server/sheets
import server/verbs { Verbs }
import ../share/days { Day, date_of }
import ./roster

pub fn add_route(edit router: backend.Router) {
  router.read("GET /readers.csv", (staff: Staff) => download(staff))
}

fn download(staff: Staff) -> http.Response {
  listed = roster.as_of(staff, Clock.now()) catch _ {
    fail error.other("the blogger was refused a reader's pieces")
  }

  var sheet = csv.Writer.for_people(',', [:words, :words])
  sheet.write_row([
    "Name", "Email", "Tier", "Last day", "Premium days", "Basic days", "Premium until",
  ])
  for reader in listed.readers.sorted_by(reader => reader.email[..]) {
    sheet.write_row([
      reader.name,
      reader.email,
      reader.standing.tier()?.label else "None",
      date_cell(reader.standing.last_day()),
      "{reader.premium_left}",
      "{reader.basic_left}",
      date_cell(reader.premium_until),
    ])
  }

  sheets.download("readers-{date_of(listed.today)}.csv", sheet)
}

fn date_cell(day: Day?) -> Text { day.map(it => date_of(it).text()) else "" }
