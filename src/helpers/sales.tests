// Files of sales, and previewing, importing and undoing them. These call the server as the blogger.
import calls { Seen }
import ../../share/days { date_of }
import ../../share/standing { Standing }
import ../import_preview { Effect, Proposal }
import ../imports
import ./accounts { id_of, joined, signed_in }

// ## Files

pub const march_header = "Email,Name,Tier,Days,Starts,Reference,Amount"

pub const march_file = """
  Email,Name,Tier,Days,Starts,Reference,Amount
  ann@example.com,Annie,Basic,365,2027-01-01,ORD-1001,40
  bo@example.com,"Bo, Jr.",basic,60,2027-03-01,ORD-1002,8
  BO@example.com,, Premium ,16,2027-03-01,ORD-1003,6
  """

pub const with_di = "{march_file}\ndi@example.com,,Basic,30,2027-03-01,ORD-1005,4"

pub const bad_file = """
  Email,Name,Tier,Days,Starts,Reference,Amount
  cy@example.com,,Basic,30,2027-03-01,ORD-2001,4

  ann@example.com,,Basic,366,2027-01-01,ORD-1001,4
  cy@example.com,,Gold,30,2027-03-01,ORD-2002,4
  cy@example.com,,Basic,30,2027-02-29,ORD-2003,4
  cy@example.com,,Basic,3661,2027-03-01,ORD-2004,4
  cy@example.com,,Basic,30,2027-03-01,,4
  nope,,Basic,30,2027-03-01,ORD-2005,4
  di@example.com,,Basic,30,2027-03-01,ORD-2001,4
  """

pub const mistyped_file = """
  Reference,Email,Name,Tier,Days,Starts
  ORD-1002,boo@example.com,Bo,Basic,60,2027-03-01
  ORD-1003,boo@example.com,Bo,Premium,16,2027-03-01
  """

pub const birthday_file = """
  Reference;Email;Name;Tier;Days;Starts;Note
  R1;bo@example.com;Bo;Premium;30;2027-03-01;"Dear Bo,
  Happy birthday, and enjoy!
  Love, Ann"
  """

pub const ditto_file = """
  Reference,Email,Name,Tier,Days,Starts,Note
  D1,ann@example.com,Ann,Basic,30,2027-03-01,Spring offer
  D2,bo@example.com,Bo,Basic,30,2027-03-01,"
  D3,cy@example.com,Cy,Basic,30,2027-03-01,"
  """

pub fn file_with(rows: [Str]) -> Text { "{march_header}\n{rows.join("\n")}" }

// Each row has its own address and reference, and 30 basic days from March 1.
pub fn file_of(count: Size) -> Text {
  rows = List.filled_by(count, i => Text("r{i}@example.com,,Basic,30,2027-03-01,R-{i},4"))
  "{march_header}\n{rows.join("\n")}"
}

// ## Previews

pub fn proposal_for(file: Str) -> Proposal {
  :ready(proposal) = signed_in("admin").send(Server.import_preview.of_file(file))
    else panic("that file has problems")
  proposal
}

// How many pieces are new, how many rows are skipped, and how many readers are new.
pub fn counts(file: Str) -> (Int, Int, Int) {
  proposal = proposal_for(file)
  (proposal.plan.sales.size, proposal.skipped, proposal.plan.newcomers.size)
}

pub fn problems_in(file: Str) -> List<Text> {
  :blocked(problems) = signed_in("admin").send(Server.import_preview.of_file(file)) else return []
  problems.map(problem => Text("{problem.row}: {problem.reason}"))
}

pub fn gains_in(file: Str) -> List<Text> {
  proposal_for(file).gains.map(gain => {
    Effect { before, after, used } = gain.effect
    Text("{gain.name}: {standing_text(before)} > {standing_text(after)}, {used}")
  })
}

fn standing_text(now: Standing) -> Text {
  last_day = now.last_day() else return "None"
  "{now.tier()?.label else "None"} {date_of(last_day)}"
}

// ## Importing and undoing

// The call that a screen would make if it previewed the file now.
pub fn confirming(file: Str) -> calls.ExportCall<()> {
  Server.imports.confirm(file, Seen.of(proposal_for(file).plan))
}

pub fn import_file(file: Str) { signed_in("admin").send(confirming(file)) }

// Ann has signed in and has no pieces, and Bo is imported as boo@example.com. Returns his id.
pub fn import_mistyped() -> Text {
  _ = joined("ann")
  import_file(mistyped_file)
  id_of("boo")
}

// The call that the newest import's Undo would make if it were pressed now.
pub fn undoing() -> calls.ExportCall<()> {
  Server.imports.undo(Seen.of(signed_in("admin").send(Server.imports.list())[0].undo))
}
