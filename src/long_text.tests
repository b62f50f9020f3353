// Each text that a person can enter is as long as it may be, with no space to wrap at.
import calls { Edit }
import test_tabs { BrowserTab, css }
import server/scenarios
import ./account
import ./blog { Settings }
import ./helpers/accounts { invited, signed_in }
import ./helpers/sales { file_with }
import ./helpers/screens { previewing }
import ./helpers/timelines { grant_of, take_break }
import ./main { play }
import ./pieces

with scenarios, test_tabs

fn fits(tab: BrowserTab) -> Bool {
  not tab.overflows_horizontally(css("html, nav, dialog, :has(> table)"))
}

test "every screen and dialog fits a phone and a laptop, whatever has been typed" {
  set_time_limit(5m)
  play(() => {
    // An email address has up to 64 characters before its @.
    (blogger, (reader, id)) = (signed_in("admin"), invited("w".repeat(64)))
    _ = reader.send(Server.account.rename(Edit.of("w".repeat(64), "W".repeat(100))))
    was = blogger.send(Server.blog.settings())
    _ = blogger.send(Server.blog.change(Edit.of(was, Settings { ..was, name: "W".repeat(60) })))
    month = grant_of(:premium, 30, "2027-03-01", note: "W".repeat(200))
    blogger.send(Server.pieces.grant([id], month, reference: "W".repeat(100)))
    take_break("2027-03-10", "2027-03-12", reason: "W".repeat(200))

    var too_wide = List<Text>()
    for width in [360, 1_280] {
      for (client, path) in [
        (reader, "/"),
        (reader, "/account"),
        (blogger, "/readers"),
        (blogger, "/readers/{id}"),
        (blogger, "/breaks"),
        (blogger, "/people"),
        (blogger, "/settings"),
        (blogger, "/readers/import"),
        (scenarios.anonymous(), "/"),
      ] {
        tab = client.open_tab(path)
        tab.resize(width, 800)
        if not fits(tab) { too_wide.push("{path} at {width}") }
        tab.close()
      }

      for (path, clicks) in dialogs(id) {
        tab = blogger.open_tab(path)
        tab.resize(width, 800)
        for label in clicks { tab.click(label) }
        if not fits(tab) { too_wide.push("{clicks.join(", ")} at {width}") }
        tab.close()
      }
    }

    expect too_wide == []
  })
}

test "an import's readers and its problems fit too" {
  set_time_limit(5m)
  play(() => {
    long = "W".repeat(100)
    row: Text = "{"w".repeat(64)}@example.com,{long},basic,30,2027-03-01,{long}"
    for file in [file_with([row]), file_with([row, row.replace(",30,", ",31,")])] {
      tab = previewing(file)
      for width in [360, 1_280] {
        tab.resize(width, 800)
        expect tab.has_text(css("table"), long) and fits(tab)
      }
    }
  })
}

// The screen and the clicks that open each dialog that has such text in it.
fn dialogs(reader_id: Str) -> List<(Text, List<Text>)> {
  [
    ("/readers/{reader_id}", ["Add time"]),
    ("/readers/{reader_id}", ["Actions for piece 1", "Cancel the rest"]),
    ("/readers/{reader_id}", ["Actions for piece 1", "Remove"]),
    ("/people", ["Actions for {"w".repeat(64)}@example.com", "Make a blogger"]),
    ("/people", ["Actions for {"w".repeat(64)}@example.com", "Correct address"]),
  ]
}
