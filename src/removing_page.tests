// The blogger removes pieces through the page. A scene starts on March 1, 2027.
import test_tabs { BrowserTab, css }
import server/scenarios { TestClient, kill, start, wait }
import ./helpers/accounts { id_of, invited, signed_in }
import ./helpers/screens { open_piece_menu, standing_on }
import ./helpers/timelines { canceling, give, removing, tallies }
import ./main { play }
import ./memberships
import ./people
import ./roster

with scenarios, test_tabs

// Cy's basic year has 165 days to go, and he's been given someone else's premium year.
fn wrong_reader() -> (TestClient, Text) {
  (cy, cy_id) = invited("cy")
  give(cy_id, :basic, 365, "2026-08-13")
  give(cy_id, :premium, 365, "2026-08-13")
  (cy, cy_id)
}

// Di hasn't accepted her invitation. Her pieces differ only in their notes.
fn three_pieces() -> Text {
  blogger = signed_in("admin")
  blogger.send(Server.people.invite("Di", "di@example.com"))
  di_id = id_of("di")
  for note in ["A", "B", "C"] { give(di_id, :basic, 30, "2027-03-01", note: note) }
  di_id
}

fn open_piece_dialog(reader_id: Str, number: Int, action: Str, browser: Str = "") -> BrowserTab {
  tab = open_piece_menu(reader_id, number, browser: browser)
  tab.click(action)
  tab
}

// Each piece's note, and whether it's canceled.
fn saved(reader_id: Str) -> List<(Text, Bool)> {
  signed_in("admin")
    .send(Server.memberships.of_reader(reader_id)).pieces
    .map(piece => (Text(piece.label.note), piece.canceled_on is not none))
}

// A page that's offline hears nothing until its own call has been answered.
fn confirm(tab: BrowserTab, label: Str) {
  tab.click(label)
  tab.set_network(:ok)
  wait(10s)
}

test "removing a backdated piece puts everything back, whether or not it was canceled" {
  play(() => {
    ((cy, cy_id), is_canceled) = (wrong_reader(), each(true, false))
    if is_canceled { signed_in("admin").send(canceling(cy_id, 1, 165)) }
    tab = open_piece_dialog(cy_id, 2, "Remove")
    expect tab.has_text(css("dialog"), "erases its 365 days")
    expect tab.has_text(css("dialog"), "the 200 days already used")
    before = if is_canceled { "Feb 28, 2028" } else { "Aug 11, 2028" }
    expect tab.texts(css(".outcome")) == ["Runs out {before}", "Runs out Aug 12, 2027"]
    tab.click("Remove piece")
    expect tab.count(css("dialog")) == 0 and tab.is_visible("The piece is removed.")
    expect standing_on(tab)[2] == "Aug 12, 2027"

    kill()
    start([])
    his_tab = cy.open_tab("/")
    expect standing_on(his_tab) == ["Basic", "Basic all the way to the last day.", "Aug 12, 2027"]
    expect his_tab.is_visible("365 days granted") and tallies(cy) == [(200, 165, 0)]
    expect his_tab.texts(css(".ledger dd")) == ["200", "165", "0"]
  })
}

test "the next day Remove isn't offered, and a dialog that was left open is refused" {
  play(() => {
    (cy, cy_id) = wrong_reader()
    expect cy.send(removing(cy_id, 1)) fails e and e.kind is :forbidden
    wait(14h + 59m)
    tab = open_piece_dialog(cy_id, 2, "Remove")
    wait(2m)
    tab.click("Remove piece")
    expect tab.has_text(css("dialog"), "A piece can only be removed on the day it's entered.")
    expect open_piece_menu(cy_id, 2).texts(css("[role=menuitem]"))
      == ["Edit note", "Cancel the rest"]
    expect cy.send(removing(cy_id, 1)) fails e and e.kind is :forbidden
    expect tallies(cy) == [(0, 365, 0), (201, 164, 0)]
  })
}

test "dialogs in other tabs stay with their own pieces, and an invitation can then be withdrawn" {
  play(() => {
    (di_id, has_heard) = (three_pieces(), each(true, false))
    first = open_piece_dialog(di_id, 2, "Cancel the rest", browser: "laptop")
    second = open_piece_dialog(di_id, 1, "Remove", browser: "phone")
    if not has_heard {
      for tab in [first, second] { tab.set_network(:offline) }
    }

    third = open_piece_dialog(di_id, 1, "Remove")
    third.click("Remove piece")
    wait(3s)
    expect third.texts(css(".pieces small"))
      == ["#2 · Purchase, from Mar 1, 2027", "#1 · Purchase, from Mar 1, 2027"]

    expect first.is_visible("Cancel “B”?")
    confirm(first, "Cancel 30 days")
    if not has_heard { confirm(second, "Remove piece") }
    expect second.is_visible("This piece has been removed")
    second.click("Close")
    expect second.count(css("dialog")) == 0 and saved(di_id) == [("B", true), ("C", false)]

    for _ in 0..2 {
      expect signed_in("admin").send(Server.people.withdraw(di_id)) fails e and e.kind is :invalid
      third.click("Actions for piece 1")
      third.click("Remove")
      third.click("Remove piece")
    }

    expect third.is_visible("No membership yet")
    signed_in("admin").send(Server.people.withdraw(di_id))
    expect signed_in("admin").send(Server.roster.list()).readers.is_empty()
  })
}

test "an open menu or note stays with its piece when an earlier one is removed" {
  play(() => {
    (di_id, blogger) = (three_pieces(), signed_in("admin"))
    for id in 1..3 { blogger.send(canceling(di_id, id, 30)) }
    (menu, note) = (open_piece_menu(di_id, 2), open_piece_dialog(di_id, 2, "Edit note"))
    note.type("Note for the reader", "Was B")
    blogger.send(removing(di_id, 0))
    wait(3s)
    menu.click("Restore")
    note.click("Save")
    expect saved(di_id) == [("Was B", false), ("C", true)]
  })
}

test "one piece is removed, whatever the network does" {
  play(() => {
    di_id = three_pieces()
    tab = open_piece_dialog(di_id, 2, "Remove")
    tab.set_network(each(:lost_request(1), :lost_reply(1), :repeat(5s)))
    tab.click("Remove piece")
    wait(45s)
    expect saved(di_id) == [("A", false), ("C", false)] and tab.count(css("dialog")) == 0
  })
}
