// The blogger changes pieces through the page. A scene starts on March 1, 2027.
import test_tabs { css }
import server/scenarios { wait }
import ./helpers/accounts { invited }
import ./helpers/screens { open_piece_menu, standing_on }
import ./helpers/timelines { canceling, give, tallies, tangled_reader }
import ./main { play }

with scenarios, test_tabs

test "canceling a premium gift brings the basic plan forward, and restoring it puts that back" {
  play(() => {
    (ann, ann_id) = tangled_reader()
    tab = open_piece_menu(ann_id, 2)
    tab.click("Cancel the rest")
    expect tab.has_text(
      css("dialog"),
      "takes away the 16 days still waiting, and leaves the 14 days",
    )
    expect tab.texts(css(".outcome")) == ["Runs out May 15, 2027", "Runs out Apr 29, 2027"]
    tab.click("Cancel 16 days")
    expect standing_on(tab) == ["Basic", "Basic all the way to the last day.", "Apr 29, 2027"]
    expect tab.texts(css(".ledger dd")) == ["54", "60", "23"]
    expect tallies(ann) == [(40, 60, 0), (14, 0, 16), (0, 0, 7)]

    tab.click("Actions for piece 2")
    tab.click("Restore")
    expect standing_on(tab) == ["Premium", "Basic takes its turn on Mar 17, 2027.", "May 15, 2027"]
  })
}

test "a piece that's used up, or was canceled yesterday, can only be relabeled" {
  play(() => {
    (_, ann_id) = tangled_reader()
    give(ann_id, :basic, 5, "2026-01-01")
    wait(24h)
    expect open_piece_menu(ann_id, each(3, 4)).texts(css("[role=menuitem]")) == ["Edit note"]
  })
}

test "a dialog that's open at midnight makes the blogger look again" {
  play(() => {
    (ann, ann_id) = tangled_reader()
    wait(14h + 59m)
    tab = open_piece_menu(ann_id, 2)
    tab.click("Cancel the rest")
    wait(70s)
    tab.click("Cancel 15 days")
    expect tab.has_text(css("body"), "has changed since") and tallies(ann)[1] == (15, 15, 0)
    tab.click("Cancel 15 days")
    expect tallies(ann)[1] == (15, 0, 15)
  })
}

test "a dialog says so if another blogger has canceled the piece meanwhile" {
  play(() => {
    ((_, ann_id), (bo, _)) = (tangled_reader(), invited("bo", :blogger))
    tab = open_piece_menu(ann_id, 2)
    tab.click("Cancel the rest")
    bo.send(canceling(ann_id, 1, 16))
    wait(3s)
    expect tab.is_visible("This piece has no days left to cancel.")
  })
}

test "the blogger corrects a note, which changes no days" {
  play(() => {
    (ann, ann_id) = tangled_reader()
    tab = open_piece_menu(ann_id, 2)
    tab.click("Edit note")
    tab.type("Note for the reader", "From Aunt Jo")
    tab.type("Kind", "gift")
    tab.click("Save")
    anns_tab = ann.open_tab("/")
    expect anns_tab.texts(css(".pieces tbody b")) == ["Purchase", "From Aunt Jo", "Winter plan"]
    expect anns_tab.is_visible("#2 · Gift, from Feb 10, 2027")
    expect not anns_tab.is_visible("Actions for piece 2") and tallies(ann)[1] == (14, 16, 0)
  })
}
