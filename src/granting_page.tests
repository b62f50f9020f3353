// The blogger adds pieces through the page. A scene starts on March 1, 2027.
import test_tabs { BrowserTab, css }
import server/scenarios { wait }
import ./helpers/accounts { invited, signed_in }
import ./helpers/screens { column, places, standing_on }
import ./helpers/timelines { six_readers, tallies, tangled_reader }
import ./main { play }

with scenarios, test_tabs

fn open_form(reader_id: Str) -> BrowserTab {
  tab = signed_in("admin").open_tab("/readers/{reader_id}")
  tab.click("Add time")
  tab
}

test "the form shows what a gift would do, and the reader's open page then shows it too" {
  play(() => {
    (ann, ann_id) = tangled_reader()
    (anns_tab, tab) = (ann.open_tab("/"), open_form(ann_id))
    tab.click("Gift month")
    tab.type("Tier", "premium")
    tab.type("Days", "24")
    expect tab.texts(css(".outcome")) == ["Runs out May 15, 2027", "Runs out Jun 8, 2027"]
    expect tab.is_visible("This piece would run Mar 17, 2027 – Apr 9, 2027.")

    // The longer timeline has 100 days.
    expect places(tab, ".preview .bar", frame: ".drawing:nth-of-type(1)")
      == [(0, 16), (16, 76), (0, 16), (16, 40), (40, 100)]

    tab.click("Add piece")
    wait(3s)
    expect standing_on(anns_tab)
      == ["Premium", "Basic takes its turn on Apr 10, 2027.", "Jun 8, 2027"]
    expect anns_tab.is_visible("#4 · Gift, from Mar 1, 2027")
      and not anns_tab.is_visible("Add time")
    expect standing_on(tab) == standing_on(anns_tab) and tab.count(css("dialog")) == 0
  })
}

test "a start that has passed gets a warning, and a mistake is explained" {
  play(() => {
    (ann, ann_id) = invited("ann")
    tab = open_form(ann_id)
    tab.type("Note for the reader", "Paid by check")
    tab.click("Annual plan")
    tab.type("Usable from", "2027-02-01")
    expect tab.has_text(css("dialog .alert"), "so 28 days would count as used at once")
    expect tab.has_text(css("dialog .alert"), "you can remove a piece until midnight")
    expect tab.texts(css(".outcome")) == ["No days left", "Runs out Jan 31, 2028"]
    tab.type("Days", "0")
    tab.type("Usable from", "1927-02-01")
    tab.click("Add piece")
    expect tab.is_visible("Enter from 1 to 3,660 days.")
    expect tab.is_visible("Choose a date in the years 2000 to 2099.")
    expect tab.value("Note for the reader") == "Paid by check" and tallies(ann).is_empty()
  })
}

test "a piece is added once, whatever the network does" {
  play(() => {
    (ann, ann_id) = invited("ann")
    tab = open_form(ann_id)
    tab.set_network(each(:lost_request(1), :lost_reply(1), :repeat(5s)))
    tab.click("Add piece")
    wait(45s)
    expect tallies(ann) == [(0, 30, 0)] and tab.count(css("dialog")) == 0
  })
}

test "the blogger gives a goodwill week to the readers whom she has ticked" {
  play(() => {
    six_readers()
    tab = signed_in("admin").open_tab("/readers")
    tab.click("Select bo")
    tab.click("Select di")
    tab.click("Add time for 2 readers")
    tab.click("Goodwill week")
    tab.type("Usable from", "2027-02-28")
    expect tab.has_text(css("dialog .alert"), "you can remove a piece until midnight")
    tab.type("Usable from", "2027-03-01")
    tab.click("Add piece")
    expect column(tab, "Basic days") == ["60", "38", "32", "7", "0", "0"]
    expect not tab.is_checked("Select bo")
  })
}

test "a reader who is ticked but no longer listed gets nothing" {
  play(() => {
    six_readers()
    tab = signed_in("admin").open_tab("/readers")
    tab.click("Select di")
    tab.click(css(".group-basic"))
    tab.click("Select bo")
    tab.click("Add time for 1 reader")
    tab.click("Add piece")
    tab.click(css(".group-everyone"))
    expect column(tab, "Basic days") == ["60", "61", "32", "0", "0", "0"]
  })
}
