// The blogger imports through the page. A scene starts on March 1, 2027.
import test_tabs { BrowserTab, css, role }
import server/scenarios { becomes_true, stored_rows, wait }
import ./helpers/accounts { id_of, invited, joined, signed_in }
import ./helpers/sales {
  bad_file, birthday_file, ditto_file, file_of, file_with, import_file, march_file, march_header,
  with_di,
}
import ./helpers/screens { column, previewing }
import ./helpers/timelines { canceling, give, pieces_of, sheet }
import ./main { play }
import ./people

with scenarios, test_tabs

fn choosing_file(bytes: [u8]) -> BrowserTab {
  tab = signed_in("admin").open_tab("/readers/import")
  tab.add_file("sales.csv", "text/csv", bytes)
  tab.type(css("input[type=file]"), "sales.csv")
  wait(1s)
  tab
}

// New pieces, skipped rows and new readers.
fn figures(tab: BrowserTab) -> List<Text> { tab.texts(css(".stats dd")) }

fn can_confirm(tab: BrowserTab) -> Bool { tab.count(css("main .row > button.primary")) > 0 }

test "the blogger previews a pasted or chosen file, confirms it, and the list agrees" {
  play(() => {
    _ = invited("ann")
    from_excel: Text = "\u{feff}{march_file.replace("\n", "\r\n")}\r\n,,,,,,\r\n"
    tab = if each(true, false) { previewing(march_file) } else { choosing_file(from_excel) }
    expect figures(tab) == ["3", "0", "1"] and can_confirm(tab)
    expect tab.texts(css("tbody b")) == ["ann", "Bo, Jr."]
    expect column(tab, "Account") == ["Existing", "New"]
    expect column(tab, "Now") == ["No membership", "No membership"]
    expect column(tab, "After") == ["Basic Last day Dec 31, 2027", "Premium Last day May 15, 2027"]
    expect column(tab, "Days used at once") == ["59", "0"] and stored_rows("pieces").is_empty()

    tab.click("Import 3 pieces")
    expect tab.address() == "/readers" and tab.is_visible("Imported 3 pieces.")
    expect column(tab, "Today") == ["Basic", "Premium"]
    expect tab.texts(css("tbody time")) == ["Dec 31, 2027", "May 15, 2027"]

    again = previewing(march_file)
    expect figures(again) == ["0", "3", "0"] and not can_confirm(again)
  })
}

test "problems are listed by row, and the file can then be corrected" {
  play(() => {
    _ = invited("ann")
    import_file(march_file)
    tab = previewing(bad_file)
    expect tab.is_visible("This file has 7 problems, so none of it can be imported.")
    expect column(tab, "Row") == ["4", "5", "6", "7", "8", "9", "10"] and not can_confirm(tab)
    expect column(tab, "Problem")[1] == "Tier is “Gold”. Enter Basic or Premium."
    tab.click("Change the file")
    expect tab.value("Or paste it here") == bad_file
    tab.type("Or paste it here", "{march_header}\nann@example.com,,premium,5,2027-03-01,A")
    tab.click("Preview")
    expect column(tab, "Now") == ["Basic Last day Dec 31, 2027"]
    expect column(tab, "After") == ["Premium Last day Jan 5, 2028"]
  })
}

test "a file that's wrong as a whole gets one message" {
  play(() => {
    (file, message): (Text, Text) = each(
      (march_file.replace("Days", "Length"), "That file has no Days column."),
      (march_header, "That file has only a header, and no sales."),
      (file_of(2_001), "That file has over 2,000 rows. Split it, and import each part."),
      (march_file.pad_end(512_001), "That file is over 500 KB. Split it, and import each part."),
    )
    tab = if each(true, false) { previewing(file) } else { choosing_file(file) }
    expect tab.is_visible(message) and not can_confirm(tab)
  })
}

test "the sample can be imported, and so can Excel's plain CSV" {
  play(() => {
    tab = signed_in("admin").open_tab("/readers/import")
    tab.click("Download a sample")
    sample = choosing_file(tab.downloads()[0].body)
    expect figures(sample) == ["2", "0", "2"] and sample.count(role(:alert)) == 0

    plain = choosing_file(concat([
      march_header,
      "\r\njo@example.com,Jos",
      [0xe9],
      ",basic,5,2027-03-01,A",
    ]))
    expect plain.texts(css("tbody b")) == ["José"] and plain.has_text(role(:alert), "accents")
  })
}

test "when two tabs confirm one file, the second is refused and shown a fresh preview" {
  play(() => {
    _ = invited("ann")
    (first, second) = (previewing(march_file), previewing(march_file, browser: "phone"))
    first.click("Import 3 pieces")
    wait(3s)
    second.click("Import 3 pieces")
    expect second.has_text(role(:alert), "That preview was out of date, so nothing was imported.")
    expect figures(second) == ["0", "3", "0"] and stored_rows("pieces").size == 3
  })
}

test "a preview from before midnight is refused, and the fresh one can be confirmed" {
  play(() => {
    _ = invited("ann")
    wait(14h + 59m)
    tab = previewing(march_file)
    wait(2m)
    expect column(tab, "Days used at once") == ["59", "0"]
    tab.click("Import 3 pieces")
    expect column(tab, "Days used at once") == ["60", "1"] and stored_rows("pieces").is_empty()
    wait(1s)
    tab.click("Import 3 pieces")
    expect stored_rows("pieces").size == 3
  })
}

test "a file is imported once, whatever the network does" {
  play(() => {
    tab = previewing(march_file)
    tab.set_network(each(:lost_request(1), :lost_reply(1), :repeat(5s)))
    tab.click("Import 3 pieces")
    wait(45s)
    expect stored_rows("pieces").size == 3 and tab.address() == "/readers"
  })
}

fn asking_to_undo() -> BrowserTab {
  tab = signed_in("admin").open_tab("/readers")
  tab.click("Undo: Imported 4 pieces and 2 new readers")
  tab
}

test "Undo says how many pieces and readers will go, and the list then agrees" {
  play(() => {
    (_, ann_id) = invited("ann")
    import_file(with_di)
    give(id_of("bo"), :basic, 7, "2027-03-01")
    signed_in("admin").send(canceling(ann_id, 0, 306))
    tab = asking_to_undo()
    expect tab.has_text(css("dialog"), "4 pieces and 1 reader will go.")
    tab.set_network(each(:ok, :lost_reply(1), :repeat(5s)))
    tab.click("Undo import")
    expect becomes_true(20s, () => tab.is_visible("The import is undone."))
    wait(10s)
    expect tab.texts(css(".row-link")) == ["ann", "Bo, Jr."] and tab.count(css(".imports")) == 0
    expect tab.texts(css("tbody time")) == ["Mar 7, 2027"]
  })
}

test "an Undo that's out of date is refused, and then gives the new numbers" {
  play(() => {
    _ = invited("ann")
    import_file(with_di)
    tab = asking_to_undo()
    signed_in("admin").send(Server.people.send_invitations([id_of("di")]))
    wait(3s)
    expect tab.has_text(css("dialog"), "4 pieces and 2 readers will go.")
    tab.click("Undo import")
    expect tab.screen().contains("nothing was undone") and stored_rows("pieces").size == 4
    wait(1s)
    tab.click("Keep it")
    tab.click("Undo: Imported 4 pieces and 2 new readers")
    expect tab.has_text(css("dialog"), "4 pieces and 1 reader will go.")
    tab.click("Undo import")
    expect tab.texts(css(".row-link")) == ["ann", "di"]
  })
}

test "the next day Undo isn't offered, and a dialog that was left open is refused" {
  play(() => {
    _ = invited("ann")
    import_file(with_di)
    wait(14h + 59m)
    tab = asking_to_undo()
    wait(2m)
    tab.click("Undo import")
    expect tab.screen().contains("An import can only be undone on the day it's made.")
    expect tab.count(css(".imports")) == 0 and stored_rows("pieces").size == 4
  })
}

test "the Import screen lists today's imports too, and a reader can't open it" {
  play(() => {
    (ann, _) = invited("ann")
    import_file(march_file)
    tab = signed_in("admin").open_tab("/readers/import")
    expect tab.texts(css(".imports b")) == ["Imported 3 pieces and 1 new reader"]
    expect ann.open_tab("/readers/import").is_visible("Go to the first page")
  })
}

test "an import for readers who are already here says that none of them is new" {
  play(() => {
    _ = (invited("ann"), invited("bo"))
    import_file(march_file)
    tab = signed_in("admin").open_tab("/readers")
    expect tab.texts(css(".imports b")) == ["Imported 3 pieces and 0 new readers"]
  })
}

test "ditto marks that join two rows are a problem, and the file can't be imported" {
  play(() => {
    tab = previewing(ditto_file)
    expect tab.is_visible("This file has 1 problem, so none of it can be imported.")
    expect column(tab, "Row") == ["3"] and not can_confirm(tab)
    expect column(tab, "Problem")[0].contains("stray quote may have joined two rows")
    expect figures(previewing(ditto_file.replace("\"", "Spring offer"))) == ["3", "0", "3"]
  })
}

test "a file with semicolons or tabs is imported, and its note keeps its lines" {
  play(() => {
    tab = previewing(birthday_file.replace(";", each(";", "\t", ",")))
    expect figures(tab) == ["1", "0", "1"]
    tab.click("Import 1 piece")
    expect pieces_of("bo")[0].label.note == "Dear Bo,\nHappy birthday, and enjoy!\nLove, Ann"
  })
}

// 2,000 rows from Excel, each of which has this note.
fn excel_file(note: [u8]) -> List<u8> {
  var file = List<u8>()
  file.extend("Reference,Email,Tier,Days,Starts,Note\r\n")
  for i in 0..2_000 {
    file.extend("W-{i.zero_pad(4)},w{i.zero_pad(4)}@example.com,Basic,30,2027-03-01,")
    file.extend(note)
    file.extend("\r\n")
  }

  file
}

fn padded(take file: List<u8>, size: Size) -> List<u8> {
  file.grow_by(size - file.size, ' ')
  file
}

test "a Windows-1252 file within the limit is imported, however many accents it has" {
  set_time_limit(2m)
  play(() => {
    accents = each(10, 200)
    file = excel_file(concat([List.filled(accents, u8(0xe9)), "x".repeat(200 - accents)]))
    expect file.size == 494_039
    expect figures(choosing_file(padded(file, 512_000)))[0] == "2,000"
    expect choosing_file(padded(file, 512_001)).has_text(role(:alert), "That file is over 500 KB")

    tab = choosing_file(file)
    tab.click("Import 2,000 pieces")
    expect becomes_true(20s, () => tab.is_visible("Imported 2,000 pieces."))
    expect pieces_of("w1999")[0].label.note == "{"é".repeat(accents)}{"x".repeat(200 - accents)}"
  })
}

test "a chosen file is too large just when it's over 512,000 bytes, whatever its letters" {
  set_time_limit(2m)
  play(() => {
    // The first three are Windows-1252, in which 0x81 is no letter at all.
    letter = each([u8(0xe9)], [0x80], [0x81], concat(["x"]), concat(["é"]), concat(["😀"]))
    var file = concat([march_header, "\njo@example.com,,basic,5,2027-03-01,A,"])
    while file.size + letter.size <= 512_000 { file.extend(letter) }
    expect choosing_file(padded(file, 512_001)).has_text(role(:alert), "That file is over 500 KB")

    // Its preview goes out of date, so the file is sent for two previews and two confirmations.
    tab = choosing_file(padded(file, 512_000))
    expect figures(tab) == ["1", "0", "1"]
    _ = invited("jo")
    tab.click("Import 1 piece")
    wait(1s)
    expect figures(tab) == ["1", "0", "0"]
    tab.click("Import 1 piece")
    expect pieces_of("jo").size == 1
  })
}

test "a preview shows time that starts later, and time that has already ended" {
  play(() => {
    give(invited("di").1, :premium, 28, "2027-01-01")
    _ = joined("flo")
    expect column(signed_in("admin").open_tab("/readers"), "Today") == ["Ended", "No time yet"]

    tab = previewing(file_with([
      "di@example.com,,Basic,30,2027-03-10,A", "flo@example.com,,Basic,10,2027-02-01,B",
    ]))
    expect column(tab, "Now") == ["Ended Last day Jan 28, 2027", "No membership"]
    expect column(tab, "After")
      == ["Starts Mar 10, 2027 Last day Apr 8, 2027", "Ended Last day Feb 10, 2027"]
    expect column(tab, "Days used at once") == ["0", "10"]
    tab.click("Import 2 pieces")
    expect column(tab, "Today") == ["Starts Mar 10, 2027", "Ended"]
  })
}

test "a Windows-1252 file with semicolons keeps its accents, and both spellings are one reader" {
  play(() => {
    tab = choosing_file(concat([
      "Reference;Email;Name;Tier;Days;Starts;Note\r\n",
      "W1;jo@m",
      [0xfc],
      "ller.de;Jos",
      [0xe9],
      ";Basic;30;2027-03-01;5,00 ",
      [0x80],
      "\r\n",
      "W2;JO@xn--mller-kva.de;;Premium;7;2027-03-01;\r\n",
    ]))
    expect tab.has_text(role(:alert), "accents") and figures(tab) == ["2", "0", "1"]
    tab.click("Import 2 pieces")
    expect sheet()[1..] == ["José,jo@müller.de,Premium,2027-04-06,7,30,2027-03-07"]
    tab.click("José")
    expect tab.texts(css(".pieces tbody b")) == ["Purchase", "5,00 €"]
  })
}
