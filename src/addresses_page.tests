// The blogger corrects an address through the page. A scene starts on March 1, 2027.
import test_tabs { BrowserTab, css, open_tab }
import server/scenarios { checkpoint, kill, start, wait }
import ./helpers/accounts { mailed_code, mails, person, send_invitation, signed_in }
import ./helpers/sales { import_mistyped }
import ./helpers/screens { column, open_account_menu, sign_in_by_form, standing_on }
import ./helpers/timelines { sheet }
import ./main { play }
import ./people

with scenarios, test_tabs

fn open_address_dialog(browser: Str = "") -> BrowserTab {
  tab = open_account_menu("boo", browser: browser)
  tab.click("Correct address")
  tab
}

fn save(tab: BrowserTab, email: Str) {
  tab.type("New address", email)
  tab.click("Save address")
}

fn dialog_says(tab: BrowserTab, text: Str) -> Bool { tab.has_text(css("dialog"), text) }

test "a corrected reader keeps his name and his time, and isn't mailed if he isn't invited yet" {
  play(() => {
    (bo_id, since) = (import_mistyped(), checkpoint())
    list = signed_in("admin").open_tab("/readers")
    expect list.is_visible("Imported 2 pieces and 1 new reader")
    list.close()
    wait(24h * 10)
    tab = open_address_dialog()
    expect dialog_says(tab, "It's now boo@example.com.")
    expect dialog_says(tab, "Nothing will be mailed")
    save(tab, " bo@example.com ")
    expect tab.is_visible("The address is corrected.") and tab.is_visible("bo@example.com")
    expect tab.count(css("dialog")) == 0

    kill()
    start([])
    tab.reload()
    expect column(tab, "Email") == ["ann@example.com", "bo@example.com", "admin@example.com"]
    expect column(tab, "Sign-in") == ["Active", "Not invited yet", "Active"]
    tab.click("Readers")
    expect tab.texts(css(".row-link + small")) == ["ann@example.com", "bo@example.com"]
    tab.click("Bo")
    expect tab.address() == "/readers/{bo_id}" and tab.is_visible("bo@example.com")
    expect standing_on(tab) == ["Premium", "Basic takes its turn on Mar 17, 2027.", "May 15, 2027"]
    expect tab.texts(css(".ledger dd")) == ["10", "66", "0"]
    expect tab.texts(css(".reference")) == ["Ref. ORD-1003", "Ref. ORD-1002"]
    expect sheet()[2..] == ["Bo,bo@example.com,Premium,2027-05-15,6,60,2027-03-16"]
    expect since.outgoing_calls("MAIL").is_empty()
  })
}

test "an invited reader gets one link at the new address, whatever the network does" {
  play(() => {
    (bo_id, since) = (import_mistyped(), checkpoint())
    send_invitation(bo_id)
    wait(24h * 10)
    tab = open_address_dialog()
    expect dialog_says(tab, "One mail goes to the new address, with a link to choose a password.")
    tab.set_network(each(:ok, :lost_request(1), :lost_reply(1), :repeat(5s)))
    save(tab, "bo@example.com")
    expect mails(since, ["boo", "bo"]) == [1, 1] and tab.count(css("dialog")) == 0
    expect column(tab, "Sign-in") == ["Active", "Invited", "Active"]

    his_tab = open_tab("/reset#{mailed_code("bo", since)}", browser: "phone")
    his_tab.type("Password", "a-password")
    his_tab.click("Set password")
    his_tab.click("Sign in with it")
    sign_in_by_form(his_tab, "bo@example.com")
    expect standing_on(his_tab)
      == ["Premium", "Basic takes its turn on Mar 17, 2027.", "May 15, 2027"]
  })
}

test "the dialog says why an address is refused, and then takes a good one" {
  play(() => {
    (bo_id, since, tab) = (import_mistyped(), checkpoint(), open_address_dialog())
    for (email, reason) in [
      ("nope", "Enter an address such as ann@example.com."),
      ("ANN@example.com", "That's already ann's address."),
      ("", "Enter an address such as ann@example.com."),
      ("Boo@example.com", "That's already Bo's address."),
    ] {
      save(tab, email)
      expect dialog_says(tab, reason) and person(bo_id).email == "boo@example.com"
      wait(1s)
    }

    expect since.outgoing_calls("MAIL").is_empty()
    save(tab, "bö@müller.example")
    expect person(bo_id).email == "bö@müller.example"
  })
}

test "when two tabs have one reader's dialog open, the second is refused until it's reopened" {
  play(() => {
    bo_id = import_mistyped()
    (first, second) = (open_address_dialog(), open_address_dialog(browser: "phone"))
    save(first, "bo@example.com")
    for _ in 0..2 {
      wait(3s)
      save(second, "bob@example.com")
      expect dialog_says(second, "Their address has been changed to bo@example.com meanwhile")
      expect person(bo_id).email == "bo@example.com"
    }

    wait(1s)
    second.click("Close")
    second.click("Actions for bo@example.com")
    second.click("Correct address")
    expect dialog_says(second, "It's now bo@example.com.") and second.value("New address") == ""
    save(second, "bob@example.com")
    expect person(bo_id).email == "bob@example.com"
  })
}

test "an undo takes a corrected reader, unless he's been invited" {
  play(() => {
    (bo_id, is_invited) = (import_mistyped(), each(false, true))
    if is_invited { send_invitation(bo_id) }
    tab = open_address_dialog()
    save(tab, "bo@example.com")
    tab.click("Readers")
    tab.click("Undo: Imported 2 pieces and 1 new reader")
    expect dialog_says(
      tab,
      "2 pieces and {if is_invited { "0 readers" } else { "1 reader" }} will go.",
    )
    tab.click("Undo import")
    expect sheet()[1] == "ann,ann@example.com,None,,0,0,"
    expect sheet()[2..].join("") == if is_invited { "Bo,bo@example.com,None,,0,0," } else { "" }
  })
}

test "it isn't offered for a disabled account or a blogger, and an open dialog is refused" {
  play(() => {
    (bo_id, tab) = (import_mistyped(), open_address_dialog())
    (change, reason) = each(
      (Server.people.set_disabled(bo_id, true), "A disabled account's address can't be corrected."),
      (Server.people.set_role(bo_id, :blogger), "A blogger's address can't be corrected."),
    )
    signed_in("admin").send(change)
    wait(3s)
    save(tab, "bo@example.com")
    expect dialog_says(tab, reason) and person(bo_id).email == "boo@example.com"
    wait(1s)
    tab.click("Close")
    tab.click("Actions for boo@example.com")
    expect tab.is_visible("Remove account") and not tab.is_visible("Correct address")
  })
}
