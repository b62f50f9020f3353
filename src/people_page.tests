// The blogger looks after accounts through the page. A scene starts on March 1, 2027.
import test_tabs { BrowserTab, css, open_tab }
import server/scenarios { checkpoint, wait }
import ./helpers/accounts {
  choose_password, id_of, invited, joined, mailed_code, mails, send_invitation, signed_in,
}
import ./helpers/sales { file_with, import_file }
import ./helpers/screens { column, open_accounts, sign_in_by_form, standing_on }
import ./helpers/timelines { give }
import ./main { play }
import ./people

with scenarios, test_tabs

fn menu_of(tab: BrowserTab, name: Str) -> Text {
  tab.click("Actions for {name}@example.com")
  items = tab.texts(css("[role=menuitem]"))
  tab.press("escape")
  items.join(", ")
}

fn choose_for(tab: BrowserTab, name: Str, item: Str) {
  tab.click("Actions for {name}@example.com")
  tab.click(item)
}

test "the blogger invites someone, promotes them, demotes them and disables them" {
  play(() => {
    (office, since) = (signed_in("admin").open_tab("/account"), checkpoint())
    office.click("Accounts")
    office.click("Invite a reader")
    office.type("Their name", "ann")
    office.type("Their email", "ann@example.com")
    office.click("Invite")
    choose_password(mailed_code("ann", since))
    ann = signed_in("ann")

    office.click("Actions for ann@example.com")
    office.click("Make a blogger")
    office.click("Make blogger")
    expect ann.send(Server.people.list()).size == 2
    office.click("Actions for ann@example.com")
    office.click("Make a reader")
    expect ann.send(Server.people.list()) fails e and e.kind is :forbidden
    office.click("Actions for ann@example.com")
    office.click("Disable")
    expect ann.send(Server.people.list()) fails e and e.kind is :signed_out
  })
}

test "each status has its own menu, and disabling an account only hides its status" {
  play(() => {
    _ = joined("ann")
    import_file(file_with([
      "bo@example.com,,basic,30,2027-03-01,A", "cy@example.com,,basic,30,2027-03-01,B",
    ]))
    send_invitation(id_of("bo"))
    wait(1m)
    (tab, since, names) = (open_accounts(), checkpoint(), ["ann", "bo", "cy"])
    statuses: List<Text> = ["Active", "Invited", "Not invited yet", "Active"]
    menus: List<Text> = [
      "Correct address, Make a blogger, Disable",
      "Send invitation again, Correct address, Make a blogger, Disable, Withdraw invitation",
      "Send invitation, Correct address, Make a blogger, Disable, Remove account",
    ]
    expect column(tab, "Sign-in") == statuses and names.map(name => menu_of(tab, name)) == menus
    expect not tab.is_visible("Actions for admin@example.com")

    for name in names { choose_for(tab, name, "Disable") }
    expect column(tab, "Sign-in") == ["Disabled", "Disabled", "Disabled", "Active"]
    expect not tab.is_visible("Invite all who aren't invited yet")
    expect names.map(name => menu_of(tab, name)) == [
      "Make a blogger, Enable",
      "Make a blogger, Enable, Withdraw invitation",
      "Make a blogger, Enable, Remove account",
    ]

    for name in names { choose_for(tab, name, "Enable") }
    expect column(tab, "Sign-in") == statuses and names.map(name => menu_of(tab, name)) == menus
    expect mails(since, names) == [0, 0, 0]
  })
}

test "someone who's made a blogger before accepting can be invited again" {
  play(() => {
    signed_in("admin").send(Server.people.invite("Di", "di@example.com"))
    tab = open_accounts()
    choose_for(tab, "di", "Make a blogger")
    tab.click("Make blogger")
    expect menu_of(tab, "di")
      == "Send invitation again, Make a reader, Disable, Withdraw invitation"

    wait(1m)
    since = checkpoint()
    choose_for(tab, "di", "Send invitation again")
    expect mails(since, ["di"]) == [1]
    choose_password(mailed_code("di", since))
    her_tab = open_tab("/", browser: "phone")
    sign_in_by_form(her_tab, "di@example.com")
    expect her_tab.address() == "/readers"
    wait(3s)
    expect menu_of(tab, "di") == "Make a reader, Disable"
  })
}

test "a disabled reader's open page ends, and her clock keeps running" {
  play(() => {
    (ann, ann_id) = invited("ann")
    give(ann_id, :basic, 30, "2027-03-01")
    tab = ann.open_tab("/")
    expect tab.is_visible("30 days granted")
    signed_in("admin").send(Server.people.set_disabled(ann_id, true))
    wait(1m)
    expect tab.is_visible("Your session has ended.") and not tab.is_visible("30 days granted")
    sign_in_by_form(tab, "ann@example.com")
    expect tab.is_visible("That account has been disabled.")
    tab.close()

    wait(24h * 5)
    signed_in("admin").send(Server.people.set_disabled(ann_id, false))
    later = open_tab("/", browser: "phone")
    sign_in_by_form(later, "ann@example.com")
    expect later.texts(css(".ledger dd")) == ["5", "25", "0"]
    expect standing_on(later).last() == "Mar 30, 2027"
  })
}
