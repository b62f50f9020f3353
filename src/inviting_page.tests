// The blogger invites, through the page, the readers whom an import has added. A scene starts on
// March 1, 2027.
import test_tabs { css }
import server/scenarios { anonymous, checkpoint, wait }
import ./helpers/accounts {
  choose_password, id_of, invited, mailed_code, mails, post_join, signed_in,
}
import ./helpers/sales { file_with, import_file, march_file }
import ./helpers/screens { column, open_accounts, standing_on }
import ./helpers/timelines { removing }
import ./main { play }
import ./people
import ./reset

with scenarios, test_tabs

fn import_readers(names: [Str]) {
  rows = names.map(name => Text("{name}@example.com,,basic,30,2027-03-01,{name}"))
  import_file(file_with(rows.map(row => row[..])))
}

const invite_all = "Invite all who aren't invited yet"

test "the blogger invites everyone who's waiting, and they see their time but no reference" {
  play(() => {
    _ = invited("ann")
    import_file(march_file)
    (tab, since) = (open_accounts(), checkpoint())
    expect column(tab, "Sign-in") == ["Active", "Not invited yet", "Active"]
    tab.click(invite_all)
    expect tab.is_visible("Send the invitation to 1 reader?")
    tab.click("Send")
    expect mails(since, ["ann", "bo"]) == [0, 1]
    expect column(tab, "Sign-in") == ["Active", "Invited", "Active"]
    expect not tab.is_visible(invite_all)

    choose_password(mailed_code("bo", since))
    his_tab = signed_in("bo").open_tab("/")
    expect standing_on(his_tab)
      == ["Premium", "Basic takes its turn on Mar 17, 2027.", "May 15, 2027"]
    expect not his_tab.received_text().contains("ORD-")
    tab.visit("/readers/{id_of("bo")}")
    expect tab.texts(css(".reference")) == ["Ref. ORD-1003", "Ref. ORD-1002"]
  })
}

test "one reader is invited from their menu or by the form, and a disabled one is left out" {
  play(() => {
    import_readers(["bo", "cy", "di", "ed", "flo"])
    (tab, since) = (open_accounts(), checkpoint())
    tab.click("Actions for bo@example.com")
    tab.click("Send invitation")
    signed_in("admin").send(Server.people.invite("cy", "CY@example.com"))
    signed_in("admin").send(Server.people.set_disabled(id_of("di"), true))
    expect mails(since, ["bo", "cy", "di", "ed", "flo"]) == [1, 1, 0, 0, 0]
    expect column(tab, "Sign-in")[..4] == ["Invited", "Invited", "Disabled", "Not invited yet"]
    tab.click(invite_all)
    expect tab.is_visible("Send the invitation to 2 readers?")
    tab.click("Send")
    expect mails(since, ["bo", "cy", "di", "ed", "flo"]) == [1, 1, 0, 1, 1]
  })
}

test "invitations go to just the readers who were counted, or to none" {
  play(() => {
    import_readers(["bo", "cy"])
    (tab, since, blogger) = (open_accounts(), checkpoint(), signed_in("admin"))
    tab.click(invite_all)
    expected = match each(0..3) {
      0 => {
        import_readers(["di"])
        [1, 1, 0]
      }
      1 => {
        blogger.send(Server.people.send_invitations([id_of("cy")]))
        [0, 1, 0]
      }
      else => {
        blogger.send(Server.people.set_disabled(id_of("cy"), true))
        [0, 0, 0]
      }
    }

    wait(3s)
    tab.click("Send")
    expect tab.screen().contains("nothing was sent") == (expected[0] == 0)
    expect mails(since, ["bo", "cy", "di"]) == expected
  })
}

test "a reader is invited once, whatever the network does" {
  play(() => {
    import_readers(["bo"])
    (tab, since) = (open_accounts(), checkpoint())
    tab.click(invite_all)
    tab.set_network(each(:lost_request(1), :lost_reply(1), :repeat(5s)))
    tab.click("Send")
    expect mails(since, ["bo"]) == [1] and not tab.screen().contains("nothing was sent")
  })
}

test "someone who isn't invited yet gets no link, and is told why they can't join" {
  play(() => {
    import_readers(["bo"])
    since = checkpoint()
    anonymous().send(Server.reset.send_link("bo@example.com"))
    expect mails(since, ["bo"]) == [0]
    expect post_join("bo", "000000").contains("That code is wrong")
    _ = post_join("bo", none)
    expect post_join("bo", mailed_code("bo", since)).contains("Ask the blogger to send")
    expect column(open_accounts(), "Sign-in")[0] == "Not invited yet"
  })
}

test "an account that isn't invited yet can be removed once it has no pieces" {
  play(() => {
    import_readers(["bo"])
    signed_in("admin").send(removing(id_of("bo"), 0))
    tab = open_accounts()
    tab.click("Actions for bo@example.com")
    tab.click("Remove account")
    expect column(tab, "Sign-in") == ["Active"] and scenarios.stored_rows("uninvited").is_empty()
  })
}
