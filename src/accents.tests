// Addresses that have accents, whose domains can also be spelled with xn--. A scene starts on
// March 1, 2027.
import test_tabs { BrowserTab, css, open_tab }
import server/members
import server/rules
import server/saved_state
import server/scenarios { anonymous, as_user, checkpoint, start, wait }
import ./account { code_mailed_to, signed_in }
import ./addresses { correct_to, correcting, everyone, person }
import ./import_preview { counts, file_with, gains_in }
import ./imports { import_file, reader_id }
import ./inviting { open_accounts }
import ./main { play, play_after }
import ./memberships { standing_on }
import ./reset
import ./roster { column, sheet }
import ./state { database, store_options }
import ./people

with scenarios, test_tabs

const bo_and_zoe = """
  Reference,Email,Name,Tier,Days,Starts
  R1,bo@müller.de,Bo,Premium,30,2027-03-01
  R2,zoë@example.com,Zoë,Premium,30,2027-03-01
  """

fn choose_password(code: Str) {
  anonymous().send(Server.reset.set_password(code, "a-password"))
}

// The id of the account that this address signs in to.
fn id_signed_in_by(email: Str) -> Text {
  reply = anonymous().post_call(Server.account.sign_in(email, "a-password"))
  expect reply.status() == 200
  as_user(email).with_login(reply).send(Server.memberships.mine()).reader_id
}

fn sign_in_as(email: Str) -> BrowserTab {
  tab = open_tab("/", browser: email)
  tab.type("Email", email)
  tab.type("Password", "a-password")
  tab.click("Sign in")
  tab
}

fn ask_for_link(email: Str) {
  tab = open_tab("/forgot-password", browser: "visitor")
  tab.type("Email", email)
  tab.click("Send a link")
  tab.close()
}

fn invite_by_form(name: Str, email: Str) {
  tab = open_accounts()
  tab.click("Invite a reader")
  tab.type("Their name", name)
  tab.type("Their email", email)
  tab.click("Invite")
  expect tab.is_visible("The invitation is on its way.")
  tab.close()
}

fn join_as(email: Str) -> BrowserTab {
  (tab, since) = (open_tab("/", browser: "joining as {email}"), checkpoint())
  tab.click("Create an account")
  tab.type("Email", email)
  tab.type("Name", "Someone")
  tab.type("Password", "a-password")
  tab.click("Join")
  tab.type("Code", code_mailed_to("", since))
  tab.click("Join")
  tab
}

test "readers with accented addresses sign in, and ask for a link" {
  play(() => {
    import_file(bo_and_zoe)
    (office, since) = (open_accounts(), checkpoint())
    office.click("Invite all who aren't invited yet")
    office.click("Send")
    mailboxes = ["bo@xn--mller-kva.de", "zoë@example.com"]
    for mailbox in mailboxes {
      tab = open_tab("/reset#{code_mailed_to(mailbox, since)}", browser: "visitor")
      tab.type("Password", "a-password")
      tab.click("Set password")
      expect tab.is_visible("Your password has been set.")
    }

    for email in ["bo@müller.de", "zoë@example.com", "bo@xn--mller-kva.de"] {
      standing = standing_on(sign_in_as(email))
      expect (standing.first(), standing.last()) == ("Premium", "Mar 30, 2027")
    }

    wait(1h)
    later = checkpoint()
    for email in ["bo@müller.de", "zoë@example.com"] { ask_for_link(email) }
    wait(1m)
    expect mailboxes.map(mailbox => later.outgoing_calls("MAIL {mailbox}").size) == [1, 1]
  })
}

test "an imported address gets no second account by either spelling" {
  play(() => {
    import_file(bo_and_zoe)
    expect join_as("bo@xn--mller-kva.de").screen().contains("Ask the blogger to send")
    invite_by_form("Bo", "bo@müller.de")
    expect column(open_accounts(), "Sign-in") == ["Invited", "Active", "Not invited yet"]
    for email in ["bo@müller.de", "BO@xn--mller-kva.de"] {
      expect join_as(email).screen().contains("invitation")
    }

    expect signed_in("admin").send(correcting(reader_id("zoë"), "bo@xn--mller-kva.de")) fails e
      and e.message == "That's already Bo's address."
    file = "Reference,Email,Name,Tier,Days,Starts\nR3,bo@xn--mller-kva.de,,Basic,30,2027-03-01"
    expect counts(file) == (1, 0, 0)
    import_file(file)
    expect sheet()[1..] == [
      "Bo,bo@müller.de,Premium,2027-04-29,30,30,2027-03-30",
      "Zoë,zoë@example.com,Premium,2027-03-30,30,0,2027-03-30",
    ]
  })
}

test "a reader who's saved with xn-- is found by her accented address, and can be corrected" {
  play(() => {
    since = checkpoint()
    signed_in("admin").send(Server.people.invite("Ann", "ann@xn--mller-kva.de"))
    choose_password(code_mailed_to("ann@xn--mller-kva.de", since))
    ann_id = id_signed_in_by("ann@müller.de")
    expect gains_in(file_with(["ann@müller.de,,Basic,30,2027-03-01,A"]))
      == ["Ann: None > Basic 2027-03-30, 0"]

    correct_to(ann_id, "ann@bücher.example")
    choose_password(code_mailed_to("ann@xn--bcher-kva.example", since))
    expect sign_in_as("ann@bücher.example").is_visible("Sign out")
  })
}

// Gives twin@example.com the other spelling of Bo's address, as an earlier release could have.
fn save_twin() {
  with saved_state.Store = database.open(store_options) {
    twin = database.members().by_name("twin@example.com") else return
    database.change(rules.no_caller(), (_, tx) => {
      members.set_name(edit tx, twin.id, "bo@xn--mller-kva.de", members.allowed_by_app(), database)
      members.confirm_address(
        edit tx,
        twin.id,
        "bo@xn--mller-kva.de",
        members.allowed_by_app(),
        database,
      )
    })
  }
}

test "where both spellings already have accounts, each is found by its own" {
  play_after(
    () => save_twin(),
    () => {
      import_file("{bo_and_zoe}\nR3,twin@example.com,Twin,Basic,5,2027-03-01")
      twin_id = reader_id("twin")
      start([])
      for (name, email) in [("Bo", "bo@müller.de"), ("Twin", "bo@xn--mller-kva.de")] {
        since = checkpoint()
        signed_in("admin").send(Server.people.invite(name, email))
        choose_password(code_mailed_to("bo@xn--mller-kva.de", since))
        expect person(id_signed_in_by(email)).name == name
        expect gains_in(file_with(["{email},,Basic,1,2027-03-01,A"]))[0].starts_with(name)
      }

      expect id_signed_in_by("BO@XN--MLLER-KVA.DE") == twin_id
      expect id_signed_in_by("BO@MÜLLER.DE") != twin_id
      import_file(file_with(["cy@müller.de,,Basic,1,2027-03-01,A"]))
      expect everyone().size == 5
    },
  )
}
