// Addresses that have accents, whose domains can also be spelled with xn--. A scene starts on
// March 1, 2027.
import calls
import tasks
import test_tabs { BrowserTab, open_tab }
import server/members
import server/rules
import server/saved_state
import server/scenarios { anonymous, as_user, checkpoint, start, wait }
import ./account
import ./helpers/accounts {
  choose_password, code_mailed_to, correct_to, correcting, everyone, id_of, person, refusal_of,
  signed_in,
}
import ./helpers/sales { confirming, counts, file_with, gains_in, import_file, proposal_for }
import ./helpers/screens { column, join_by_form, open_accounts, sign_in_by_form, standing_on }
import ./helpers/timelines { sheet }
import ./main { play, play_after }
import ./memberships
import ./people
import ./state { database, store_options }

with scenarios, test_tabs

const bo_and_zoe = """
  Reference,Email,Name,Tier,Days,Starts
  R1,bo@müller.de,Bo,Premium,30,2027-03-01
  R2,zoë@example.com,Zoë,Premium,30,2027-03-01
  """

// The id of the account that this address signs in to.
fn id_signed_in_by(email: Str) -> Text {
  reply = anonymous().post_call(Server.account.sign_in(email, "a-password"))
  expect reply.status() == 200
  as_user(email).with_login(reply).send(Server.memberships.mine()).reader_id
}

// Each address has a browser of its own.
fn tab_after_signing_in(email: Str) -> BrowserTab {
  tab = open_tab("/", browser: email)
  sign_in_by_form(tab, email)
  tab
}

fn tab_after_joining(email: Str) -> BrowserTab {
  tab = open_tab("/", browser: "joining as {email}")
  join_by_form(tab, email)
  tab
}

fn ask_for_link(email: Str) {
  tab = open_tab("/forgot-password", browser: "visitor")
  tab.type("Email", email)
  tab.click("Send a link")
  tab.close()
}

fn invite_by_form(name: Str, email: Str) {
  tab = open_accounts()
  tab.click("Invite a reader")
  tab.type("Their name", name)
  tab.type("Their email", email)
  tab.click("Invite")
  expect tab.is_visible("The invitation is on its way.")
  tab.close()
}

test "readers with accented addresses sign in, and ask for a link" {
  set_time_limit(2m)  // It's slower with --browser.
  play(() => {
    import_file(bo_and_zoe)
    (office, since) = (open_accounts(), checkpoint())
    office.click("Invite all who aren't invited yet")
    office.click("Send")
    mailboxes = ["bo@xn--mller-kva.de", "zoë@example.com"]
    for mailbox in mailboxes {
      tab = open_tab("/reset#{code_mailed_to(mailbox, since)}", browser: "visitor")
      tab.type("Password", "a-password")
      tab.click("Set password")
      expect tab.is_visible("Your password has been set.")
    }

    for email in ["bo@müller.de", "zoë@example.com", "bo@xn--mller-kva.de"] {
      standing = standing_on(tab_after_signing_in(email))
      expect (standing.first(), standing.last()) == ("Premium", "Mar 30, 2027")
    }

    wait(1h)
    later = checkpoint()
    for email in ["bo@müller.de", "zoë@example.com"] { ask_for_link(email) }
    wait(1m)
    expect mailboxes.map(mailbox => later.outgoing_calls("MAIL {mailbox}").size) == [1, 1]
  })
}

test "an imported address gets no second account by either spelling" {
  play(() => {
    import_file(bo_and_zoe)
    expect tab_after_joining("bo@xn--mller-kva.de").screen().contains("Ask the blogger to send")
    invite_by_form("Bo", "bo@müller.de")
    expect column(open_accounts(), "Sign-in") == ["Invited", "Active", "Not invited yet"]
    for email in ["bo@müller.de", "BO@xn--mller-kva.de"] {
      expect tab_after_joining(email).screen().contains("invitation")
    }

    expect signed_in("admin").send(correcting(id_of("zoë"), "bo@xn--mller-kva.de")) fails e
      and e.message == "That's already Bo's address."
    file = "Reference,Email,Name,Tier,Days,Starts\nR3,bo@xn--mller-kva.de,,Basic,30,2027-03-01"
    expect counts(file) == (1, 0, 0)
    import_file(file)
    expect sheet()[1..] == [
      "Bo,bo@müller.de,Premium,2027-04-29,30,30,2027-03-30",
      "Zoë,zoë@example.com,Premium,2027-03-30,30,0,2027-03-30",
    ]
  })
}

test "a reader who's saved with xn-- is found by her accented address, and can be corrected" {
  play(() => {
    since = checkpoint()
    signed_in("admin").send(Server.people.invite("Ann", "ann@xn--mller-kva.de"))
    choose_password(code_mailed_to("ann@xn--mller-kva.de", since))
    ann_id = id_signed_in_by("ann@müller.de")
    expect gains_in(file_with(["ann@müller.de,,Basic,30,2027-03-01,A"]))
      == ["Ann: None > Basic 2027-03-30, 0"]

    correct_to(ann_id, "ann@bücher.example")
    choose_password(code_mailed_to("ann@xn--bcher-kva.example", since))
    expect tab_after_signing_in("ann@bücher.example").is_visible("Sign out")
  })
}

// Gives twin@example.com the other spelling of Bo's address, as an earlier release could have.
fn save_twin() {
  with saved_state.Store = database.open(store_options) {
    twin = database.members().by_name("twin@example.com") else return
    database.change(rules.no_caller(), (_, tx) => {
      members.set_name(edit tx, twin.id, "bo@xn--mller-kva.de", members.allowed_by_app(), database)
      members.confirm_address(
        edit tx,
        twin.id,
        "bo@xn--mller-kva.de",
        members.allowed_by_app(),
        database,
      )
    })
  }
}

test "where both spellings already have accounts, each is found by its own" {
  play_after(
    () => save_twin(),
    () => {
      import_file("{bo_and_zoe}\nR3,twin@example.com,Twin,Basic,5,2027-03-01")
      twin_id = id_of("twin")
      start([])
      for (name, email) in [("Bo", "bo@müller.de"), ("Twin", "bo@xn--mller-kva.de")] {
        since = checkpoint()
        signed_in("admin").send(Server.people.invite(name, email))
        choose_password(code_mailed_to("bo@xn--mller-kva.de", since))
        expect person(id_signed_in_by(email)).name == name
        expect gains_in(file_with(["{email},,Basic,1,2027-03-01,A"]))[0].starts_with(name)
      }

      expect id_signed_in_by("BO@XN--MLLER-KVA.DE") == twin_id
      expect id_signed_in_by("BO@MÜLLER.DE") != twin_id
      import_file(file_with(["cy@müller.de,,Basic,1,2027-03-01,A"]))
      expect everyone().size == 5
    },
  )
}

test "any address that an import takes works in every form, as it's typed" {
  play(() => {
    email = each(
      "Zoë@example.com",
      "bo@Müller.de",
      "zoë@straße.example",
      "李@例え.jp",
      "bo@💩.la",
      "o'n/a@xn--zz.de",
      "a..b@example.com",
    )
    joiner = tab_after_joining(" 2{email} ")
    expect joiner.is_visible("Sign out")
    joiner.close()

    import_file(file_with(["{email},,Basic,30,2027-03-01,A"]))
    invite_by_form("Bo", " {email} ")
    wait(1h)
    since = checkpoint()
    ask_for_link(" {email} ")
    choose_password(code_mailed_to("", since))
    expect standing_on(tab_after_signing_in(" {email} ")).first() == "Basic"
    expect everyone().size == 3
  })
}

test "asking for a link stops at text that has no @" {
  play(() => {
    tab = open_tab("/forgot-password")
    for (typed, is_sent) in [("bo.müller.de", false), ("bo@müller.de", true)] {
      tab.type("Email", typed)
      tab.click("Send a link")
      expect tab.screen().contains("a link is on its way") == is_sent
    }
  })
}

test "nobody is invited at an address that mail can't be sent to" {
  play(() => {
    for email in ["nope", "bo@-müller.de", "bo@mail。example.com", "b＠o@example.com"] {
      expect refusal_of(Server.people.invite("Bo", email))
        == "Enter an address such as ann@example.com."
    }
  })
}

// Each row is one address, and no two rows are the same one. The xn-- spellings are from Python.
table Mailbox | accented: Str         | ascii: Str                          | odd: Str {
  bo          | "bo@müller.de"        | "bo@xn--mller-kva.de"               | "BO@MU\u{308}LLER.DE"
  other_bo    | "bo@muller.de"        | "bo@muller.de"                      | "Bo@Muller.de"
  zoe         | "zoë@müller.de"       | "zoë@xn--mller-kva.de"              | "ZOE\u{308}@XN--MLLER-KVA.de"
  two_labels  | "bo@bücher.müller.de" | "bo@xn--bcher-kva.xn--mller-kva.de" | "bo@xn--bcher-kva.müller.de"
  greek       | "bo@οδός.gr"          | "bo@xn--pxavk3b.gr"                 | "BO@ΟΔΌΣ.GR"
  turkish     | "bo@İz.example"       | "bo@xn--iz-rub.example"             | "bo@i\u{307}z.example"
}

type Spelling = accented | ascii | odd

fn Mailbox.spelled(self, spelling: Spelling) -> Text {
  match spelling {
    :accented => @accented
    :ascii => @ascii
    :odd => @odd
  }
}

type Way = imported(Spelling) | invited | joined | corrected
type Arrivals = List<(Mailbox, Spelling, Way)> where it.size <= 8

test "however addresses are spelled, each has one account, and signs in to it" (
  arrivals: Arrivals,
) {
  set_time_limit(2m)
  play(() => {
    var ids = Map<Mailbox, Text>(), with_password = Set<Mailbox>()
    for number, (mailbox, spelling, way) in arrivals {
      (email, is_free, had_password) =
        (mailbox.spelled(spelling), not ids.has(mailbox), with_password.has(mailbox))
      wait(1h)
      blogger = signed_in("admin")  // The helpers sign in too, which ends her oldest sessions.
      (before, since) = (everyone().map(it => it.id), checkpoint())
      match way {
        :imported(again) => import_file(file_with([
          "{email},,Basic,1,2027-03-01,A{number}",
          "{mailbox.spelled(again)},,Basic,1,2027-03-01,B{number}",
        ]))
        :invited => {
          reply = blogger.post_call(Server.people.invite("Bo", email))
          expect (reply.status() == 200) == not had_password
          if not had_password { choose_password(code_mailed_to("", since)) }
          with_password.add(mailbox)
        }
        :joined => {
          expect (anonymous().post_call(joining(email)).status() == 200) == is_free
          if is_free { with_password.add(mailbox) }
        }
        :corrected => {
          blogger.send(Server.people.invite("Typo", "typo@example.com"))
          wait(1m)
          (typo_id, since_typo) = (id_of("typo"), checkpoint())
          expect (blogger.post_call(correcting(typo_id, email)).status() == 200) == is_free
          if is_free {
            choose_password(code_mailed_to("", since_typo))
            with_password.add(mailbox)
          } else {
            blogger.send(Server.people.withdraw(typo_id))
          }
        }
      }

      added = everyone().filter(it => not before.has(it.id))
      expect added.map(it => it.email) == if is_free { [email] } else { [] }
      if is_free { ids[mailbox] = added[0].id }
      for typed in Spelling.all.map(it => mailbox.spelled(it)) {
        sales = proposal_for(file_with(["{typed},,Basic,1,2027-03-01,C"])).plan.sales
        expect sales[0].buyer == :account(ids[mailbox])
        if with_password.has(mailbox) { expect id_signed_in_by(typed) == ids[mailbox] }
      }
    }
  })
}

// Asks for a code, and returns the call that brings it.
fn joining(email: Str) -> calls.ExportCall<()> {
  since = checkpoint()
  anonymous().send(Server.account.join("Bo", email, "a-password", none))
  Server.account.join("Bo", email, "a-password", code_mailed_to("", since))
}

test "when both spellings arrive at once, there's one account" {
  play(() => {
    (blogger, first) = (signed_in("admin"), joining("bo@müller.de"))
    rival = match each(0..3) {
      0 => (anonymous(), joining("bo@xn--mller-kva.de"))
      1 => (blogger, Server.people.invite("Bo", "bo@xn--mller-kva.de"))
      else => (blogger, confirming(file_with(["bo@xn--mller-kva.de,,Basic,1,2027-03-01,A"])))
    }

    sent = [(anonymous(), first), rival]
    simulate(only: [], () => {
      statuses = tasks.map_index(2, i => sent[i].0.post_call(sent[i].1).status())
      expect statuses.count(it => it == 200) == 1 and statuses.all(it => it < 500)
      expect everyone().size == 2
    })
  })
}

test "ADMIN_EMAIL gives no second account to an address" {
  play(() => {
    import_file(bo_and_zoe)
    start(["ADMIN_EMAIL=bo@xn--mller-kva.de"])
    expect everyone().size == 3
  })
}
