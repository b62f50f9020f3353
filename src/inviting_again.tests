// Sending an invitation again. A scene starts on March 1, 2027.
import tasks
import test_tabs
import server/scenarios { anonymous, checkpoint, start, wait }
import ./account
import ./helpers/accounts {
  choose_password, choosing_password, correct_to, everyone, id_of, joined, mailed_code, mails,
  person, refusal_of, saved_tables, send_invitation, signed_in,
}
import ./helpers/sales { file_with, import_file }
import ./helpers/screens { open_account_menu, standing_on }
import ./helpers/timelines { give, pieces_of }
import ./main { play }
import ./memberships
import ./people

with scenarios, test_tabs

const again = "Send invitation again"

// Bo has 30 premium days from March 1, and isn't invited yet. Returns his id.
fn import_bo() -> Text {
  import_file(file_with(["bo@example.com,Bo,Premium,30,2027-03-01,R1"]))
  id_of("bo")
}

fn is_offered(name: Str) -> Bool {
  tab = open_account_menu(name)
  is_there = tab.is_visible(again)
  tab.close()
  is_there
}

test "a reader whose link has lapsed gets one more, whatever the network does" {
  play(() => {
    send_invitation(import_bo())
    wait(24h * 9)
    (tab, since) = (open_account_menu("bo"), checkpoint())
    tab.set_network(each(:ok, :lost_request(1), :lost_reply(1), :repeat(5s)))
    tab.click(again)
    expect scenarios.becomes_true(20s, () => tab.is_visible("The invitation is on its way."))
    expect mails(since, ["bo"]) == [1]
    tab.close()

    wait(24h * 6)
    choose_password(mailed_code("bo", since))
    expect signed_in("bo").send(Server.account.my_name()) == "Bo"
    expect standing_on(signed_in("bo").open_tab("/")).last() == "Mar 30, 2027"
    expect not is_offered("bo")
  })
}

test "the new link ends the earlier one, and works for a week" {
  play(() => {
    first = checkpoint()
    send_invitation(import_bo())
    old_code = mailed_code("bo", first)
    wait(24h)
    (tab, second) = (open_account_menu("bo"), checkpoint())
    tab.click(again)
    tab.close()
    new_code = mailed_code("bo", second)
    expect choose_password(old_code) fails _

    is_in_time = each(true, false)
    wait(if is_in_time { 167h } else { 169h })
    expect (anonymous().post_call(choosing_password(new_code)).status() == 200) == is_in_time
  })
}

test "a reader who missed the week after a correction gets in, with her name and her pieces" {
  play(() => {
    _ = joined("ann")
    ann_id = id_of("ann")
    give(ann_id, :basic, 30, "2027-03-01")
    had = pieces_of("ann")
    correct_to(ann_id, "anne@example.com")
    wait(24h * 8)
    since = checkpoint()
    open_account_menu("anne").click(again)
    expect mails(since, ["ann", "anne"]) == [0, 1]
    choose_password(mailed_code("anne", since))
    expect signed_in("anne").send(Server.memberships.mine()).pieces == had
    expect person(ann_id).name == "ann"
  })
}

test "a menu from before she accepted is refused, and she keeps her session and her password" {
  play(() => {
    _ = joined("ann")
    first = checkpoint()
    correct_to(id_of("ann"), "anne@example.com")
    tab = open_account_menu("anne")
    tab.set_network(:late_request(10s))
    tab.click(again)
    choose_password(mailed_code("anne", first))
    (ann, since) = (signed_in("anne"), checkpoint())
    expect scenarios.becomes_true(20s, () => tab.screen().contains("They've already accepted"))
    expect mails(since, ["anne"]) == [0] and ann.send(Server.account.my_name()) == "ann"
    expect signed_in("anne").send(Server.account.my_name()) == "ann"
  })
}

test "it's refused with a reason and no mail, unless they're invited and mail can be sent" {
  play(() => {
    (blogger, bo_id) = (signed_in("admin"), import_bo())
    blogger.send(Server.people.invite("Cy", "cy@example.com"))
    cy_id = id_of("cy")
    expect refusal_of(Server.people.invite_again(bo_id))
      == "They haven't had a first invitation, so nothing was sent."
    expect refusal_of(Server.people.invite_again(id_of("admin")))
      == "They've already accepted, so nothing was sent."
    blogger.send(Server.people.set_disabled(cy_id, true))
    expect refusal_of(Server.people.invite_again(cy_id))
      == "Their account is disabled, so nothing was sent."
    blogger.send(Server.people.withdraw(cy_id))
    expect refusal_of(Server.people.invite_again(cy_id))
      == "Their account has been removed, so nothing was sent."

    send_invitation(bo_id)
    wait(1m)
    start(["MAIL_FROM=nope"])
    expect refusal_of(Server.people.invite_again(bo_id)) == "This site can't send email yet."
  })
}

test "a reader or a visitor can't send an invitation again" {
  play(() => {
    (ann, bo_id) = (joined("ann"), import_bo())
    send_invitation(bo_id)
    wait(1m)
    since = checkpoint()
    expect ann.send(Server.people.invite_again(bo_id)) fails e and e.kind is :forbidden
    expect anonymous().send(Server.people.invite_again(bo_id)) fails e and e.kind is :signed_out
    expect mails(since, ["bo"]) == [0]
  })
}

test "if he accepts just as it's sent again, he keeps his password or has the new link" {
  play(() => {
    (bo_id, blogger, first) = (import_bo(), signed_in("admin"), checkpoint())
    send_invitation(bo_id)
    accepting = choosing_password(mailed_code("bo", first))
    sent = [(blogger, Server.people.invite_again(bo_id)), (anonymous(), accepting)]
    since = checkpoint()
    simulate(only: [], () => {
      statuses = tasks.map_index(2, i => sent[i].0.post_call(sent[i].1).status())
      expect statuses.count(it => it == 200) == 1 and statuses.all(it => it < 500)
      is_sent = statuses[0] == 200
      expect mails(since, ["bo"]) == [if is_sent { 1 } else { 0 }]
      if is_sent { choose_password(mailed_code("bo", since)) }
      expect signed_in("bo").send(Server.account.my_name()) == "Bo"
    })
  })
}

type Event = invite | correct | accept | lapse | disable | enable | lose_mail | restart
type Events = List<Event> where it.size <= 6
type Status = not_invited | invited | active

test "whatever has happened to a reader, his menu lets him in and changes nothing else" (
  events: Events,
) {
  set_time_limit(2m)
  play(() => {
    (_, bo_id) = (joined("ann"), import_bo())
    var name = "bo", status = Status.not_invited, is_disabled = false
    for event in events {
      match event {
        :invite | :lose_mail | :accept => if not is_disabled and status is not :active {
          since = checkpoint()
          if event is :lose_mail { scenarios.set_peer("smtp", :down) }
          signed_in("admin").send(Server.people.invite("Bo", "{name}@example.com"))
          if event is :lose_mail { wait(24h * 4) }
          scenarios.set_peer("smtp", :ok)
          if event is :accept { choose_password(mailed_code(name, since)) }
          status = if event is :accept { :active } else { :invited }
        }
        :correct => if not is_disabled {
          name.add("o")
          correct_to(bo_id, "{name}@example.com")
          if status is :active { status = :invited }
        }
        :lapse => wait(24h * 8)
        :disable | :enable => {
          is_disabled = event is :disable
          signed_in("admin").send(Server.people.set_disabled(bo_id, is_disabled))
        }
        :restart => start([])
      }

      wait(1m)
    }

    expect is_offered(name) == (status is :invited and not is_disabled)
    signed_in("admin").send(Server.people.set_disabled(bo_id, false))
    if status is :not_invited { send_invitation(bo_id) }
    if status is not :active {
      wait(1m)
      ann = signed_in("ann")
      (accounts, rows, since) = (everyone(), saved_tables(), checkpoint())
      open_account_menu(name).click(again)
      expect mails(since, [name]) == [1] and since.outgoing_calls("MAIL").size == 1
      expect everyone() == accounts and saved_tables() == rows
      choose_password(mailed_code(name, since))
      expect ann.send(Server.account.my_name()) == "ann"
    }

    expect signed_in(name).send(Server.memberships.mine()).pieces.size == 1
  })
}
