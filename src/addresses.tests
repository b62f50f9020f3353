// These call the server directly, as anyone could. A scene starts on March 1, 2027.
import tasks
import server/scenarios { anonymous, checkpoint, kill, start, wait }
import ./helpers/accounts {
  choose_password, choosing_password, correct_to, correcting, everyone, id_of, invited, joined,
  mailed_code, mails, person, refusal_of, saved_tables, send_invitation, signed_in,
}
import ./helpers/sales {
  confirming, counts, file_with, gains_in, import_file, import_mistyped, mistyped_file, problems_in,
  proposal_for, undoing,
}
import ./helpers/timelines { give, sheet, take_break }
import ./main { play }
import ./memberships
import ./people
import ./reset

with scenarios

test "a correction changes that address, and no piece, reference, break or other account" {
  play(() => {
    bo_id = import_mistyped()
    give(id_of("ann"), :basic, 5, "2027-03-01")
    take_break("2027-03-10", "2027-03-12")
    if each(false, true) { send_invitation(bo_id) }
    rows = saved_tables()
    var expected = everyone()
    expected[2].email = "Bo@example.com"
    correct_to(bo_id, "\u{a0} Bo@example.com\t")
    kill()
    start([])
    expect saved_tables() == rows and everyone() == expected
  })
}

test "imports find a reader by the new address, and the old one is unknown" {
  play(() => {
    bo_id = import_mistyped()
    wait(24h * 10)
    correct_to(bo_id, "bo@example.com")
    file: Text =
      "{mistyped_file.replace("boo@", "bo@")}\nORD-1004,BO@example.com,,Basic,30,2027-03-11"
    expect counts(file) == (1, 2, 0)
    expect gains_in(file) == ["Bo: Premium 2027-05-15 > Premium 2027-06-14, 0"]
    expect problems_in(mistyped_file) == [
      "2: ORD-1002 is already on one of Bo's pieces, which is for another reader.",
      "3: ORD-1003 is already on one of Bo's pieces, which is for another reader.",
    ]

    for_boo = file_with(["boo@example.com,,Basic,30,2027-03-11,ORD-1005"])
    expect proposal_for(for_boo).plan.newcomers.map(it => it.name) == ["boo"]
    import_file(for_boo)
    import_file(file)
    expect sheet()[2..] == [
      "Bo,bo@example.com,Premium,2027-06-14,6,90,2027-03-16",
      "boo,boo@example.com,Basic,2027-04-09,0,30,",
    ]
  })
}

test "a preview from before a correction is refused, for the old address or the new" {
  play(() => {
    bo_id = import_mistyped()
    previewed = confirming(file_with(["{each("boo", "bo")}@example.com,,Basic,30,2027-03-11,A"]))
    correct_to(bo_id, "bo@example.com")
    expect refusal_of(previewed) == "That preview was out of date, so nothing was imported."
  })
}

test "an address that an import wouldn't take is refused, and so is one that's in use" {
  play(() => {
    bo_id = import_mistyped()
    if each(false, true) { send_invitation(bo_id) }
    for email in ["nope", "", " ", "b o@example.com", "bo@example..com", "a@b.com,c@d.com"] {
      expect problems_in(file_with(["\"{email}\",,Basic,1,2027-03-01,A"])).size == 1
      expect refusal_of(correcting(bo_id, email)) == "Enter an address such as ann@example.com."
    }

    import_file(file_with(["é@example.com,Émile,Basic,1,2027-03-01,A"]))
    signed_in("admin").send(Server.people.invite("Cy", "cy@example.com"))
    signed_in("admin").send(Server.people.set_disabled(invited("di").1, true))
    for (email, holder) in [
      ("ANN@example.com", "ann"),
      ("Boo@example.com", "Bo"),
      (" boo@example.com ", "Bo"),
      ("Admin@EXAMPLE.com", "The blogger"),
      ("E\u{301}@example.com", "Émile"),
      ("cy@example.com", "Cy"),
      ("di@example.com", "di"),
    ] {
      expect refusal_of(correcting(bo_id, email)) == "That's already {holder}'s address."
    }
  })
}

test "a correction is refused if its reader isn't as the dialog showed them" {
  play(() => {
    (bo_id, blogger) = (import_mistyped(), signed_in("admin"))
    left_open = correcting(bo_id, "bob@example.com")
    (change, reason) = each(
      (correcting(bo_id, "bo@example.com"), "Their address has been changed to bo@example.com"),
      (Server.people.send_invitations([bo_id]), "They've been invited meanwhile"),
      (Server.people.set_disabled(bo_id, true), "A disabled account's address can't be corrected."),
      (Server.people.set_role(bo_id, :blogger), "A blogger's address can't be corrected."),
      (undoing(), "There's no such reader."),
    )
    blogger.send(change)
    expect refusal_of(left_open).starts_with(reason)
  })
}

test "a reader or a visitor can't correct an address, and a blogger can't correct her own" {
  play(() => {
    (bo_id, ann) = (import_mistyped(), signed_in("ann"))
    (before, since) = (everyone(), checkpoint())
    for id in [bo_id, id_of("ann")] {
      expect ann.send(correcting(id, "bo@example.com")) fails e and e.kind is :forbidden
      expect anonymous().send(correcting(id, "bo@example.com")) fails e and e.kind is :signed_out
    }

    expect refusal_of(correcting(id_of("admin"), "me@example.com"))
      == "A blogger's address can't be corrected."
    expect everyone() == before and since.outgoing_calls("MAIL").is_empty()
  })
}

test "a site that can't send mail only corrects a reader who isn't invited yet" {
  play(() => {
    (bo_id, ann_id) = (import_mistyped(), id_of("ann"))
    start(["MAIL_FROM=nope"])
    expect refusal_of(correcting(ann_id, "anne@example.com")) == "This site can't send email yet."
    no_mail = Seen.of(Addressee { id: ann_id, email: "ann@example.com", is_mailed: false })
    expect refusal_of(Server.addresses.correct(no_mail, "anne@example.com")).contains("nothing was")
    correct_to(bo_id, "bo@example.com")
    expect person(bo_id).email == "bo@example.com"
  })
}

test "whoever has the old address loses its link, its password and its sessions" {
  play(() => {
    (bo_id, since) = (import_mistyped(), checkpoint())
    send_invitation(bo_id)
    choose_password(mailed_code("boo", since))
    (stranger, before_reset) = (signed_in("boo"), checkpoint())
    anonymous().send(Server.reset.send_link("boo@example.com"))
    old_code = mailed_code("boo", before_reset)

    before_correction = checkpoint()
    correct_to(bo_id, "bo@example.com")
    expect stranger.send(Server.memberships.mine()) fails e and e.kind is :signed_out
    expect choose_password(old_code) fails _
    for email in ["boo@example.com", "bo@example.com"] {
      expect anonymous().send(Server.account.sign_in(email, "a-password")) fails _
    }

    anonymous().send(Server.reset.send_link("boo@example.com"))
    expect mails(before_correction, ["boo", "bo"]) == [0, 1] and person(bo_id).status() is :invited
    wait(24h * 6)
    choose_password(mailed_code("bo", before_correction))
    expect signed_in("bo").send(Server.memberships.mine()).pieces.size == 2
  })
}

test "an invitation to the old address ends, whether it was sent or is still waiting" {
  play(() => {
    (bo_id, since, is_relay_down) = (import_mistyped(), checkpoint(), each(false, true))
    if is_relay_down { scenarios.set_peer("smtp", :down) }
    send_invitation(bo_id)
    wait(1m)
    correct_to(bo_id, "bo@example.com")
    if not is_relay_down { expect choose_password(mailed_code("boo", since)) fails _ }

    scenarios.set_peer("smtp", :ok)
    wait(2h)
    expect mails(since, ["boo", "bo"]) == [if is_relay_down { 0 } else { 1 }, 1]
  })
}

test "a corrected reader who isn't invited yet gets no link until he is, and can then sign in" {
  play(() => {
    (bo_id, since) = (import_mistyped(), checkpoint())
    correct_to(bo_id, "bo@example.com")
    anonymous().send(Server.reset.send_link("bo@example.com"))
    expect mails(since, ["boo", "bo"]) == [0, 0]
    send_invitation(bo_id)
    choose_password(mailed_code("bo", since))
    expect signed_in("bo").send(Server.memberships.mine()).pieces.size == 2
    expect joined("boo").send(Server.memberships.mine()).pieces.is_empty()
  })
}

test "a corrected invitation can be withdrawn, unless the account has been used" {
  play(() => {
    ((_, ann_id), blogger) = (invited("ann"), signed_in("admin"))
    blogger.send(Server.people.invite("Bo", "boo@example.com"))
    correct_to(id_of("boo"), "bo@example.com")
    blogger.send(Server.people.withdraw(id_of("bo")))
    correct_to(ann_id, "anne@example.com")
    expect refusal_of(Server.people.withdraw(ann_id)).contains("may be in use")
    expect everyone().map(it => it.email) == ["admin@example.com", "anne@example.com"]
  })
}

test "of two calls at once for one reader, or for one address, just one is accepted" {
  play(() => {
    (bo_id, bloggers) = (import_mistyped(), [signed_in("admin"), invited("ed", :blogger).0])
    rival = each(
      correcting(bo_id, "bob@example.com"),
      correcting(id_of("ann"), "BO@example.com"),
      confirming(file_with(["bo@example.com,,Basic,30,2027-03-01,A"])),
    )
    (sent, before) = ([correcting(bo_id, "bo@example.com"), rival], everyone())
    simulate(only: [], () => {
      statuses = tasks.map_index(2, i => bloggers[i].post_call(sent[i]).status())
      expect statuses.count(it => it == 200) == 1 and statuses.all(it => it < 500)
      expect everyone().count(it => not before.has(it)) == 1
      expect (person(bo_id).email == "bo@example.com") == (statuses[0] == 200)
    })
  })
}

test "an old link that's used during a correction leaves no password" {
  play(() => {
    (bo_id, blogger, since) = (import_mistyped(), signed_in("admin"), checkpoint())
    send_invitation(bo_id)
    accepting = choosing_password(mailed_code("boo", since))
    sent = [(blogger, correcting(bo_id, "bo@example.com")), (anonymous(), accepting)]
    simulate(only: [], () => {
      expect tasks.map_index(2, i => sent[i].0.post_call(sent[i].1).status())[0] == 200
      expect anonymous().send(Server.account.sign_in("bo@example.com", "a-password")) fails _
      expect person(bo_id).status() is :invited
    })
  })
}

test "a correction is made whole or not at all, even if the server crashes or its disk fails" {
  play(() => {
    ((ann, ann_id), since) = (invited("ann"), checkpoint())
    same_call = signed_in("admin").with_header("idempotency-key", "anne")
    call = correcting(ann_id, "anne@example.com")
    _ = simulate(() => same_call.post_call(call))
    wait(1m)  // After a lost connection, a slow disk may still be saving it.
    is_signed_in = ann.post_call(Server.memberships.mine()).status() == 200
    expect person(ann_id).email == if is_signed_in { "ann@example.com" } else { "anne@example.com" }
    same_call.send(call)
    wait(1h)
    choose_password(mailed_code("anne", since))
    expect signed_in("anne").send(Server.memberships.mine()).reader_id == ann_id
    expect mails(since, ["ann"]) == [0]
  })
}
