// These call the server directly, as anyone could. A scene starts on March 1, 2027.
import calls { Edit }
import tasks
import server/scenarios { checkpoint, kill, start, stored_rows, wait }
import ../share/piece { Label }
import ../share/timeline { Timeline }
import ./helpers/accounts { id_of, invited, signed_in }
import ./helpers/sales {
  bad_file, confirming, counts, file_with, import_file, march_file, march_header, problems_in,
  proposal_for, undoing, with_di,
}
import ./helpers/timelines {
  canceling, give, move_to, pieces_of, references_of, removing, selling, sheet, tallies,
}
import ./import_preview
import ./main { play }
import ./memberships

with scenarios

test "an import adds what its preview showed, and mails nobody" {
  play(() => {
    _ = invited("ann")
    capitals = march_file.replace(march_header, march_header.upper_ascii())
    since = checkpoint()
    import_file(each(Text(march_file), Text("\u{feff}{capitals.replace("\n", "\r\n")}\r\n\r\n")))
    wait(1h)
    expect since.outgoing_calls("MAIL").is_empty()
    expect sheet()[1..] == [
      "ann,ann@example.com,Basic,2027-12-31,0,306,",
      "Bo, Jr.,bo@example.com,Premium,2027-05-15,16,60,2027-03-16",
    ]
    expect (pieces_of("ann") + pieces_of("bo")).map(it => it.label.source) == [:purchase; 3]
    expect references_of(id_of("bo")) == ["ORD-1002", "ORD-1003"]
  })
}

test "a file that overlaps the last adds only its new sales" {
  play(() => {
    ((_, ann_id), blogger) = (invited("ann"), signed_in("admin"))
    import_file(march_file)
    expect counts(march_file) == (0, 3, 0)
    expect blogger.send(confirming(march_file)) fails e and e.message.contains("already been")

    wait(24h * 10)
    blogger.send(canceling(id_of("bo"), 1, 6))
    label = Edit.of(Label { source: :purchase, note: "" }, Label { source: :purchase, note: "Hi" })
    _ = blogger.send(Server.pieces.relabel(ann_id, 0, label))
    kill()
    start([])
    file: Text = "{march_file}{"\nann@example.com,,Basic,30,2027-03-11,ORD-1004,4".repeat(2)}"
    expect counts(file) == (1, 4, 0)
    import_file(file)
    expect sheet()[1..] == [
      "ann,ann@example.com,Basic,2028-01-30,0,326,",
      "Bo, Jr.,bo@example.com,Basic,2027-05-09,0,60,",
    ]
    bo = blogger.send(Server.memberships.of_reader(id_of("bo")))
    premium = Timeline(bo.pieces, bo.breaks).tally(1, bo.today)
    expect (premium.used, premium.canceled) == (10, 6) and pieces_of("ann")[0].label.note == "Hi"
  })
}

test "one problem blocks the whole file, even if it's sent anyway" {
  play(() => {
    _ = invited("ann")
    import_file(march_file)
    expect problems_in(bad_file) == [
      "4: ORD-1001 is already on one of ann's pieces, which has 365 days.",
      "5: Tier is “Gold”. Enter Basic or Premium.",
      "6: Starts is “2027-02-29”. Enter a real date as YYYY-MM-DD, in 2000 to 2099.",
      "7: Days is “3661”. Enter from 1 to 3660, in digits alone.",
      "8: Reference is empty. Enter 1 to 100 characters.",
      "9: Email is “nope”. Enter an address such as ann@example.com.",
      "10: ORD-2001 is already on row 2, which is for another reader.",
    ]

    good_part = Seen.of(proposal_for(bad_file.lines()[..2].join("\n")).plan)
    expect signed_in("admin").send(Server.imports.confirm(bad_file, good_part)) fails e
      and e.message == "That file has problems, so nothing was imported."
    expect signed_in("admin").send(Server.people.list()).size == 3
    expect stored_rows("pieces").size == 3
  })
}

test "new pieces follow a reader's others in the file's order, even if the account is disabled" {
  play(() => {
    (_, ann_id) = invited("ann")
    for note in ["Old", "Slip"] { give(ann_id, :basic, 5, "2027-03-01", note: note) }
    signed_in("admin").send(removing(ann_id, 1))
    signed_in("admin").send(Server.people.set_disabled(ann_id, true))
    import_file("""
      Note,Kind,Starts,Days,Tier,Email,Reference
      First,gift,2027-04-01,5,basic,ann@example.com,Z
      Second,GOODWILL,2027-02-01,5,basic,ann@example.com,A
      """)
    expect pieces_of("ann").map(it => (it.label.note, it.label.source))
      == [("Old", :purchase), ("First", :gift), ("Second", :goodwill)]
    expect signed_in("admin").send(Server.people.list()).count(it => it.status() is :disabled) == 1
  })
}

test "a confirmation is refused if the day has changed, or which rows or readers are new" {
  play(() => {
    ((_, ann_id), blogger) = (invited("ann"), signed_in("admin"))
    blogger.send(selling(ann_id, "ORD-1001"))
    wait(14h + 59m)
    previewed = confirming(march_file)
    match each(0..4) {
      0 => wait(2m)
      1 => blogger.send(removing(ann_id, 0))
      2 => blogger.send(Server.people.invite("Bo", "bo@example.com"))
      else => import_file(file_with(["bo@example.com,,basic,60,2027-03-01,ORD-1002"]))
    }

    before = stored_rows("pieces")
    expect blogger.send(previewed) fails e and e.code == "changed_elsewhere"
    expect stored_rows("pieces") == before
  })
}

test "a confirmation needs the file that was previewed, and can follow other changes" {
  play(() => {
    ((ann, ann_id), blogger) = (invited("ann"), signed_in("admin"))
    seen = Seen.of(proposal_for(march_file).plan)
    expect blogger.send(Server.imports.confirm(march_file.replace("365", "366"), seen)) fails e
      and e.code == "changed_elsewhere"
    give(ann_id, :premium, 7, "2027-03-01")
    blogger.send(Server.imports.confirm(march_file, seen))
    expect tallies(ann) == [(0, 7, 0), (59, 306, 0)]
  })
}

test "two spellings that accounts take for one address make one reader" {
  play(() => {
    (one, other) = each(("É", "é"), ("é", "e\u{301}"), ("ς", "Σ"), ("o'n/a", "O'N/A"))
    file = file_with([
      "{one}@example.com,,basic,1,2027-03-01,A",
      "{other}@EXAMPLE.com,,basic,1,2027-03-01,B",
    ])
    expect counts(file) == (2, 0, 1)
    import_file(file)
    expect counts(file) == (0, 2, 0)
  })
}

test "when two bloggers confirm one file at once, it's imported once" {
  play(() => {
    simulate(only: [], () => {
      _ = invited("ann")
      (bloggers, call) = ([signed_in("admin"), invited("ed", :blogger).0], confirming(march_file))
      replies = tasks.map_index(2, i => bloggers[i].post_call(call))
      expect replies.count(reply => reply.status() == 200) == 1 and stored_rows("pieces").size == 3
    })
  })
}

test "a file is imported whole and once, even if the server crashes or its disk fails" {
  play(() => {
    _ = invited("ann")
    (same_call, call) =
      (signed_in("admin").with_header("idempotency-key", "march"), confirming(march_file))
    _ = simulate(() => same_call.post_call(call))
    expect counts(march_file) is (3, 0, 1) | (0, 3, 0)
    same_call.send(call)
    kill()
    start([])
    same_call.send(call)
    expect counts(march_file) == (0, 3, 0) and stored_rows("pieces").size == 3
  })
}

// How many pieces and readers each of today's imports would take with it.
fn undo_counts() -> List<(Int, Int)> {
  signed_in("admin").send(Server.imports.list()).map(it => (it.undo.pieces, it.undo.readers))
}

test "an undo takes the import's pieces, and its readers who have no other piece or invitation" {
  play(() => {
    ((ann, ann_id), blogger, is_di_invited) =
      (invited("ann"), signed_in("admin"), each(false, true))
    import_file(with_di)
    expect sheet()[3].starts_with("di,di@example.com")
    give(id_of("bo"), :basic, 7, "2027-03-01")
    blogger.send(canceling(ann_id, 0, 306))
    if is_di_invited { blogger.send(Server.people.send_invitations([id_of("di")])) }

    expect undo_counts() == [(4, if is_di_invited { 0 } else { 1 })]

    blogger.send(undoing())
    expect sheet()[1..3]
      == ["ann,ann@example.com,None,,0,0,", "Bo, Jr.,bo@example.com,Basic,2027-03-07,0,7,"]
    expect sheet()[3..].join("") == if is_di_invited { "di,di@example.com,None,,0,0," } else { "" }
    expect tallies(ann).is_empty() and pieces_of("bo").size == 1 and undo_counts().is_empty()
    expect counts(with_di) == (4, 0, if is_di_invited { 0 } else { 1 })
    import_file(with_di)
    expect tallies(ann) == [(59, 306, 0)]
  })
}

test "an undo is refused once its day is over, or if its numbers are out of date" {
  play(() => {
    ((_, ann_id), blogger) = (invited("ann"), signed_in("admin"))
    import_file(march_file)
    from_an_old_screen = undoing()
    change = each(0..6)
    match change {
      0 => wait(15h)
      1 => move_to("Pacific/Kiritimati")
      2 => blogger.send(undoing())
      3 => blogger.send(removing(ann_id, 0))
      4 => give(id_of("bo"), :basic, 7, "2027-03-01")
      else => blogger.send(Server.people.send_invitations([id_of("bo")]))
    }

    wait(1h)
    before = stored_rows("pieces")
    expect blogger.send(from_an_old_screen) fails e and e.kind is :invalid | :not_found
    expect stored_rows("pieces") == before and undo_counts().is_empty() == (change < 3)
  })
}

test "an undo leaves a piece that has taken over a freed reference, and other imports' pieces" {
  play(() => {
    ((ann, ann_id), blogger) = (invited("ann"), signed_in("admin"))
    import_file(with_di)
    blogger.send(removing(ann_id, 0))
    blogger.send(selling(ann_id, "ORD-1001"))
    blogger.send(Server.people.set_disabled(id_of("di"), true))
    import_file(file_with(["bo@example.com,,basic,5,2027-03-01,B"]))
    expect undo_counts() == [(1, 0), (3, 1)]
    blogger.send(Server.imports.undo(Seen.of(blogger.send(Server.imports.list())[1].undo)))
    expect references_of(ann_id) == ["ORD-1001"] and references_of(id_of("bo")) == ["B"]
    expect tallies(ann) == [(59, 306, 0)] and sheet().size == 3
  })
}

test "a reader is refused the preview, the import, the list, the undo and the invitations" {
  play(() => {
    (ann, _) = invited("ann")
    import_file(march_file)
    for call in [confirming(with_di), undoing(), Server.people.send_invitations([id_of("bo")])] {
      expect ann.send(call) fails e and e.kind is :forbidden
    }

    expect ann.send(Server.import_preview.of_file(march_file)) fails e and e.kind is :forbidden
    expect ann.send(Server.imports.list()) fails e and e.kind is :forbidden
  })
}

test "when an undo, a grant and an invitation come at once, no reader loses either" {
  play(() => {
    simulate(only: [], () => {
      import_file(with_di)
      bloggers = [signed_in("admin"), invited("ed", :blogger).0]
      sent = [undoing(), selling(id_of("bo"), "B"), Server.people.send_invitations([id_of("di")])]
      accepted = tasks.map_index(3, i => bloggers[i % 2].post_call(sent[i]).status() == 200)
      expect accepted[0] == not (accepted[1] or accepted[2])
      expect stored_rows("pieces").size == if accepted[0] { 0 } else if accepted[1] { 5 } else { 4 }
    })
  })
}

test "an import is undone whole or not at all, even if the server crashes or its disk fails" {
  play(() => {
    _ = invited("ann")
    import_file(march_file)
    (same_call, call) = (signed_in("admin").with_header("idempotency-key", "undo"), undoing())
    _ = simulate(() => same_call.post_call(call))
    expect counts(march_file) is (3, 0, 1) | (0, 3, 0)
    same_call.send(call)
    expect counts(march_file) == (3, 0, 1)
  })
}
