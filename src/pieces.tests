// These call the server directly, as anyone could. A scene starts on March 1, 2027.
import tasks
import server/scenarios { anonymous, kill, start, wait }
import ../share/piece
import ./helpers/accounts { id_of, invited, signed_in }
import ./helpers/timelines { canceling, give, grant_of, move_to, removing, tallies }
import ./main { play }
import ./people

with scenarios

test "canceling premium time keeps its used days, and leaves the basic time alone" {
  play(() => {
    ((ann, ann_id), blogger) = (invited("ann"), signed_in("admin"))
    give(ann_id, :basic, 100, "2027-02-01")
    give(ann_id, :premium, 30, "2027-02-21")
    expect tallies(ann) == [(20, 80, 0), (8, 22, 0)]
    blogger.send(canceling(ann_id, 1, 22))
    expect tallies(ann) == [(20, 80, 0), (8, 0, 22)]
    wait(48h)
    expect tallies(ann) == [(22, 78, 0), (8, 0, 22)]
  })
}

test "a cancellation is refused if it's out of date, repeated or pointless" {
  play(() => {
    ((_, ann_id), blogger) = (invited("ann"), signed_in("admin"))
    give(ann_id, :basic, 10, "2027-03-01")
    give(ann_id, :basic, 10, "2027-01-01")
    wait(24h)
    expect blogger.send(canceling(ann_id, 0, 10)) fails e and e.code == "changed_elsewhere"
    blogger.send(canceling(ann_id, 0, 9))
    expect blogger.send(canceling(ann_id, 0, 9)) fails e and e.message.contains("already been")
    expect blogger.send(canceling(ann_id, 1, 0)) fails e and e.message.contains("used up")
    expect blogger.send(canceling(ann_id, 2, 9)) fails e and e.message == "There's no such piece."
  })
}

test "a cancellation can be undone that day, but not after midnight" {
  play(() => {
    ((ann, ann_id), blogger) = (invited("ann"), signed_in("admin"))
    give(ann_id, :basic, 10, "2027-02-27")
    restoring = Server.pieces.restore(ann_id, 0)
    expect blogger.send(restoring) fails e and e.message == "That piece isn't canceled."
    blogger.send(canceling(ann_id, 0, 8))
    wait(14h)
    blogger.send(restoring)
    expect tallies(ann) == [(2, 8, 0)]
    blogger.send(canceling(ann_id, 0, 8))
    wait(1h)
    expect blogger.send(restoring) fails e and e.message.contains("Add a new one instead.")
  })
}

test "a grant to several readers reaches each of them once, or nobody" {
  play(() => {
    ((ann, ann_id), (bo, bo_id), blogger) = (invited("ann"), invited("bo"), signed_in("admin"))
    week = grant_of(:basic, 7, "2027-03-01")
    expect blogger.send(Server.pieces.grant([ann_id, "nobody"], week)) fails e
      and e.kind is :invalid
    expect blogger.send(Server.pieces.grant([], week)) fails e and e.kind is :invalid
    blogger.send(Server.pieces.grant([ann_id, bo_id, ann_id], week))
    expect tallies(ann) == [(0, 7, 0)] and tallies(bo) == [(0, 7, 0)]
  })
}

test "neither a reader nor a visitor can change a piece" {
  play(() => {
    (ann, ann_id) = invited("ann")
    give(ann_id, :basic, 10, "2027-03-01")
    (caller, kind) =
      each((copy ann, calls.CallErrorKind.forbidden), (anonymous(), calls.CallErrorKind.signed_out))
    label = Edit.of(Label { source: :purchase, note: "" }, Label { source: :gift, note: "" })
    year = grant_of(:premium, 365, "2027-03-01")
    expect caller.send(Server.pieces.grant([ann_id], year)) fails e and e.kind == kind
    expect caller.send(canceling(ann_id, 0, 10)) fails e and e.kind == kind
    expect caller.send(Server.pieces.restore(ann_id, 0)) fails e and e.kind == kind
    expect caller.send(Server.pieces.relabel(ann_id, 0, label)) fails e and e.kind == kind
    expect caller.send(removing(ann_id, 0)) fails e and e.kind == kind
    expect tallies(ann) == [(0, 10, 0)]
  })
}

test "an invitation can't be withdrawn while its reader has a piece" {
  play(() => {
    blogger = signed_in("admin")
    blogger.send(Server.people.invite("Ann", "ann@example.com"))
    ann_id = id_of("ann")
    give(ann_id, :basic, 10, "2027-03-01")
    expect blogger.send(Server.people.withdraw(ann_id)) fails e
      and e.message.contains("Disable the account instead.")
  })
}

test "a piece can be removed until midnight on the blog's clock, whatever has become of it" {
  play(() => {
    ((ann, ann_id), blogger) = (invited("ann"), signed_in("admin"))
    move_to("Asia/Tokyo")
    give(ann_id, :basic, 10, each("2027-01-01", "2027-02-27", "2027-04-01"))
    give(ann_id, :basic, 10, "2027-03-01")
    give(ann_id, :basic, 10, "2027-03-01")
    blogger.send(canceling(ann_id, 1, 10))
    wait(5h + 59m)
    for id in 0..2 { blogger.send(removing(ann_id, id)) }
    wait(1m)
    expect blogger.send(removing(ann_id, 2)) fails e
      and e.message.contains("on the day it's entered")
    expect tallies(ann) == [(1, 9, 0)]
  })
}

test "a removal is refused if the piece has changed since it was shown" {
  play(() => {
    ((ann, ann_id), blogger) = (invited("ann"), signed_in("admin"))
    give(ann_id, :basic, 10, "2027-03-01")
    from_an_old_screen = removing(ann_id, 0)
    blogger.send(canceling(ann_id, 0, 10))
    expect blogger.send(from_an_old_screen) fails e and e.code == "changed_elsewhere"
    expect tallies(ann) == [(0, 0, 10)]
  })
}

test "a call that names a removed piece doesn't reach an identical one, older or newer" {
  play(() => {
    ((ann, ann_id), blogger, id) = (invited("ann"), signed_in("admin"), each(0, 1))
    for _ in 0..2 { give(ann_id, :basic, 10, "2027-03-01") }
    from_an_old_screen = removing(ann_id, id)
    blogger.send(removing(ann_id, id))
    kill()
    start([])
    give(ann_id, :basic, 10, "2027-03-01")
    label = Edit.of(Label { source: :purchase, note: "" }, Label { source: :gift, note: "" })
    expect blogger.send(from_an_old_screen) fails e and e.kind is :not_found
    expect blogger.send(canceling(ann_id, id, 10)) fails e and e.kind is :not_found
    expect blogger.send(Server.pieces.relabel(ann_id, id, label)) fails e and e.kind is :not_found
    for other in [1 - id, 2] { blogger.send(canceling(ann_id, other, 10)) }
    expect blogger.send(Server.pieces.restore(ann_id, id)) fails e and e.kind is :not_found
    expect tallies(ann) == [(0, 0, 10), (0, 0, 10)]
  })
}

test "when two bloggers remove a piece at once, no other piece goes with it" {
  play(() => {
    simulate(only: [], () => {
      (ann, ann_id) = invited("ann")
      bloggers = [signed_in("admin"), invited("bo", :blogger).0]
      for _ in 0..2 { give(ann_id, :basic, 7, "2027-03-01") }
      week = Server.pieces.grant([ann_id], grant_of(:basic, 7, "2027-03-01"))
      sent = [removing(ann_id, 1), removing(ann_id, 1), week, canceling(ann_id, 0, 7)]
      replies = tasks.map_index(4, i => bloggers[i % 2].post_call(sent[i]))
      expect replies.count(reply => reply.status() == 200) == 3
      expect tallies(ann) == [(0, 0, 7), (0, 7, 0)]
    })
  })
}

test "when two bloggers act at once, every grant counts and only one cancellation does" {
  play(() => {
    simulate(only: [], () => {
      (ann, ann_id) = invited("ann")
      bloggers = [signed_in("admin"), invited("bo", :blogger).0]
      give(ann_id, :premium, 30, "2027-03-01")
      week = Server.pieces.grant([ann_id], grant_of(:basic, 7, "2027-03-01"))
      replies = tasks.map_index(4, i => {
        bloggers[i % 2].post_call(if i < 2 { canceling(ann_id, 0, 30) } else { week })
      })

      expect replies.count(reply => reply.status() == 200) == 3
      expect tallies(ann) == [(0, 0, 30), (0, 7, 0), (0, 7, 0)]
    })
  })
}

test "a piece is granted once, even if the server crashes or its disk fails" {
  play(() => {
    (ann, ann_id) = invited("ann")
    same_call = signed_in("admin").with_header("idempotency-key", "annual-plan")
    year = Server.pieces.grant([ann_id], grant_of(:basic, 365, "2027-03-01"))
    _ = simulate(() => same_call.post_call(year))
    same_call.send(year)
    kill()
    start([])
    same_call.send(year)
    expect tallies(ann) == [(0, 365, 0)]
  })
}
