// These call the server directly, as anyone could. A scene starts on March 1, 2027.
import server/scenarios { wait }
import ./account { signed_in }
import ./main { play }
import ./people { invited }
import ./pieces { date, give, tallies }

with scenarios

pub fn take_break(first_day: Str, last_day: Str, reason: Note = "") {
  signed_in("admin").send(Server.breaks.add(date(first_day), date(last_day), reason))
}

fn calling_off_first(outcome: CallOff) -> calls.ExportCall<()> {
  pause = copy signed_in("admin").send(Server.breaks.calendar()).breaks[0]
  Server.breaks.call_off(Seen.of(Decision { pause, outcome }))
}

test "a break that's entered afterwards gives everyone's days back, and can be undone that day" {
  play(() => {
    ((ann, ann_id), (bo, bo_id)) = (invited("ann"), invited("bo"))
    give(ann_id, :basic, 100, "2027-02-01")
    give(bo_id, :premium, 10, "2027-02-15")
    take_break("2027-02-10", "2027-02-19")
    expect tallies(ann) == [(18, 82, 0)] and tallies(bo) == [(9, 1, 0)]
    signed_in("admin").send(calling_off_first(:remove))
    expect tallies(ann) == [(28, 72, 0)] and tallies(bo) == [(10, 0, 0)]
  })
}

test "coming back early keeps the days away so far, and a break that's over stays" {
  play(() => {
    ((ann, ann_id), blogger) = (invited("ann"), signed_in("admin"))
    give(ann_id, :basic, 100, "2027-03-01")
    take_break("2027-03-02", "2027-03-20")
    from_an_old_screen = calling_off_first(:remove)
    wait(72h)
    expect blogger.send(from_an_old_screen) fails e and e.code == "changed_elsewhere"
    blogger.send(calling_off_first(:end_yesterday))
    wait(24h)
    expect tallies(ann) == [(2, 98, 0)]
    expect blogger.send(calling_off_first(each(:remove, :end_yesterday))) fails e
      and e.message.contains("That break is over")
  })
}

test "a break can't be backwards, too long or on top of another" {
  play(() => {
    take_break("2027-04-10", "2027-04-12")
    expect take_break("2027-03-02", "2027-03-01") fails e and e.message.contains("can't end before")
    expect take_break("2028-01-01", "2029-01-01") fails e and e.message.contains("up to 366 days")
    expect take_break(each("2027-04-01", "2027-04-10", "2027-04-12"), "2027-04-12") fails e
      and e.message == "That overlaps your break from 2027-04-10 to 2027-04-12."
    take_break("2027-04-09", "2027-04-09")
    take_break("2027-04-13", "2027-04-13")
    take_break("2028-01-01", "2028-12-31")
  })
}

test "a reader can't add a break or call one off" {
  play(() => {
    (ann, _) = invited("ann")
    take_break("2027-04-10", "2027-04-12")
    adding = Server.breaks.add(date("2027-03-01"), date("2027-03-31"), "")
    expect ann.send(adding) fails e and e.kind is :forbidden
    expect ann.send(calling_off_first(:remove)) fails e and e.kind is :forbidden
  })
}
