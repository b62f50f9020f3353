import test_tabs { css, open_tab }
import server/scenarios { wait }
import ./helpers/accounts { invited, joined, signed_in }
import ./helpers/timelines { calling_off_first, canceling, give, move_to, take_break, tallies }
import ./main { play }

const untouched = Settings { name: "Subscriber Time", zone: "UTC" }

test "the blogger names her blog, and everyone sees that" with scenarios, test_tabs {
  play(() => {
    tab = signed_in("admin").open_tab("/settings")
    tab.type("Blog name", "Slow Bread")
    tab.type("Time zone", "berl")
    tab.click("Europe/Berlin")
    tab.click("Save")
    expect tab.texts(css(".brand")) == ["Slow Bread"]
    expect open_tab("/", browser: "phone").texts(css("h1")) == ["Slow Bread"]
    expect signed_in("admin").send(Server.blog.settings()).zone == "Europe/Berlin"
  })
}

test "a reader can't change the settings, and nobody can make up a zone" with scenarios {
  play(() => {
    renaming = Server.blog.change(Edit.of(untouched, Settings { ..untouched, name: "Mine" }))
    expect joined("ann").send(renaming) fails e and e.kind is :forbidden
    moving = Server.blog.change(Edit.of(untouched, Settings { ..untouched, zone: "Mars/Olympus" }))
    expect signed_in("admin").send(moving) fails e
      and e.message == "Choose one of the listed time zones."
  })
}

test "days are counted and canceled by the blog's clock" with scenarios {
  play(() => {
    ((ann, ann_id), blogger) = (invited("ann"), signed_in("admin"))
    give(ann_id, :basic, 30, "2027-02-20")
    move_to("Pacific/Honolulu")

    // It's now March 2 in UTC, and still March 1 there.
    wait(24h)
    blogger.send(canceling(ann_id, 0, 21))
    expect tallies(ann) == [(9, 0, 21)]
  })
}

// ## Moving to a zone where it's still yesterday
// A scene starts at 09:00 UTC, which is an hour before midnight in Honolulu.

test "after a move west, canceling doesn't make another piece pay for yesterday" with scenarios {
  play(() => {
    (ann, ann_id) = invited("ann")
    give(ann_id, :basic, 100, "2027-02-01")
    give(ann_id, :premium, 30, "2027-02-21")
    expect tallies(ann) == [(20, 80, 0), (8, 22, 0)]
    move_to("Pacific/Honolulu")
    signed_in("admin").send(canceling(ann_id, 1, tallies(ann)[1].1))
    wait(2h)
    expect tallies(ann) == [(20, 80, 0), (8, 0, 22)]
  })
}

test "after a move west, yesterday's break stays given" with scenarios {
  play(() => {
    (ann, ann_id) = invited("ann")
    give(ann_id, :basic, 100, "2027-03-01")
    take_break("2027-03-02", "2027-03-02")
    wait(48h)
    move_to("Pacific/Honolulu")
    expect signed_in("admin").send(calling_off_first(:remove)) fails e
      and e.message.contains("That break is over")
    wait(2h)
    expect tallies(ann) == [(1, 99, 0)]
  })
}

test "after a move west, a break that was just entered can still be undone" with scenarios {
  play(() => {
    (ann, ann_id) = invited("ann")
    give(ann_id, :basic, 100, "2027-01-01")
    take_break("2027-01-01", "2027-01-31")
    move_to("Pacific/Honolulu")
    signed_in("admin").send(calling_off_first(:remove))
    expect tallies(ann) == [(59, 41, 0)]
  })
}
