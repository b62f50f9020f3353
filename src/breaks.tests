// A scene starts on March 1, 2027.
import test_tabs { css }
import server/scenarios { wait }
import ./helpers/accounts { invited, signed_in }
import ./helpers/screens { standing_on }
import ./helpers/timelines {
  adding_break, calling_off_first, canceling, give, take_break, tallies, tangled_reader,
}
import ./main { play }

with scenarios

test "a break that's entered afterwards gives everyone's days back, and can be undone that day" {
  play(() => {
    ((ann, ann_id), (bo, bo_id)) = (invited("ann"), invited("bo"))
    give(ann_id, :basic, 100, "2027-02-01")
    give(bo_id, :premium, 10, "2027-02-15")
    take_break("2027-02-10", "2027-02-19")
    expect tallies(ann) == [(18, 82, 0)] and tallies(bo) == [(9, 1, 0)]
    signed_in("admin").send(calling_off_first(:remove))
    expect tallies(ann) == [(28, 72, 0)] and tallies(bo) == [(10, 0, 0)]
  })
}

test "coming back early keeps the days away so far, and a break that's over stays" {
  play(() => {
    ((ann, ann_id), blogger) = (invited("ann"), signed_in("admin"))
    give(ann_id, :basic, 100, "2027-03-01")
    take_break("2027-03-02", "2027-03-20")
    from_an_old_screen = calling_off_first(:remove)
    wait(72h)
    expect blogger.send(from_an_old_screen) fails e and e.code == "changed_elsewhere"
    blogger.send(calling_off_first(:end_yesterday))
    wait(24h)
    expect tallies(ann) == [(2, 98, 0)]
    expect blogger.send(calling_off_first(each(:remove, :end_yesterday))) fails e
      and e.message.contains("That break is over")
  })
}

test "a break can't be backwards, too long or on top of another" {
  play(() => {
    take_break("2027-04-10", "2027-04-12")
    expect take_break("2027-03-02", "2027-03-01") fails e and e.message.contains("can't end before")
    expect take_break("2028-01-01", "2029-01-01") fails e and e.message.contains("up to 366 days")
    expect take_break(each("2027-04-01", "2027-04-10", "2027-04-12"), "2027-04-12") fails e
      and e.message == "That overlaps your break from 2027-04-10 to 2027-04-12."
    take_break("2027-04-09", "2027-04-09")
    take_break("2027-04-13", "2027-04-13")
    take_break("2028-01-01", "2028-12-31")
  })
}

test "a reader can't add a break or call one off" {
  play(() => {
    (ann, _) = invited("ann")
    take_break("2027-04-10", "2027-04-12")
    expect ann.send(adding_break("2027-03-01", "2027-03-31")) fails e and e.kind is :forbidden
    expect ann.send(calling_off_first(:remove)) fails e and e.kind is :forbidden
  })
}

// ## Through the page

test "the blogger enters a break, and a reader's clock stops until she removes it" with test_tabs {
  play(() => {
    (anns_tab, tab) = (tangled_reader().0.open_tab("/"), signed_in("admin").open_tab("/breaks"))
    tab.type("First day away", "2027-02-27")
    tab.type("Last day away", "2027-03-08")
    tab.type("Reason, which readers see", "Moving house")
    expect tab.has_text(
      css("form"),
      "stops for 10 days. Readers get back what they spent in the 2 days",
    )
    ten_days = "27 28 1 2 3 4 5 6 7 8"
    expect tab.texts(css(".days .proposed")).join(" ") == ten_days
    tab.click("Add break")
    expect tab.texts(css(".days .away")).join(" ") == "15 16 17 18 19 {ten_days}"
    expect tab.count(css(".days .proposed")) == 0 and tab.texts(css(".days .today")) == ["1"]
    expect tab.texts(css(".breaks b, .breaks small, .breaks .badge")) == [
      "Feb 27, 2027 – Mar 8, 2027", "10 days · Moving house", "Now",
      "Feb 15, 2027 – Feb 19, 2027", "5 days · Flu", "Over",
    ]
    wait(3s)
    expect standing_on(anns_tab)[0] == "Premium, paused"
      and standing_on(anns_tab)[2] == "May 25, 2027"

    tab.click("Remove: Feb 27, 2027 – Mar 8, 2027")
    expect tab.is_visible("Readers will be charged again for the 2 days that it gave back.")
    tab.click(css("dialog button", text: "Remove"))
    wait(3s)
    expect standing_on(anns_tab)[2] == "May 15, 2027"
  })
}

test "a past break's warnings count its own days, and a canceled piece gets none back"
    with test_tabs {
  play(() => {
    ((ed, ed_id), blogger) = (invited("ed"), signed_in("admin"))
    give(ed_id, :basic, 100, "2027-02-01")
    blogger.send(canceling(ed_id, 0, 72))
    tab = blogger.open_tab("/breaks")
    tab.type("First day away", "2027-02-10")
    tab.type("Last day away", "2027-02-19")
    expect tab.has_text(css("form"), "Readers get back what they spent in the 10 days before today")
    expect tab.has_text(css("form"), "Days spent from a canceled piece don't come back.")
    tab.click("Add break")
    expect tallies(ed) == [(18, 0, 82)]
    tab.click("Remove: Feb 10, 2027 – Feb 19, 2027")
    expect tab.is_visible("Readers will be charged again for the 10 days that it gave back.")
  })
}

test "the blogger comes back early, and can't remove a break that's over" with test_tabs {
  play(() => {
    take_break("2027-03-01", "2027-03-20")
    take_break("2027-05-01", "2027-05-01")
    wait(72h)
    tab = signed_in("admin").open_tab("/readers")
    expect tab.is_visible("You're on a break through Mar 20, 2027, so every clock is stopped.")
    tab.click("Breaks")
    tab.click("End now: Mar 1, 2027 – Mar 20, 2027")
    expect tab.is_visible("Every clock starts again today. Readers keep the 3 days so far.")
    tab.click(css("dialog button", text: "End now"))
    expect tab.texts(css(".breaks b, .breaks button, .breaks .badge"))
      == ["May 1, 2027", "Remove", "Planned", "Mar 1, 2027 – Mar 3, 2027", "Over"]
  })
}

test "a break can be ended on its last day" with test_tabs {
  set_time_limit(2m)
  play(() => {
    take_break("2027-03-01", "2027-03-20")
    wait(24h * 19)
    tab = signed_in("admin").open_tab("/breaks")
    tab.click("End now: Mar 1, 2027 – Mar 20, 2027")
    expect tab.is_visible("Every clock starts again today. Readers keep the 19 days so far.")
    tab.click(css("dialog button", text: "End now"))
    expect tab.texts(css(".breaks b")) == ["Mar 1, 2027 – Mar 19, 2027"]
  })
}

test "a break can't be ended once its last day is over" with test_tabs {
  set_time_limit(2m)
  play(() => {
    take_break("2027-03-01", "2027-03-20")
    wait(24h * 19 + 14h + 59m)
    (tab, has_heard) = (signed_in("admin").open_tab("/breaks"), each(false, true))
    tab.click("End now: Mar 1, 2027 – Mar 20, 2027")
    if has_heard {
      wait(2m)
    } else {
      tab.set_network(:offline)
      wait(2m)
      tab.click(css("dialog button", text: "End now"))
      tab.set_network(:ok)
      wait(10s)
      expect tab.has_text(css("body"), "That break is over")
    }

    expect tab.texts(css(".breaks b, .breaks button, dialog")) == ["Mar 1, 2027 – Mar 20, 2027"]
  })
}

test "a warning that was shown before midnight makes the blogger look again" with test_tabs {
  play(() => {
    take_break("2027-03-01", "2027-03-20")
    wait(38h + 59m)
    tab = signed_in("admin").open_tab("/breaks")
    tab.click("End now: Mar 1, 2027 – Mar 20, 2027")
    expect tab.is_visible("Every clock starts again today. Readers keep the 1 day so far.")

    // The page may not have heard that it's a new day.
    tab.set_network(each(:ok, :offline))
    wait(2m)
    tab.click(css("dialog button", text: "End now"))
    tab.set_network(:ok)
    wait(10s)
    expect tab.texts(css(".breaks b")) == ["Mar 1, 2027 – Mar 20, 2027"]
    expect tab.has_text(css("body"), "has changed since")
    tab.click("End now: Mar 1, 2027 – Mar 20, 2027")
    expect tab.is_visible("Every clock starts again today. Readers keep the 2 days so far.")
    tab.click(css("dialog button", text: "End now"))
    expect tab.texts(css(".breaks b")) == ["Mar 1, 2027 – Mar 2, 2027"]
  })
}

test "a break that's backwards is explained, and what was typed stays" with test_tabs {
  play(() => {
    tab = signed_in("admin").open_tab("/breaks")
    tab.type("First day away", "2027-04-02")
    tab.type("Last day away", "2027-04-01")
    tab.click("Add break")
    expect tab.is_visible("A break can't end before it begins.")
    expect tab.value("First day away") == "2027-04-02"
    expect tab.is_visible("You haven't entered any breaks.")
  })
}
