// What a reader sees. The figures were worked out by hand, and a scene starts on March 1, 2027.
import test_tabs { css, open_tab }
import time
import server/scenarios { anonymous, wait }
import ../share/piece { Tier }
import ./helpers/accounts { invited }
import ./helpers/screens { join_by_form, places, standing_on }
import ./helpers/timelines { give, reader_across_a_break, sheet, take_break, tangled_reader }
import ./main { play }

test "a reader sees their tier, their last day and where every day has gone"
    with scenarios, test_tabs {
  play(() => {
    tab = tangled_reader().0.open_tab("/")
    expect standing_on(tab) == ["Premium", "Basic takes its turn on Mar 17, 2027.", "May 15, 2027"]
    expect tab.is_visible("Last day in 75 days") and tab.is_visible("137 days granted")
    expect tab.texts(css(".ledger dd")) == ["54", "76", "7"]
    expect tab.texts(css(".pieces tbody b")) == ["Purchase", "From Jo", "Winter plan"]
    expect tab.texts(css(".pieces tbody td:nth-child(n + 2)")) == [
      "Basic", "Canceled on Mar 1, 2027", "7", "0", "0", "7",
      "Premium", "In use today", "30", "14", "16", "0",
      "Basic", "Resumes Mar 17, 2027", "100", "40", "60", "0",
    ]
  })
}

test "the drawing puts each stretch on its days" with scenarios, test_tabs {
  play(() => {
    tab = tangled_reader().0.open_tab("/")
    expect tab.texts(css(".tick")) == ["2027", "Feb", "Mar", "Apr", "May"]
    expect tab.texts(css(".lane .name")) == ["Membership", "#1 Winter plan", "#2 From Jo"]

    // This range is the 100 days from Feb 19, so each day is 1% wide.
    tab.click("3 months")
    expect tab.texts(css(".tick")) == ["Mar", "Apr", "May"]
    expect places(tab, ".tick").map(place => place.0) == [10, 41, 71]
    expect places(tab, ".today") == [(10, 10)] and places(tab, ".backdrop .pause") == [(0, 1)]
    expect places(tab, ".whole .past") == [(1, 10)]
    expect places(tab, ".whole .tier-premium") == [(1, 10), (10, 26)]
    expect places(tab, ".whole .tier-basic") == [(26, 86)]
    expect places(tab, ".piece-track .bar") == [(26, 86), (1, 10), (10, 26)]
    expect places(tab, ".piece-track .queue") == [(0, 86), (0, 26)]
    expect places(tab, ".shares > *", frame: ".shares") == [(0, 39), (39, 95), (95, 100)]
  })
}

test "old pieces are only drawn for all time, and a long timeline is marked in years"
    with scenarios, test_tabs {
  play(() => {
    (ann, ann_id) = invited("ann")
    give(ann_id, :premium, 30, "2020-06-01", note: "Trial")
    give(ann_id, :basic, 3_660, "2027-01-01", note: "Lifetime")
    tab = ann.open_tab("/")
    expect tab.texts(css(".lane .name")) == ["Membership", "#2 Lifetime"]
    expect tab.texts(css(".tick")) == ["2028", "2030", "2032", "2034", "2036"]
    tab.click("All time")
    expect tab.texts(css(".lane .name")) == ["Membership", "#1 Trial", "#2 Lifetime"]
  })
}

test "a reader's page fits a phone, even with the longest note" with scenarios, test_tabs {
  play(() => {
    (ann, ann_id) = tangled_reader()
    give(ann_id, :premium, 30, "2027-04-01", note: "x".repeat(200))
    tab = ann.open_tab("/")
    tab.resize(360, 740)
    expect not tab.overflows_horizontally(css("html"))
  })
}

test "the schedule lists what's ahead and what's past" with scenarios, test_tabs {
  play(() => {
    tab = tangled_reader().0.open_tab("/")
    cells = css(".schedule .dates, .schedule .what > *, .schedule .length")
    expect tab.texts(cells) == [
      "Mar 1, 2027 – Mar 16, 2027", "Premium", "From Jo", "16 days",
      "Mar 17, 2027 – May 15, 2027", "Basic", "Winter plan", "60 days",
    ]
    tab.click("So far")
    expect tab.texts(cells) == [
      "Feb 20, 2027 – Feb 28, 2027", "Premium", "From Jo", "9 days",
      "Feb 15, 2027 – Feb 19, 2027", "Break", "Flu", "5 days",
      "Feb 10, 2027 – Feb 14, 2027", "Premium", "From Jo", "5 days",
      "Jan 1, 2027 – Feb 9, 2027", "Basic", "Winter plan", "40 days",
    ]
  })
}

test "a reader is told of a later start, a break, a gap and the end" with scenarios, test_tabs {
  play(() => {
    (ann, ann_id) = invited("ann")
    give(ann_id, :basic, 2, "2027-03-02")
    give(ann_id, :premium, 1, "2027-03-06")
    take_break("2027-03-03", "2027-03-03")
    stopped = "The clock is stopped for a break. It starts again on Mar 4, 2027."
    gap = "After a gap, more time starts on Mar 6, 2027."
    wait(24h * each(0, 1, 2, 3, 6))
    tab = ann.open_tab("/")
    expect standing_on(tab) == match time.date(Clock.now()).day {
      1 => ["Starting later", "The first day is Mar 2, 2027. {gap}", "Mar 4, 2027"]
      2 | 4 => ["Basic", "Basic all the way to the last day. {gap}", "Mar 4, 2027"]
      3 => ["Basic, paused", "{stopped} {gap}", "Mar 4, 2027"]
      else => ["Ended", "There are no days waiting.", "Mar 6, 2027"]
    }
  })
}

test "a premium member stays one through a break between two pieces" with scenarios, test_tabs {
  set_time_limit(2m)
  play(() => {
    (is_split, has_basic) = each((false, false), (true, false), (false, true))
    (ann, ann_id) = reader_across_a_break(:premium, :premium, is_split: is_split)
    if has_basic { give(ann_id, :basic, 60, "2027-03-01") }
    wait(24h * (each(5..=9) - 1))
    (last_day, waiting) = if has_basic { ("Jun 7, 2027", "90") } else { ("Apr 8, 2027", "30") }
    expect ann.open_tab("/").texts(css(".standing h2, .last-day strong, .ledger dd"))
      == ["Premium, paused", last_day, "4", waiting, "0"]
  })
}

test "a break between two tiers has the lower, until premium has started"
    with scenarios, test_tabs {
  set_time_limit(2m)
  play(() => {
    (first, second) = each((Tier.basic, Tier.premium), (Tier.premium, Tier.basic))
    ((ann, _), day) = (reader_across_a_break(first, second), each(5..=9))
    wait(24h * (day - 1))
    expect standing_on(ann.open_tab("/"))[0]
      == if second is :premium and day >= 8 { "Premium, paused" } else { "Basic, paused" }
  })
}

test "a break isn't a membership if the day after it isn't paid for" with scenarios, test_tabs {
  set_time_limit(2m)
  play(() => {
    ((ann, ann_id), day) = (invited("ann"), each(4..=9))
    give(ann_id, :premium, 4, "2027-03-01")
    give(ann_id, :premium, 30, "2027-03-11")
    take_break("2027-03-05", "2027-03-09")
    wait(24h * (day - 1))
    expect ann.open_tab("/").is_visible(if day == 4 { "Last day today" } else { "Starting later" })
  })
}

test "a first piece gives no tier in a break until it has started" with scenarios, test_tabs {
  set_time_limit(2m)
  play(() => {
    ((ann, ann_id), day) = (invited("ann"), each(5..=9))
    give(ann_id, :premium, 30, "2027-03-08")
    take_break("2027-03-05", "2027-03-09")
    wait(24h * (day - 1))
    expect standing_on(ann.open_tab("/"))[0]
      == if day < 8 { "Starting later" } else { "Premium, paused" }
  })
}

test "an open page moves on at midnight" with scenarios, test_tabs {
  play(() => {
    (ann, ann_id) = invited("ann")
    give(ann_id, :premium, 1, "2027-03-01")
    give(ann_id, :basic, 1, "2027-03-01")
    wait(14h + 59m)
    tab = ann.open_tab("/")
    expect standing_on(tab)[0] == "Premium" and tab.is_visible("Begins Mar 2, 2027")
    wait(70s)
    expect standing_on(tab)[0] == "Basic" and tab.is_visible("Ended Mar 1, 2027")
    expect tab.is_visible("Last day today") and tab.texts(css(".ledger dd")) == ["1", "1", "0"]
  })
}

test "a new reader has no time, and a sign-out clears every tab" with scenarios, test_tabs {
  play(() => {
    tab = open_tab("/")
    join_by_form(tab, "ann@example.com", mailbox: "ann@example.com")
    expect tab.is_visible("No membership yet")
    open_tab("/").click("Sign out")
    expect tab.is_visible("Sign in") and not tab.is_visible("No membership yet")
    expect anonymous().send(Server.memberships.mine()) fails e and e.kind is :signed_out
  })
}

test "the key shows used days in each tier's color, as the drawing does" with scenarios, test_tabs {
  play(() => {
    tab = tangled_reader().0.open_tab("/")
    expect tab.count(css(".legend .past")) == 2
    for tier in ["premium", "basic"] {
      expect tab.count(css(".legend .bar.past.tier-{tier}")) == 1
      expect tab.count(css(".whole .bar.past.tier-{tier}")) > 0
    }
  })
}

test "premium that starts later takes over from basic, and then hands back"
    with scenarios, test_tabs {
  play(() => {
    (ann, ann_id) = invited("ann")
    give(ann_id, :basic, 30, "2027-03-01")
    give(ann_id, :premium, 10, "2027-03-11")
    tab = ann.open_tab("/")
    expect standing_on(tab) == ["Basic", "Premium takes over on Mar 11, 2027.", "Apr 9, 2027"]
    expect sheet()[1] == "ann,ann@example.com,Basic,2027-04-09,10,30,"
    tab.close()

    wait(24h * 10)
    expect standing_on(ann.open_tab("/"))
      == ["Premium", "Basic takes its turn on Mar 21, 2027.", "Apr 9, 2027"]
    expect sheet()[1] == "ann,ann@example.com,Premium,2027-04-09,10,20,2027-03-20"
  })
}

test "the schedule joins breaks that touch, and shows a gap" with scenarios, test_tabs {
  play(() => {
    (ann, ann_id) = invited("ann")
    give(ann_id, :basic, 10, "2027-03-01")
    give(ann_id, :basic, 5, "2027-03-20")
    take_break("2027-03-03", "2027-03-04", reason: "Flu")
    take_break("2027-03-05", "2027-03-06", reason: "Moving")
    take_break("2027-03-10", "2027-03-10")
    tab = ann.open_tab("/")
    expect standing_on(tab).last() == "Mar 15, 2027"
    expect tab.texts(css(".schedule .what > *, .schedule .length")) == [
      "Basic", "Purchase", "2 days",
      "Break", "Flu, Moving", "4 days",
      "Basic", "Purchase", "3 days",
      "Break", "The clock is stopped", "1 day",
      "Basic", "Purchase", "5 days",
      "No membership", "4 days",
      "Basic", "Purchase", "5 days",
    ]
  })
}
