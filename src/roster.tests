// What the blogger sees. The figures were worked out by hand, and a scene starts on March 1, 2027.
import calls { Edit }
import test_tabs { css }
import server/scenarios { wait }
import ./helpers/accounts { invited, joined, signed_in }
import ./helpers/screens { column, places, standing_on }
import ./helpers/timelines {
  give, reader_across_a_break, sheet, six_readers, take_break, tangled_reader,
}
import ./main { play }

with scenarios, test_tabs

test "the blogger sees where every reader stands, and opens one" {
  play(() => {
    six_readers()
    tab = signed_in("admin").open_tab("/")
    expect tab.address() == "/readers"
    expect tab.texts(css(".row-link")) == ["ann", "bo", "cy", "di", "ed", "flo"]
    expect column(tab, "Today")
      == ["Premium", "Basic", "Basic", "Ended", "Starts Mar 10, 2027", "No time yet"]
    expect column(tab, "Premium days") == ["16", "0", "0", "0", "5", "0"]
    expect column(tab, "Basic days") == ["60", "31", "32", "0", "0", "0"]
    expect tab.texts(css("tbody time"))
      == ["May 15, 2027", "Mar 31, 2027", "Apr 1, 2027", "Jan 28, 2027", "Mar 14, 2027"]
    expect tab.is_visible("in 30 days") and tab.is_visible("32 days ago")
    tab.click("ann")
    expect standing_on(tab)[2] == "May 15, 2027" and tab.is_visible("ann@example.com")
  })
}

test "each group has the readers that it counts" {
  play(() => {
    six_readers()
    tab = signed_in("admin").open_tab("/readers")
    expect tab.texts(css(".groups b")) == ["6", "1", "2", "1", "1"]
    for (group, names) in [
      ("premium", "ann"), ("basic", "bo cy"), ("ending", "bo"), ("lapsed", "di"),
    ] {
      tab.click(css(".group-{group}"))
      expect tab.texts(css(".row-link")).join(" ") == names
    }
  })
}

test "a row's drawing shows the coming year, with the breaks that fall in a reader's time" {
  play(() => {
    _ = tangled_reader()
    take_break("2027-04-01", "2027-04-30")
    take_break("2027-09-01", "2027-09-30")
    tab = signed_in("admin").open_tab("/readers")
    expect places(tab, ".year .pause", frame: ".year") == [(8, 17)]
    expect places(tab, ".year .tier-premium", frame: ".year") == [(0, 4)]
    expect places(tab, ".year .tier-basic", frame: ".year") == [(4, 8), (17, 29)]
  })
}

test "a new blog says what to do first" {
  play(() => {
    expect signed_in("admin").open_tab("/").is_visible("No readers yet")
  })
}

test "a reader can't open the list, or another reader's timeline" {
  play(() => {
    ((_, ann_id), bo) = (tangled_reader(), joined("bo"))
    expect bo.send(Server.roster.list()) fails e and e.kind is :forbidden
    tab = bo.open_tab(each("/readers", "/readers/{ann_id}"))
    expect tab.is_visible("Go to the first page") and not tab.screen().contains("Winter plan")
  })
}

test "only the blogger can download the list as a spreadsheet" {
  play(() => {
    six_readers()
    expect signed_in("ann").get("/readers.csv").status() == 403
    expect sheet()[0].ends_with("Name,Email,Tier,Last day,Premium days,Basic days,Premium until")
    expect sheet()[1..] == [
      "ann,ann@example.com,Premium,2027-05-15,16,60,2027-03-16",
      "bo,bo@example.com,Basic,2027-03-31,0,31,",
      "cy,cy@example.com,Basic,2027-04-01,0,32,",
      "di,di@example.com,None,2027-01-28,0,0,",
      "ed,ed@example.com,None,2027-03-14,5,0,",
      "flo,flo@example.com,None,,0,0,",
    ]
  })
}

test "the list and the spreadsheet keep a member's tier through a break between two pieces" {
  set_time_limit(2m)
  play(() => {
    _ = reader_across_a_break(:premium, :premium, is_split: each(false, true))
    wait(24h * (each(5..=9) - 1))
    tab = signed_in("admin").open_tab("/readers")
    expect column(tab, "Today") == ["Premium"] and tab.texts(css(".group-premium b")) == ["1"]
    expect sheet()[1] == "ann,ann@example.com,Premium,2027-04-08,30,0,2027-04-08"
  })
}

test "the spreadsheet says when premium ends" {
  set_time_limit(2m)
  play(() => {
    (_, bo_id) = invited("bo")
    give(bo_id, :premium, 16, "2027-03-01")
    give(bo_id, :basic, 60, "2027-03-01")
    expected = match each(0..5) {
      0 => "Premium,2027-05-15,16,60,2027-03-16"
      1 => {
        take_break("2027-03-10", "2027-03-12")
        "Premium,2027-05-18,16,60,2027-03-19"
      }
      2 => {
        take_break("2027-03-17", "2027-03-20")
        "Premium,2027-05-19,16,60,2027-03-16"
      }
      3 => {
        give(bo_id, :premium, 10, "2027-04-01")
        "Premium,2027-05-25,26,60,2027-03-16"
      }
      else => {
        wait(24h * 16)
        "Basic,2027-05-15,0,60,"
      }
    }

    expect sheet()[1] == "bo,bo@example.com,{expected}"
  })
}

test "a reader's long name doesn't push everyone's figures off the screen" {
  play(() => {
    _ = joined("ann").send(Server.account.rename(Edit.of("ann", "W".repeat(100))))
    tab = signed_in("admin").open_tab("/readers")
    tab.resize(1_280, 800)
    last_day = tab.bounding_box(css("thead th", text: "Last day"))
    expect last_day.x + last_day.width <= 1_280.0
  })
}
