import test_tabs { css, open_tab }
import server/scenarios
import ./account { joined, signed_in }
import ./main { play }
import ./people { invited }
import ./pieces { canceling, give, tallies }

const untouched = Settings { name: "Subscriber Time", zone: "UTC" }

test "the blogger names her blog, and everyone sees that" with scenarios, test_tabs {
  play(() => {
    tab = signed_in("admin").open_tab("/settings")
    tab.type("Blog name", "Slow Bread")
    tab.type("Time zone", "berl")
    tab.click("Europe/Berlin")
    tab.click("Save")
    expect tab.texts(css(".brand")) == ["Slow Bread"]
    expect open_tab("/", browser: "phone").texts(css("h1")) == ["Slow Bread"]
    expect signed_in("admin").send(Server.blog.settings()).zone == "Europe/Berlin"
  })
}

test "a reader can't change the settings, and nobody can make up a zone" with scenarios {
  play(() => {
    renaming = Server.blog.change(Edit.of(untouched, Settings { ..untouched, name: "Mine" }))
    expect joined("ann").send(renaming) fails e and e.kind is :forbidden
    moving = Server.blog.change(Edit.of(untouched, Settings { ..untouched, zone: "Mars/Olympus" }))
    expect signed_in("admin").send(moving) fails e
      and e.message == "Choose one of the listed time zones."
  })
}

test "days are counted and canceled by the blog's clock" with scenarios {
  play(() => {
    ((ann, ann_id), blogger) = (invited("ann"), signed_in("admin"))
    give(ann_id, :basic, 30, "2027-02-20")

    // It's March 1 in UTC, and still February 28 there.
    in_hawaii = Settings { ..untouched, zone: "Pacific/Honolulu" }
    _ = blogger.send(Server.blog.change(Edit.of(untouched, in_hawaii)))
    blogger.send(canceling(ann_id, 0, 22))
    expect tallies(ann) == [(8, 0, 22)]
  })
}
