// Follows the example under "Try it" in README.md, so change them together.
import test_tabs { BrowserTab, css, open_tab }
import server/scenarios { checkpoint, wait }
import ./helpers/accounts { choose_password, mailed_code }
import ./helpers/screens { sign_in_by_form }
import ./main { play }

with scenarios, test_tabs

// The rows of README.md's table, in order.
fn table_on(tab: BrowserTab) -> List<Text> {
  tab.texts(css(".standing h2, .last-day strong + p, .ledger .eyebrow, .ledger dd"))
    + [tab.texts(css(".schedule .what > :first-child, .schedule .length")).join(" ")]
}

test "the example in README.md gives the same answers on any day" {
  play(() => {
    wait(24h * each(0, 305, 365))  // March 1, New Year's Eve and a leap day
    (tab, since) = (open_tab("/"), checkpoint())
    sign_in_by_form(tab, "admin@example.com")
    expect tab.is_visible("No readers yet")
    tab.click("Invite a reader")
    tab.type("Their name", "Ann")
    tab.type("Their email", "ann@example.com")
    for label in ["Invite", "Ann", "Add time", "Annual plan", "Add piece"] { tab.click(label) }
    for label in ["Add time", "Gift month"] { tab.click(label) }
    tab.type("Tier", "premium")
    tab.click("Add piece")
    expect table_on(tab) == [
      "Premium",
      "Last day in 394 days",
      "395 days granted",
      "0",
      "395",
      "0",
      "Premium 30 days Basic 365 days",
    ]

    expect tab.texts(css(".pieces tbody b")) == ["Gift month", "Annual plan"]
    for label in ["Actions for piece 2", "Cancel the rest", "Cancel 30 days"] { tab.click(label) }
    expect table_on(tab)
      == ["Basic", "Last day in 364 days", "395 days granted", "0", "365", "30", "Basic 365 days"]

    choose_password(mailed_code("ann", since))
    her_tab = open_tab("/", browser: "private")
    sign_in_by_form(her_tab, "ann@example.com")
    expect table_on(her_tab) == table_on(tab)
  })
}
