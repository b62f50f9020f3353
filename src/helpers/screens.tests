// Opens the page's screens, fills in their forms, and reads back what they show.
import test_tabs { BrowserTab, css }
import server/scenarios { checkpoint }
import ./accounts { code_mailed_to, signed_in }

// ## As a visitor

pub fn sign_in_by_form(tab: BrowserTab, email: Str, password: Str = "a-password") {
  tab.type("Email", email)
  tab.type("Password", password)
  tab.click("Sign in")
}

// The code is read from the newest mail to `mailbox`, or if that's empty, to anyone.
pub fn join_by_form(tab: BrowserTab, email: Str, mailbox: Str = "") {
  since = checkpoint()
  tab.click("Create an account")
  tab.type("Email", email)
  tab.type("Name", "Someone")
  tab.type("Password", "a-password")
  tab.click("Join")
  tab.type("Code", code_mailed_to(mailbox, since))
  tab.click("Join")
}

// ## As the blogger

pub fn open_accounts(browser: Str = "") -> BrowserTab {
  signed_in("admin").open_tab("/people", browser: browser)
}

pub fn open_account_menu(name: Str, browser: Str = "") -> BrowserTab {
  tab = open_accounts(browser: browser)
  tab.click("Actions for {name}@example.com")
  tab
}

pub fn open_piece_menu(reader_id: Str, number: Int, browser: Str = "") -> BrowserTab {
  tab = signed_in("admin").open_tab("/readers/{reader_id}", browser: browser)
  tab.click("Actions for piece {number}")
  tab
}

// Pastes a file of sales, and asks for its preview.
pub fn previewing(file: Str, browser: Str = "") -> BrowserTab {
  tab = signed_in("admin").open_tab("/readers", browser: browser)
  tab.click("Import")
  tab.paste("Or paste it here", file)
  tab.click("Preview")
  tab
}

// ## Reading a screen

// A timeline's tier, what happens next, and its last day.
pub fn standing_on(tab: BrowserTab) -> List<Text> {
  tab.texts(css(".standing h2, .outlook, .last-day strong"))
}

pub fn column(tab: BrowserTab, header: Str) -> List<Text> {
  number = (tab.texts(css("thead th")).find(header) else panic("there's no such column")) + 1
  tab.texts(css("tbody tr > :nth-child({number})"))
}

// Where each match begins and ends, in whole percents of `frame`'s width.
pub fn places(tab: BrowserTab, selector: Str, frame: Str = ".backdrop") -> List<(Int, Int)> {
  whole = tab.bounding_box(css(frame))
  tab.bounding_boxes(css(selector)).map(box => {
    (left, right) = (box.x - whole.x, box.x + box.width - whole.x)
    (percent(left / whole.width), percent(right / whole.width))
  })
}

fn percent(share: F64) -> Int {
  (share * 100.0).round().to_int() else panic("the frame is empty")
}
