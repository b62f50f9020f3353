// The blogger's first screen: every reader, their tier, and when each runs out.
import icons { Icon }
import ../../share/days { Day }
import ../../share/standing { Standing }
import ../../src/imports
import ../../src/roster
import ./invite_dialog { InviteButton }
import ./layout { Shell }
import ./roster_table { RosterTable }
import ./todays_imports { TodaysImports }
import ./words { day_text }

const soon = 30

pub table Group | label: Str {
  everyone      | "All readers"
  premium       | "Premium"
  basic         | "Basic"
  ending        | "Ending in 30 days"
  lapsed        | "Ended"
}

view RosterScreen(edit show: Group = :everyone) at "/readers" in Shell {
  live listed = await Server.roster.list()
  live imported = await Server.imports.list()
  live today = @listed.today
  live shown = @listed.readers.filter(reader => is_in(@show, reader.standing, @today))

  <title>"Readers"</title>
  <header>
    <hgroup><h1>"Readers"</h1><p>"Today is {day_text(@today)}."</p></hgroup>
    if not @listed.readers.is_empty() {
      <a class="button" href="/readers.csv" download="">
        <Icon name={icons.download}/>"Spreadsheet"
      </a>
    }
    <a class="button" href="/readers/import"><Icon name={icons.upload}/>"Import"</a>
    <InviteButton/>
  </header>
  if @listed.breaks.first_where(pause => pause.covers(@today)) is some(pause) {
    <p class="alert">
      "You're on a break through {day_text(pause.until - 1)}, so every clock is stopped."
    </p>
  }
  <TodaysImports listed={@imported}/>
  if @listed.readers.is_empty() {
    <FirstSteps/>
  } else {
    <div class="groups" role="group" aria-label="Show">
      for group in Group.all {
        <button
          class="plain group-{group.name}"
          aria-pressed={group == @show}
          on.click={@show = group}
        >
          <span>{group.label}</span>
          <b>
            {@listed.readers.count(reader => is_in(group, reader.standing, @today)).with_commas()}
          </b>
        </button>
      }
    </div>
    <RosterTable readers={@shown} breaks={@listed.breaks} today={@today}/>
  }
}

view FirstSteps() {
  <div class="empty">
    <Icon name={icons.users}/>
    <h2>"No readers yet"</h2>
    <p>
      "Invite one, import your sales, or send them this site's address so that they can join. First, "
      <a href="/settings">"name your blog and choose its time zone"</a>
      "."
    </p>
  </div>
}

fn is_in(group: Group, now: Standing, today: Day) -> Bool {
  match group {
    :everyone => true
    :premium => now.tier() == :premium
    :basic => now.tier() == :basic
    :ending => now.tier() is not none and now.last_day() is some(day) and day - today <= soon
    :lapsed => now is :lapsed(_)
  }
}
