// The table of readers, in which each row has a small drawing of the coming year.
import fields
import icons { Icon }
import time
import extra/data_table { DataTable }
import ../../share/blog_break { Break }
import ../../share/days { Day, date_of }
import ../../share/standing { Standing }
import ../../src/roster { Band, Reader }
import ./chart { Span }
import ./grant_dialog { GrantDialog }
import ./scale { Scale }
import ./words { TierBadge, day_text, distance_text }

// The table sorts and searches by these fields.
pub data ReaderRow {
  id: Text,
  name: Text,
  email: Text,
  status: Text,
  last_day: time.Date?,
  premium_left: Int,
  basic_left: Int,
}

pub ReaderRow is fields.Fields

pub view RosterTable(readers: [Reader], breaks: [Break], today: Day) {
  live by_id = Map.of(readers, reader => (reader.id, reader))
  live rows = readers.map(row_for)
  live columns = [
    data_table.column("name", "Reader", cell_class: "wrap", also_shows: ["email"]),
    data_table.column("status", "Today"),
    data_table.column("year", "Next 12 months", has_data: false),
    data_table.column("premium_left", "Premium days", searchable: false),
    data_table.column("basic_left", "Basic days", searchable: false),
    data_table.column("last_day", "Last day"),
  ]
  live table =
    data_table.table(@rows, row => row.id, @columns, default_sort: "name", selectable: true)
  var recipients: List<Text>? = none

  <DataTable table={@table} label="Readers" empty="Nobody is in this group." class="roster">
    view cell(row, field) {
      reader = @by_id.get(row.id) else return
      match field {
        "name" => <div class="two-lines">
          <a class="row-link" href="/readers/{row.id}">{row.name}</a>
          <small>{row.email}</small>
        </div>
        "status" => <Status now={reader.standing}/>
        "year" => <YearAhead bands={reader.bands} breaks={breaks} today={today}/>
        "last_day" => if reader.standing.last_day() is some(day) {
          <div class="two-lines">
            <time>{day_text(day)}</time><small>{distance_text(day, today)}</small>
          </div>
        }
        else => "{@table.cell_text(row, field)}"
      }
    }
    view buttons() {
      if @table.selected.size > 0 {
        <button on.click={@recipients = @table.rows_when_selected().map(row => row.id)}>
          <Icon name={icons.gift}/>
          "Add time for {@table.selected.size.with_noun("reader", "readers")}"
        </button>
      }
    }
  </DataTable>
  if @recipients is some(ids) {
    <GrantDialog
      reader_ids={ids}
      recipient={ids.size.with_noun("reader", "readers")}
      today={today}
      on.granted={
        @recipients = none
        @table.clear_selection()
      }
      on.close={@recipients = none}
    />
  }
}

view Status(now: Standing) {
  if now.tier() is some(tier) {
    <TierBadge tier={tier}/>
  } else {
    <span class="muted">{status_text(now)}</span>
  }
}

view YearAhead(bands: [Band], breaks: [Break], today: Day) {
  live year = Scale { from: today, until: today + 365 }
  live end = bands.last()?.until else today

  <div class="year" aria-hidden="true">
    for pause in breaks if pause.from < @end {
      <Span class="pause" from={pause.from} until={pause.until} shown={@year}/>
    }
    for band in bands {
      <Span class="band tier-{band.tier.name}" from={band.from} until={band.until} shown={@year}/>
    }
  </div>
}

fn row_for(reader: Reader) -> ReaderRow {
  Reader { id, name, email, standing, premium_left, basic_left, .. } = reader
  last_day = standing.last_day().map(date_of)
  ReaderRow { id, name, email, status: status_text(standing), last_day, premium_left, basic_left }
}

fn status_text(now: Standing) -> Text {
  match now {
    :active(tier, _) | :paused(tier, _) => tier.label
    :upcoming(run) => "Starts {day_text(run.first_day)}"
    :lapsed(_) => "Ended"
    :no_time => "No time yet"
  }
}
