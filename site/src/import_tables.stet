// The tables in an import's preview.
import fields
import extra/data_table { DataTable }
import ../../share/standing { Standing }
import ../../src/import_preview { Gain }
import ../../src/sales_file { Problem }
import ./words { TierBadge, day_text }

pub data GainRow { name: Text, email: Text, account: Text, used: Int }
pub GainRow is fields.Fields

pub view GainTable(gains: [Gain]) {
  live effects = Map.of(gains, gain => (gain.email, gain.effect))
  live rows = gains.map(gain => GainRow {
    name: gain.name,
    email: gain.email,
    account: if gain.buyer is :newcomer(_) { "New" } else { "Existing" },
    used: gain.effect.used,
  })

  live columns = [
    data_table.column("name", "Reader", cell_class: "wrap", also_shows: ["email"]),
    data_table.column("account", "Account", filter: true),
    data_table.column("before", "Now", has_data: false),
    data_table.column("after", "After", has_data: false),
    data_table.column("used", "Days used at once", searchable: false),
  ]
  live table = data_table.table(@rows, row => row.email, @columns)

  <DataTable table={@table} label="Readers who gain a piece">
    view cell(row, field) {
      effect = @effects.get(row.email) else return
      match field {
        "name" => <div class="two-lines"><b>{row.name}</b><small>{row.email}</small></div>
        "before" => <TierAndLastDay now={effect.before}/>
        "after" => <TierAndLastDay now={effect.after}/>
        else => "{@table.cell_text(row, field)}"
      }
    }
  </DataTable>
}

view TierAndLastDay(now: Standing) {
  <div class="two-lines">
    <span>
      match now {
        :active(tier, _) | :paused(tier, _) => <TierBadge tier={tier}/>
        :upcoming(run) => "Starts {day_text(run.first_day)}"
        :lapsed(_) => "Ended"
        :no_time => "No membership"
      }
    </span>
    if now.last_day() is some(day) { <small>"Last day {day_text(day)}"</small> }
  </div>
}

// A row of the file may have several problems, so each has a position of its own.
pub data ProblemRow { position: Int, row: Int, reason: Text }
pub ProblemRow is fields.Fields

pub view ProblemTable(problems: [Problem]) {
  live rows = List.filled_by(problems.size, position => {
    ProblemRow { position, row: problems[position].row, reason: problems[position].reason }
  })

  live columns = [
    data_table.column("row", "Row"),
    data_table.column("reason", "Problem", cell_class: "wrap"),
  ]
  live table = data_table.table(@rows, row => "{row.position}", @columns)

  <DataTable table={@table} label="Problems"/>
}
