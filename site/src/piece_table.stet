// A reader's pieces, newest first, with what has become of each one's days.
import fields
import icons { Icon }
import extra/data_table
import widgets/menus { Menu, MenuItem }
import ../../share/days { Day }
import ../../share/piece { PieceId, Tier }
import ../../share/timeline { Timeline }
import ../../src/references { Referenced }
import ./words { TierBadge, day_text, span_text, title_of }

pub data PieceRow {
  id: PieceId,
  position: Size,
  title: Text,
  origin: Text,
  tier: Tier,
  progress: Text,
  granted: Int,
  used: Int,
  waiting: Int,
  canceled: Int,
  can_restore: Bool,
  can_remove: Bool,
}

pub PieceRow is fields.Fields

pub type PieceAction = relabel | cancel | restore | remove

// What the blogger has chosen to do, and to which piece.
pub data Choice { action: PieceAction, piece_id: PieceId }

pub view PieceTable(
  timeline: Timeline,
  ids: [PieceId],
  references: [Referenced],
  today: Day,
  may_edit: Bool,
  on.choose: Choice,
) {
  live rows = List.filled_by(ids.size, i => row_for(timeline, i, ids[i], today)).reversed()
  live reference_of = Map.of(references, it => (it.piece_id, it.reference))
  live columns = [
    data_table.column("title", "Piece", cell_class: "wrap"),
    data_table.column("tier", "Tier"),
    data_table.column("progress", "Status", sortable: false),
    data_table.column("granted", "Granted"),
    data_table.column("used", "Used"),
    data_table.column("waiting", "Waiting"),
    data_table.column("canceled", "Canceled"),
    data_table.actions_column("Actions"),
  ].filter(column => may_edit or not column.is_actions)
  live table = data_table.table(@rows, row => "{row.id}", @columns)

  <data_table.Table table={@table} label="Pieces" class="pieces">
    view cell(row, field) {
      match field {
        "title" => <div class="two-lines">
          <b>{row.title}</b>
          <small>{row.origin}</small>
          if @reference_of.get(row.id) is some(reference) {
            <small class="reference">"Ref. {reference}"</small>
          }
        </div>
        "tier" => <TierBadge tier={row.tier}/>
        "actions" => <Actions
          row={row}
          on.choose={on.choose(Choice { action: value, piece_id: row.id })}
        />
        else => "{@table.cell_text(row, field)}"
      }
    }
  </data_table.Table>
  if @rows.size > 10 { <data_table.Footer table={@table}/> }
}

view Actions(row: PieceRow, on.choose: PieceAction) {
  <Menu aria-label="Actions for piece {row.position + 1}" class="ghost icon small">
    view label() { <Icon name={icons.ellipsis}/> }
    <MenuItem on.click={on.choose(:relabel)}>"Edit note"</MenuItem>
    if row.waiting > 0 and row.canceled == 0 {
      <MenuItem class="danger" on.click={on.choose(:cancel)}>"Cancel the rest"</MenuItem>
    }
    if row.can_restore {
      <MenuItem on.click={on.choose(:restore)}>"Restore"</MenuItem>
    }
    if row.can_remove {
      <MenuItem class="danger" on.click={on.choose(:remove)}>"Remove"</MenuItem>
    }
  </Menu>
}

fn row_for(timeline: Timeline, position: Size, id: PieceId, today: Day) -> PieceRow {
  (piece, tally) = (timeline.pieces[position], timeline.tally(position, today))
  PieceRow {
    id,
    position,
    title: title_of(piece),
    origin: "#{position + 1} · {piece.label.source.label}, from {day_text(piece.starts)}",
    tier: piece.tier,
    progress: progress_of(timeline, position, today),
    granted: piece.days,
    used: tally.used,
    waiting: tally.waiting,
    canceled: tally.canceled,
    can_restore: piece.can_restore(today),
    can_remove: piece.can_remove(today),
  }
}

fn progress_of(timeline: Timeline, position: Size, today: Day) -> Text {
  if timeline.pieces[position].canceled_on is some(day) { return "Canceled on {day_text(day)}" }

  paid = timeline.stretches.filter(stretch => stretch.use == :paid_by(position))
  last_day = (paid.last() else panic("a piece that isn't canceled is laid out")).until - 1
  next = paid.first_where(stretch => stretch.until > today) else return "Ended {day_text(last_day)}"
  if next.from <= today { return "In use today" }
  if next.from == paid[0].from {
    "Begins {day_text(next.from)}"
  } else {
    "Resumes {day_text(next.from)}"
  }
}
