// The bookings that are still to come.
import fields
import extra/data_table
import ../rules/board { Board }
import ../rules/treatments { Minute }
import ../state/desk
import ../state/moves
import ../words/labels { label }
import ../words/sentences { capitalized, order_text }
import ../words/times { when }
import ./command_button { CommandButton }
import ./timeline { Timeline }

pub data Row {
  id: Int,
  therapist_id: Int,
  start: Minute,
  client: Text,
  therapist: Text,
  order: Text,
}

pub Row is fields.Fields

fn rows_of(board: Board) -> List<Row> {
  board.line
    .flat_map(therapist => therapist.bookings.map(booking => Row {
      id: booking.id,
      therapist_id: therapist.id,
      start: booking.slot.start,
      client: booking.client,
      therapist: therapist.name,
      order: capitalized(order_text(booking.slot.order)),
    }))
    .sorted_by(row => (row.start, row.id))
}

pub view BookingsScreen() {
  live rows = rows_of(desk.board)
  live columns = [
    data_table.column("start", label(:time)),
    data_table.column("client", label(:client)),
    data_table.column("therapist", label(:therapist)),
    data_table.column("order", label(:treatment)),
    data_table.actions_column(label(:cancel), width: 120),
  ]
  live table = data_table.table(@rows, row => "{row.id}", @columns)

  fn cancel(row: Row) {
    moves.attempt(:cancel_booking(row.therapist_id, row.id))
    Window.focus("bookings")
  }

  <header class="screen-head">
    <div>
      <h2 id="bookings" tabindex="-1">{label(:bookings)}</h2>
      <p class="muted">{label(:bookings_hint)}</p>
    </div>
    <CommandButton command={:book} class="primary"/>
  </header>
  <data_table.Table table={@table} label={label(:bookings)} empty={label(:no_bookings)}>
    view cell(row, field) {
      match field {
        "start" => <b>{when(row.start, desk.now)}</b>
        "actions" => <button
          aria-label={label(:cancel_booking(row.client, when(row.start, desk.now)))}
          on.click={cancel(row)}
        >
          {label(:cancel)}
        </button>
        else => "{@table.cell_text(row, field)}"
      }
    }
  </data_table.Table>
  if @table.page_count > 1 { <data_table.Footer table={@table}/> }
  if not desk.team.is_empty() { <Timeline/> }
}
