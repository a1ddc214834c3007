// A day's paid minutes, for everyone to see.
import browser
import csv
import fields
import locale
import time { Date }
import extra/data_table
import ../rules/pay { Total }
import ../state/desk
import ../words/labels { label }
import ../words/times { bounds_of, day_of }
import ./command_button { CommandButton }

pub data Row { id: Int, name: Text, paid: Int, in_turn: Int, by_name: Int, booked: Int }
pub Row is fields.Fields

fn row_of(total: Total) -> Row {
  Total { person, paid_minutes, in_turn, by_name, booked } = total
  Row { id: person.id, name: person.name, paid: paid_minutes, in_turn, by_name, booked }
}

pub view PayScreen() {
  var chosen: Date? = day_of(desk.now)

  live day = @chosen else day_of(desk.now)
  live rows = desk.totals_on(@day).map(row_of)
  live is_whole = desk.board.has_all_work_from(bounds_of(@day).0)
  live most = @rows.map(row => row.paid).max() else 0
  live columns = [
    data_table.column("name", label(:therapist)),
    data_table.column("paid", label(:paid_minutes)),
    data_table.column("in_turn", label(:in_turn), numeric: true),
    data_table.column("by_name", label(:by_name), numeric: true),
    data_table.column("booked", label(:by_booking), numeric: true),
  ]
  live table = data_table.table(@rows, row => "{row.id}", @columns)

  fn download() {
    var writer = csv.Writer.for_people(',')
    writer.write_row([label(:day)] + @columns.map(column => column.label))
    for row in @rows {
      writer.write_row([
        "{@day}",
        row.name,
        "{row.paid}",
        "{row.in_turn}",
        "{row.by_name}",
        "{row.booked}",
      ])
    }

    // Without the mark at its start, Excel garbles Vietnamese names.
    Files.download(File(["\u{feff}{writer.take_text()}"], "paid-minutes-{@day}.csv"))
  }

  <header class="screen-head">
    <div>
      <h2>{label(:paid_on(@rows.sum(row => row.paid), locale.date(@day, :long)))}</h2>
      <p class="muted">{label(:pay_hint)}</p>
    </div>
    <label>{label(:day)} <input type="date" value={edit @chosen}/></label>
    <CommandButton command={:paid_today}/>
    <button disabled={not @is_whole} on.click={download()}>{label(:download)}</button>
  </header>
  if not @is_whole {
    <p class="alert danger" role="alert">{label(:day_not_whole)}</p>
  }
  <data_table.Table table={@table} label={label(:paid_minutes)} empty={label(:no_team_yet)}>
    view cell(row, field) {
      if field == "paid" {
        <span class="paid">
          <span class="track">
            <span class="bar" style.width="{row.paid * 100 / max(@most, 1)}%"></span>
          </span>
          <b>"{row.paid}"</b>
        </span>
      } else {
        "{@table.cell_text(row, field)}"
      }
    }
  </data_table.Table>
  if @table.page_count > 1 { <data_table.Footer table={@table}/> }
}
