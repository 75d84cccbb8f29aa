// The saved credits, with the nearest day first and those that are presented last.
import fields
import time { Date }
import extra/data_table { column }
import ../desk
import ../rules/dates
import ../rules/dossier { Dossier }
import ../rules/examination { Verdict, examine }
import ../rules/listed_day { ListedDay }
import ./status

data Row {
  id: Text,
  number: Text,
  buyer: Text,
  amount: Text,
  listed_day: ListedDay,
  // The table can't sort by the date inside `listed_day`, so this repeats it. It's never shown.
  sort_date: Date?,
  verdict: Verdict,
  presented_on: Date?,
}

Row is fields.Fields

fn row_for(id: Str, dossier: Dossier, today: Date) -> Row {
  credit = dossier.credit
  listed_day = ListedDay.of(dossier)
  Row {
    id,
    number: credit.title(),
    buyer: credit.buyer(),
    amount: credit.amount.map(amount => credit.money(amount)) else "",
    listed_day,
    sort_date: listed_day.date(),
    verdict: examination.verdict(dossier, examine(dossier, today)),
    presented_on: dossier.shipment.presented_on,
  }
}

pub view CreditList() {
  live rows = desk.dossiers
    .map((id, dossier) => row_for(id, dossier, desk.today))
    .sorted_by(
      row => (row.presented_on is not none, row.sort_date is none, row.sort_date else desk.today)
    )

  // No column gives that order once a credit is presented, so the table then leaves it alone.
  live default_sort = if @rows.any(row => row.presented_on is not none) { "" } else { "sort_date" }
  live columns = [
    column("number", "Credit"),
    column("buyer", "Buyer", cell_class: "wrap"),
    column("amount", "Amount", sortable: false, numeric: true),
    column("sort_date", "Present by", cell_class: "wrap"),
    column("verdict", "Status", cell_class: "wrap"),
  ]
  live table =
    data_table.table(@rows, row => row.id, @columns, default_sort: @default_sort, is_paged: false)

  <data_table.Table table={@table} label="Your credits">
    view cell(row, field) {
      match field {
        "number" => <a class="row-link" href="/?credit={row.id}&step=check">{row.number}</a>
        "sort_date" => <DayCell row={row}/>
        "verdict" => <span class="tag {status.tone_of(row.verdict)}">
          {status.title_of(row.verdict)}
        </span>
        else => "{@table.cell_text(row, field)}"
      }
    }
  </data_table.Table>
}

view DayCell(row: Row) {
  match row.listed_day {
    :by(day) => <span>
      <span class="day">"{dates.show(day)} " <small class="muted">"·"</small></span>
      " "
      <small class="muted">{status.timing(row.presented_on, desk.today, day)}</small>
    </span>
    :not_known => "Not known"
    :no_expiry => {}
  }
}
