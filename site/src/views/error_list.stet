// Every error that a group's reports give, in full.
import fields
import extra/data_table
import ../rules/breakdown { common_errors }
import ../rules/report { Report }

// The error is empty in the row of the reports that give none.
data Row { error: Text, reports: Int }
Row is fields.Fields

fn rows_of(reports: [Report]) -> List<Row> {
  var rows = common_errors(reports).map(((error, count)) => Row { error, reports: count })
  without_error = reports.count(it => it.error.is_blank())
  if without_error > 0 { rows.push(Row { error: "", reports: without_error }) }
  rows
}

pub view ErrorList(reports: [Report]) {
  live columns = [
    data_table.column("error", "Error", sortable: false, cell_class: "wrap"),
    data_table.column("reports", "Reports", sortable: false),
  ]
  live rows = rows_of(reports)
  live table = data_table.table(@rows, row => row.error, @columns)

  <data_table.Table table={@table} label="This group's errors" cards={false} class="errors">
    view cell(row, field) {
      if field == "reports" {
        "{row.reports.with_commas()}"
      } else if row.error.is_empty() {
        <em class="message muted">"No error given"</em>
      } else {
        <span class="message code">{row.error}</span>
      }
    }
  </data_table.Table>
  if @table.page_count > 1 {
    <data_table.Footer table={@table} label="Pages of errors" class="pages"/>
  }
}
