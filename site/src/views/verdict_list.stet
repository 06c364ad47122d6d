// Every verdict that stands, each of which can be changed.
import fields
import icons { Icon }
import extra/data_table
import ../desk
import ../rules/verdicts { Verdict }
import ./labels { VerdictIcon }
import ./verdict_menu { VerdictMenu }

data Row { function: Text, verdict: Verdict }
Row is fields.Fields

pub view VerdictList() {
  live columns = [
    data_table.column("function", "Function", cell_class: "wrap"),
    data_table.column("verdict", "Verdict", searchable: false),
  ]
  live rows = desk.verdicts.functions.map((function, verdict) => Row { function, verdict })
  live table = data_table.table(@rows, row => row.function, @columns, default_sort: "function")

  <data_table.Search table={@table} label="Find a function"/>
  <data_table.Table
    table={@table}
    label="Verdicts"
    cards={false}
    class="rulings"
    empty="Nothing has been judged yet."
  >
    view cell(row, field) {
      if field == "function" {
        <span class="code">{row.function}</span>
      } else {
        <VerdictMenu
          function={row.function}
          class="ghost small"
          data-verdict={row.verdict}
          aria-label="{row.function}: {row.verdict.label}"
        >
          <VerdictIcon verdict={row.verdict}/>{row.verdict.label}<Icon name={icons.chevron_down}/>
        </VerdictMenu>
      }
    }
  </data_table.Table>
  if @table.page_count > 1 { <data_table.Footer table={@table} class="pages"/> }
}
