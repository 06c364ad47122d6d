// Every verdict that stands, each of which can be changed.
import fields
import icons { Icon }
import extra/data_table { Query }
import ../dialogs
import ../library
import ../rules/families { count_decided }
import ../rules/verdicts { Subject, Verdict }
import ../work
import ./labels { FamilyName, VerdictIcon }
import ./verdict_menu { VerdictMenu }

data Row { function: Text, verdict: Verdict }
Row is fields.Fields

data FamilyRow { family: Text, decides: Int, verdict: Verdict }
FamilyRow is fields.Fields

// The families have a table of their own, so they stay on top however the functions are sorted.
pub view VerdictList() {
  live columns = [
    data_table.column("function", "Function", cell_class: "wrap"),
    data_table.column("verdict", "Verdict", searchable: false),
  ]
  live rows = work.verdicts.functions.map((function, verdict) => Row { function, verdict })
  live functions = data_table.table(@rows, row => row.function, @columns, default_sort: "function")

  var family_paging = Query {}
  live family_columns = [
    data_table.column("family", "Family", sortable: false, cell_class: "wrap"),
    data_table.column("verdict", "Verdict", sortable: false, searchable: false),
  ]
  live family_rows = count_decided(library.functions, work.verdicts).map(((family, decides)) => {
    FamilyRow { family, decides, verdict: work.verdicts.families[family] }
  })

  live families = data_table.table(
    @family_rows,
    row => row.family,
    @family_columns,
    Query { ..@family_paging, search: @functions.shown_query.search },
    on.query: @family_paging = value,
  )

  <div class="finder">
    <data_table.Search table={@functions} label="Find a function"/>
    <button on.click={dialogs.open(:family(""))}>"Judge a family…"</button>
  </div>
  <div class="tables">
    if @families.total != 0 { <FamilyTable table={@families}/> }
    if @functions.total != 0 or @families.total == 0 { <FunctionTable table={@functions}/> }
  </div>
}

view FamilyTable(table: data_table.table<FamilyRow>) {
  <data_table.Table
    table={table}
    label="Verdicts on families"
    cards={false}
    class="rulings families"
  >
    view cell(row, field) {
      if field == "family" {
        <FamilyName text={row.family}/> " "
        <small class="muted">
          "Family that decides {row.decides.with_noun("function", "functions")}"
        </small>
      } else {
        <Ruling subject={:family(row.family)} label="Family {row.family}" verdict={row.verdict}/>
      }
    }
  </data_table.Table>
  if table.page_count > 1 {
    <data_table.Footer table={table} label="Pages of families" class="pages"/>
  }
}

view FunctionTable(table: data_table.table<Row>) {
  <data_table.Table
    table={table}
    label="Verdicts"
    cards={false}
    class="rulings"
    empty="Nothing has been judged yet."
  >
    view cell(row, field) {
      if field == "function" {
        <span class="code">{row.function}</span>
      } else {
        <Ruling subject={:function(row.function)} label={row.function} verdict={row.verdict}/>
      }
    }
  </data_table.Table>
  if table.page_count > 1 { <data_table.Footer table={table} class="pages"/> }
}

view Ruling(subject: Subject, label: Str, verdict: Verdict) {
  <VerdictMenu
    subject={subject}
    class="ghost small"
    data-verdict={verdict}
    aria-label="{label}: {verdict.label}"
  >
    <VerdictIcon verdict={verdict}/>{verdict.label}<Icon name={icons.chevron_down}/>
  </VerdictMenu>
}
