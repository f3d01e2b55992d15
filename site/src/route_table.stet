// A competition's routes, with those that need attention first.
import extra/data_table { FilterOption }
import ../../src/board { RouteRow, Status }

pub view RouteTable(rows: List<RouteRow>, is_setter: Bool) {
  live columns = [
    data_table.column("name", "Route"),
    data_table.column("grade", "Grade"),
    data_table.column("setter", "Set by", cell_class: "named"),
    data_table.column(
      "attempts",
      if is_setter { "Attempts" } else { "Your attempts" },
      numeric: true,
    ),
    data_table.column("methods", "Methods", hidden: not is_setter, numeric: true),
    data_table.column("status", "Status", options: Status.all.map(it => FilterOption {
      value: it.name,
      label: it.label,
    })),
  ]
  live table = data_table.table(rows, row => row.id, @columns, default_sort: "status")

  <header>
    <h2>"Routes"</h2>
    <div><data_table.Search table={@table} label="Find a route"/></div>
  </header>
  <data_table.Table table={@table} label="Routes">
    view cell(row, field) {
      match field {
        "name" => <a class="row-link route-name holds-{row.color.name}" href="/routes/{row.id}">
          {row.name}
        </a>
        "status" => <span class="status {tone(row.status)}">{row.status.label}</span>
        else => "{@table.cell_text(row, field)}"
      }
    }
  </data_table.Table>
  if @table.page_count > 1 { <data_table.Footer table={@table}/> }
}

table tone(status: Status) -> Literal {
  :new_shortcut         => "danger"
  :to_fix or :try_again => "warning"
  :clear or :tried      => "success"
  else                  => "muted"
}
