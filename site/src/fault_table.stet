// A table of faults, each with a small drawing of where on its path the blame lies.
import fields
import extra/data_table { Query }
import ../../src/board { BoardRow, Queue }
import ../../src/paths { ListedPath }
import ./badges { SeverityBadge, StageBadge }
import ./stages { is_closed }
import ./turns { roughly }

// A row names only the ends of its suspects, but a search finds it by any of them.
data Searchable { row: BoardRow, suspect_names: Text }

Searchable is fields.Fields

// These come from the paths, so that the server needn't send them again with every row.
fn suspect_names(row: BoardRow, all_paths: [ListedPath]) -> Text {
  if is_closed(row.stage) { return "" }
  path = all_paths.first_where(it => it.id == row.path) else return ""
  var names = List<Text>()
  for position, component in path.components {
    if row.blamed.has(position) { names.push(component.details.name) }
  }

  names.join(" ")
}

pub view FaultTable(
  queue: Queue,
  rows: List<BoardRow>,
  all_paths: [ListedPath],
  query: Query,
  on.query: Query,
) {
  live columns = [
    data_table.column("row.title", "Fault", cell_class: "wrap", also_shows: ["row.reference"]),
    data_table.column("row.severity", "Severity", filter: true),
    data_table.column(
      "row.blamed_names",
      if queue is :closed { "Cause or repairs" } else { "Suspects" },
      also_shows: ["suspect_names"],
    ),
    data_table.column("row.stage", "Stage", filter: true),
    data_table.column("row.owner", "Owner", filter: true),
    data_table.column("row.held_for", "Held for", numeric: true, searchable: false),
    data_table.column("row.handoffs", "Handoffs", cell_class: "wide-only", searchable: false),
  ]
  live is_searched = not query.search.is_empty()
  live records = rows.map(row => Searchable {
    row,
    suspect_names: if @is_searched { suspect_names(row, all_paths) } else { "" },
  })

  live table =
    data_table.table(@records, it => "{it.row.number}", @columns, query, on.query: on.query(value))

  <data_table.DataTable table={@table} label="Faults" empty={when_empty(queue)}>
    view cell(record, field) {
      match field {
        "row.title" => <TitleCell row={record.row}/>
        "row.severity" => <SeverityBadge severity={record.row.severity}/>
        "row.blamed_names" => <Strip row={record.row}/>
        "row.stage" => <StageCell row={record.row}/>
        "row.held_for" => "{roughly(record.row.held_for)}"
        else => "{@table.cell_text(record, field)}"
      }
    }
  </data_table.DataTable>
}

table when_empty(queue: Queue) -> Str {
  :open      => "No faults are open."
  :my_team   => "No open fault is with a team of yours."
  :architect => "There are no contradictions to settle, and no team is waiting for an order."
  :closed    => "No fault has been closed yet."
}

view TitleCell(row: BoardRow) {
  <div class="two-lines">
    <a class="row-link" href="/faults/{row.number}">{row.title}</a>
    <small class="muted">{row.reference}</small>
  </div>
}

view StageCell(row: BoardRow) {
  <div class="stages">
    <StageBadge stage={row.stage}/>
    if row.is_order_wanted { <span class="badge disputed">"Order wanted"</span> }
  </div>
}

view Strip(row: BoardRow) {
  <div class="two-lines">
    <div class="strip strip-{row.stage.name}" aria-hidden="true">
      for position in 0..row.path_length {
        <i class.blamed={row.blamed.has(position)} class.repaired={row.repaired.has(position)}></i>
      }
    </div>
    <small class="muted">{row.blamed_names}</small>
  </div>
}
