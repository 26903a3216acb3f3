// A table of faults, each with a small drawing of where on its path the blame lies.
import extra/data_table
import ../../src/board { BoardRow, Queue }
import ./badges { SeverityBadge, StageBadge }
import ./turns { roughly }

pub view FaultTable(queue: Queue, rows: List<BoardRow>) {
  live columns = [
    data_table.column("title", "Fault", cell_class: "wrap", also_shows: ["reference"]),
    data_table.column("severity", "Severity", filter: true),
    data_table.column(
      "blamed_names",
      if queue is :closed { "Cause or repairs" } else { "Suspects" },
    ),
    data_table.column("stage", "Stage", filter: true),
    data_table.column("owner", "Owner", filter: true),
    data_table.column("held_for", "Held for", numeric: true, searchable: false),
    data_table.column("handoffs", "Handoffs", cell_class: "wide-only", searchable: false),
  ]
  live table = data_table.table(rows, row => "{row.number}", @columns)

  <data_table.DataTable table={@table} label="Faults" empty={when_empty(queue)}>
    view cell(row, field) {
      match field {
        "title" => <TitleCell row={row}/>
        "severity" => <SeverityBadge severity={row.severity}/>
        "blamed_names" => <Strip row={row}/>
        "stage" => <StageCell row={row}/>
        "held_for" => "{roughly(row.held_for)}"
        else => "{@table.cell_text(row, field)}"
      }
    }
  </data_table.DataTable>
}

table when_empty(queue: Queue) -> Str {
  :open      => "No faults are open."
  :my_team   => "No open fault is with a team of yours."
  :architect => "There are no contradictions to settle, and no team is waiting for an order."
  :closed    => "No fault has been closed yet."
}

view TitleCell(row: BoardRow) {
  <div class="two-lines">
    <a class="row-link" href="/faults/{row.number}">{row.title}</a>
    <small class="muted">{row.reference}</small>
  </div>
}

view StageCell(row: BoardRow) {
  <div class="stages">
    <StageBadge stage={row.stage}/>
    if row.is_order_wanted { <span class="badge disputed">"Order wanted"</span> }
  </div>
}

view Strip(row: BoardRow) {
  <div class="two-lines">
    <div class="strip strip-{row.stage.name}" aria-hidden="true">
      for position in 0..row.path_length {
        <i class.blamed={row.blamed.has(position)} class.repaired={row.repaired.has(position)}></i>
      }
    </div>
    <small class="muted">{row.blamed_names}</small>
  </div>
}
