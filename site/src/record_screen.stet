// Everything that has been done in an investigation, newest first.
import locale
import extra/data_table { DataTable }
import ../../src/record
import ./investigation_layout { InvestigationLayout }

view RecordScreen(id: Text) at "/investigations/{id}/record" in InvestigationLayout {
  live lines = await Server.record.lines(id)
  live columns = [
    data_table.column("number", "No."),
    data_table.column("text", "What happened", sortable: false, cell_class: "wrap"),
    data_table.column("topic", "Topic", filter: true),
    data_table.column("author", "Who", filter: true),
    data_table.column("at", "When"),
  ]
  live table = data_table.table(@lines, line => "{line.number}", @columns, default_sort: "-number")

  <p class="muted">"Nobody can edit or remove what's on the record."</p>
  <DataTable table={@table} label="Record">
    view cell(line, field) {
      match field {
        "text" => <span class="entry prose">{line.text}</span>
        "at" => "{locale.date_time(line.at)}"
        else => "{@table.cell_text(line, field)}"
      }
    }
  </DataTable>
}
