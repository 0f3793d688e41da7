// Every request there is, past and present, for a visitor to search.
import fields
import time
import extra/data_table { DataTable }
import ../../share/dates
import ../../src/desk
import ../../src/shown { Summary }
import ./layout { Shell }

data Entry { id: Text, name: Text, writer: Text, posted_on: time.Date, consent: Text, status: Text }

Entry is fields.Fields

fn Entry.new(request: Summary) -> Entry {
  Summary { id, name, writer, posted_on, consent, standing, .. } = request
  status = if standing.is_current() {
    "Current"
  } else if standing.is_closed {
    "Closed"
  } else {
    "Dropped off"
  }

  Entry { id, name, writer, posted_on, consent: consent.label(), status }
}

view RegisterScreen() at "/visiting/register" in Shell {
  live requests = await Server.desk.register()
  live columns = [
    data_table.column("name", "For"),
    data_table.column("writer", "Posted by"),
    data_table.column("posted_on", "Posted"),
    data_table.column("consent", "Consent", filter: true),
    data_table.column("status", "Status", filter: true),
  ]
  live table = data_table.table(
    @requests.map(it => Entry(it)),
    entry => entry.id,
    @columns,
    default_sort: "-posted_on",
  )

  <title>"Every request"</title>
  <hgroup>
    <h1>"Every request"</h1>
    <p>"Past and present. Only pastoral visitors can see this page."</p>
  </hgroup>
  <DataTable table={@table} label="Requests">
    view cell(entry, field) {
      match field {
        "name" => <a class="row-link" href="/requests/{entry.id}">{entry.name}</a>
        "posted_on" => "{dates.in_full(entry.posted_on)}"
        else => "{@table.cell_text(entry, field)}"
      }
    }
  </DataTable>
}
