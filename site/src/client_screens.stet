// The list of clients, and each one's details and appointments.
import editing { Draft }
import extra/data_table { Query }
import widgets/toasts
import ../../share/wording { full_date_text, span_text }
import ../../src/clients { Booked, Details }
import ./layout { Field }
import ./shell { Shell }

view ClientsScreen(
  edit search: Text = "",
  edit sort: Text = "",
  edit page: Int = 1,
  edit page_size: Int = 25,
) at "/clients" in Shell {
  live found = await Server.clients.list(Query {
    search: @search,
    sort: @sort,
    page: @page,
    page_size: @page_size,
  })

  live query = Query { search: @search, sort: @sort, page: @page, page_size: @page_size }
  live columns = [
    data_table.column("name", "Name"),
    data_table.column("phone", "Phone", sortable: false),
  ]
  live table = data_table.table(
    @found.rows,
    client => client.id,
    @columns,
    @query,
    default_sort: "name",
    server_total: @found.total,
    is_loading: @found.query != @query,
    on.query: (@search, _, @sort, @page, @page_size) = value.parts(),
  )

  <title>"Clients"</title>
  <header>
    <hgroup><h1>"Clients"</h1><p>"A client is added with their first booking."</p></hgroup>
    <data_table.Search table={@table} label="Name or phone"/>
  </header>
  <data_table.Table table={@table} label="Clients" empty="There are no clients yet." cards={false}>
    view cell(client, field) {
      if field == "name" {
        <a class="row-link" href="/clients/{client.id}">{client.name}</a>
      } else {
        {client.phone}
      }
    }
  </data_table.Table>
  <data_table.Footer table={@table}/>
}

view ClientScreen(id: Text) at "/clients/{id}" in Shell {
  live record = await Server.clients.record(id)

  <title>{@record.details.name}</title>
  <h1>{@record.details.name}</h1>
  <div class="columns">
    <div class="wide stack">
      <History title="Coming up" appointments={@record.upcoming}/>
      <History title="Earlier visits" appointments={@record.past}/>
    </div>
    <div><DetailsForm id={id} details={@record.details}/></div>
  </div>
}

view History(title: Str, appointments: [Booked]) {
  <h2>{title}</h2>
  <ul class="list" aria-label={title}>
    if appointments.is_empty() { <li class="muted">"There are none."</li> }
    for booked in appointments {
      <li>
        <div>
          <a href="/?date={booked.date}&marked={booked.id}">
            "{booked.treatment} with {booked.stylist}"
          </a>
          <small>" {full_date_text(booked.date)} · {span_text(booked.span)}"</small>
          if not booked.note.is_empty() { <small>" {booked.note}"</small> }
        </div>
      </li>
    }
  </ul>
}

view DetailsForm(id: Text, details: Details) {
  var draft = Draft.of(details)

  <form
    class="card"
    edits={edit @draft}
    key={id}
    on.submit={
      await Server.clients.update(id, form)
      toasts.show("Saved.", kind: :success)
    }
  >
    <Field label="Name" value={edit @draft.name} required/>
    <Field label="Phone" type="tel" value={edit @draft.phone}/>
    <footer><button class="primary">"Save"</button></footer>
  </form>
}
