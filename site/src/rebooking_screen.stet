// The clients whom the desk has to call, since their stylist won't be there.
import icons { Icon }
import extra/data_table { Query }
import ../../share/wording { full_date_text, span_text }
import ../../src/rebooking { Listed }
import ./cancel_button { CancelButton }
import ./move_screen { move_address }
import ./shell { Shell }

// The Day screen doesn't wait for this.
pub view RebookingNotice() {
  live found = Server.rebooking.total(none)

  if @found is some(total) and total > 0 {
    <div class="alert warning rebooking-notice">
      <Icon name={icons.phone}/>
      <a href="/rebooking">
        "{total.with_noun("appointment needs", "appointments need")} rebooking"
      </a>
    </div>
  }
}

view RebookingScreen(edit page: Int = 1, edit page_size: Int = 25) at "/rebooking" in Shell {
  live found = await Server.rebooking.list(Query { page: @page, page_size: @page_size })
  live query = Query { page: @page, page_size: @page_size }
  live columns = ["Date", "Time", "Client", "Phone", "Treatment", "Stylist"].map(
    label => data_table.column(label, label, sortable: false, has_data: false)
  ) + [data_table.actions_column("Move or cancel", width: 170)]
  live table = data_table.table(
    @found.rows,
    listed => listed.placement.id,
    @columns,
    @query,
    server_total: @found.total,
    is_loading: @found.query != @query,
    on.query: (_, _, _, @page, @page_size) = value.parts(),
  )

  <title>"Needs rebooking"</title>
  <header>
    <hgroup>
      <h1>"Needs rebooking"</h1>
      <p>"These are outside their stylist's hours, or with one who takes no bookings."</p>
    </hgroup>
  </header>
  <data_table.Table
    table={@table}
    label="Needs rebooking"
    empty="Nothing needs rebooking."
    class="in-pane"
  >
    view cell(listed, field) {
      match field {
        "Date" => "{full_date_text(listed.placement.slot.date)}"
        "Time" => "{span_text(listed.span)}"
        "Client" => "{listed.client}"
        "Phone" => "{listed.phone}"
        "Treatment" => "{listed.treatment}"
        "Stylist" => "{listed.stylist}"
        else => <Changes listed={listed} key={listed.placement.id}/>
      }
    }
  </data_table.Table>
  <data_table.Footer table={@table}/>
}

view Changes(listed: Listed) {
  <div class="row">
    <a class="button small" href={move_address(listed.placement.id, listed.parts)}>"Move"</a>
    <CancelButton
      class="ghost danger small"
      id={listed.placement.id}
      parts={listed.parts}
      client={listed.client}
    >
      "Cancel"
    </CancelButton>
  </div>
}
