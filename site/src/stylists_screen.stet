// Who works when.
import fields
import icons { Icon }
import extra/data_table
import ../../share/wording { span_text, weekdays }
import ../../src/account
import ../../src/stylists
import ./shell { Shell }
import ./stylist_forms { EditStylist, NewStylist }

data Row { id: Text, name: Text }

Row is fields.Fields

view StylistsScreen() at "/stylists" in Shell {
  live team = await Server.stylists.list()
  live me = await Server.account.me()
  var is_adding = false
  var edited_id: Text? = none

  <title>"Stylists"</title>
  <header>
    <hgroup><h1>"Stylists"</h1><p>"Starting times are only offered within these hours."</p></hgroup>
    if @me.role is :owner {
      <button class="primary" on.click={@is_adding = true}>
        <Icon name={icons.plus}/>"New stylist"
      </button>
    }
  </header>
  if @team.is_empty() {
    <p class="empty">"There are no stylists yet."</p>
  } else {
    <WeekTable team={@team} may_edit={@me.role is :owner} on.choose={@edited_id = value}/>
  }
  if @is_adding { <NewStylist on.close={@is_adding = false}/> }
  if @team.first_where(listed => listed.id == @edited_id) is some(listed) {
    <EditStylist listed={listed} on.close={@edited_id = none}/>
  }
}

view WeekTable(team: List<stylists.Listed>, may_edit: Bool, on.choose: Text) {
  live rows = team.map(listed => Row { id: listed.id, name: listed.stylist.name })
  live columns = [data_table.column("name", "Stylist", sortable: false, cell_class: "wrap")]
    + weekdays.map(day => data_table.column(day, day, sortable: false, has_data: false))
  live table = data_table.table(@rows, row => row.id, @columns, is_paged: false)

  <data_table.Table table={@table} label="Hours" class="in-pane">
    view cell(row, field) {
      stylist = team.first_where(listed => listed.id == row.id)?.stylist else return
      if weekdays.find(field) is some(day) {
        if stylist.week[day] is some(hours) {
          {span_text(hours.span())}
        } else {
          <span class="muted">"Off"</span>
        }
      } else {
        if may_edit {
          <button class="link" aria-label="Edit {row.name}" on.click={on.choose(row.id)}>
            {row.name}
          </button>
        } else {
          {row.name}
        }
        if not stylist.takes_bookings { <div class="muted">"Not taking bookings"</div> }
      }
    }
  </data_table.Table>
}
