// The first screen. The desk sees every stylist's day, and a stylist sees their own.
import icons { Icon }
import time { Date }
import ../../share/wording { date_text }
import ../../src/days { DayPlan }
import ./date_picker { DatePicker }
import ./shell { Shell }
import ./time_off_form { TimeOffForm }
import ./timeline { Timeline }

view DayScreen(edit date: Date? = none, marked: Text = "") at "/" in Shell {
  live plan = await Server.days.plan(@date)
  live working =
    @plan.columns.filter(column => column.shift is not none or not column.visits.is_empty())
  var is_adding_time_off = false

  <title>{date_text(@plan.date)}</title>
  <header>
    <h1>{date_text(@plan.date)}</h1>
    <DatePicker date={edit @date} today={@plan.now.date}/>
    if not @plan.columns.is_empty() {
      <button on.click={@is_adding_time_off = true}><Icon name={icons.coffee}/>"Time off"</button>
    }
  </header>
  if @is_adding_time_off {
    <TimeOffForm team={@plan.columns} date={@plan.date} on.close={@is_adding_time_off = false}/>
  }
  if @working.is_empty() {
    <p class="empty">"This is a day off."</p>
  } else {
    <Timeline plan={DayPlan { ..@plan, columns: @working }} marked={marked}/>
  }
}
