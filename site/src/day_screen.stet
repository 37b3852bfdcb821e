// The first screen. The desk sees every stylist's day, and a stylist sees their own.
import time { Date }
import ../../share/wording { date_text }
import ../../src/days { DayPlan }
import ./date_picker { DatePicker }
import ./shell { Shell }
import ./timeline { Timeline }

view DayScreen(edit date: Date? = none, marked: Text = "") at "/" in Shell {
  live plan = await Server.days.plan(@date)
  live working =
    @plan.columns.filter(column => column.shift is not none or not column.visits.is_empty())

  <title>{date_text(@plan.date)}</title>
  <header>
    <h1>{date_text(@plan.date)}</h1>
    <DatePicker date={edit @date} today={@plan.now.date}/>
  </header>
  if @working.is_empty() {
    <p class="empty">"This is a day off."</p>
  } else {
    <Timeline plan={DayPlan { ..@plan, columns: @working }} marked={marked}/>
  }
}
