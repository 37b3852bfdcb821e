// The first screen. The desk sees every stylist's day, and a stylist sees their own.
import icons { Icon }
import locale
import time { Date }
import ../../share/wording { date_text }
import ../../src/account
import ../../src/days { Column, DayPlan }
import ./date_picker { DatePicker }
import ./first_steps { FirstSteps }
import ./rebooking_screen { RebookingNotice }
import ./right_now { RightNow }
import ./shell { Shell }
import ./time_off_form { TimeOffForm }
import ./timeline { Timeline }

// `marked` is the id of an appointment to point out, such as one that has just been booked.
view DayScreen(edit date: Date? = none, marked: Text = "") at "/" in Shell {
  live plan = await Server.days.plan(@date)
  live me = await Server.account.me()
  live working = @plan.columns.filter(is_worth_drawing)
  live booked = @plan.columns.sum(column => column.cards.size)

  <title>{date_text(@plan.date)}</title>
  <header>
    <hgroup>
      <h1>{date_text(@plan.date)}</h1>
      <p>
        "{@booked.with_noun("appointment", "appointments")} {locale.relative_date(@plan.date, @plan.now.date)}"
      </p>
    </hgroup>
    if not @plan.columns.is_empty() {
      <DatePicker date={edit @date} today={@plan.now.date}/>
      <TimeOffButton plan={@plan}/>
      if @me.role is not :stylist {
        <a class="button primary" href="/book?date={@plan.date}">
          <Icon name={icons.plus}/>"New booking"
        </a>
      }
    }
  </header>
  if @me.role is not :stylist { <RebookingNotice/> }
  <FirstSteps role={@me.role} sees_stylists={not @plan.columns.is_empty()}/>
  if @working.is_empty() {
    if not @plan.columns.is_empty() { <p class="empty">"This is a day off."</p> }
  } else {
    if @plan.date == @plan.now.date and @working.first_where(column => column.is_own) is some(own) {
      <RightNow cards={own.cards} minute={@plan.now.minute}/>
    }
    <Timeline plan={DayPlan { ..@plan, columns: @working }} marked={marked}/>
  }
}

fn is_worth_drawing(column: Column) -> Bool {
  column.shift is not none or not column.cards.is_empty()
}

view TimeOffButton(plan: DayPlan) {
  // The form would start afresh if it followed the screen to another day.
  var opened_on: Date? = none

  <button on.click={@opened_on = plan.date}><Icon name={icons.coffee}/>"Time off"</button>
  if @opened_on is some(date) {
    <TimeOffForm team={plan.columns} date={date} on.close={@opened_on = none}/>
  }
}
