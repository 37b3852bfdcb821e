// Steps through the days. None stands for today, so a page that's left open follows the calendar.
import icons { Icon }
import time { Date }

pub view DatePicker(edit date: Date?, today: Date) {
  live shown = @date else today

  <div class="row date-picker">
    <button
      type="button"
      class="icon"
      aria-label="Previous day"
      on.click={@date = @shown.plus_days(-1)}
    >
      <Icon name={icons.chevron_left}/>
    </button>
    <input type="date" aria-label="Date" value={@shown} on.change={@date = value}/>
    <button type="button" class="icon" aria-label="Next day" on.click={@date = @shown.plus_days(1)}>
      <Icon name={icons.chevron_right}/>
    </button>
    <button type="button" on.click={@date = none}>"Today"</button>
  </div>
}
