// The menu of treatments, all drawn to one scale.
import icons { Icon }
import ../../share/stages { total_minutes }
import ../../src/account
import ../../src/treatments
import ./shell { Shell }
import ./stage_bar { StageBar }

view TreatmentsScreen() at "/treatments" in Shell {
  live menu = await Server.treatments.list()
  live me = await Server.account.me()
  live longest = @menu.map(listed => total_minutes(listed.treatment.stages)).max() else 0

  <title>"Treatments"</title>
  <header>
    <hgroup>
      <h1>"Treatments"</h1>
      <p>"In a striped stage the client waits, and the stylist is free for someone else."</p>
    </hgroup>
    if @me.role is :owner {
      <a class="button primary" href="/treatments/new"><Icon name={icons.plus}/>"New treatment"</a>
    }
  </header>
  if @menu.is_empty() { <p class="empty">"There are no treatments yet."</p> }
  for listed in @menu {
    treatment = listed.treatment
    <article class="treatment">
      <div>
        <h2>{treatment.name}</h2>
        <small class="muted">{stage_bar.summary(treatment.stages)}</small>
      </div>
      <div class="bar">
        <StageBar parts={treatment.stages} color={treatment.color} full_minutes={@longest}/>
      </div>
      if @me.role is :owner {
        <a class="button ghost" href="/treatments/{listed.id}" aria-label="Edit {treatment.name}">
          "Edit"
        </a>
      }
    </article>
  }
}
