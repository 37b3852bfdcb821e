// The menu of treatments.
import ../../src/treatments
import ./shell { Shell }

view TreatmentsScreen() at "/" in Shell {
  live menu = await Server.treatments.list()

  <title>"Treatments"</title>
  <h1>"Treatments"</h1>
  if @menu.is_empty() { <p class="empty">"There are no treatments yet."</p> }
  <ul class="list">
    for listed in @menu { <li>{listed.treatment.name}</li> }
  </ul>
}
