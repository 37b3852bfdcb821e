// What the first screen shows until the salon is ready for this person to use.
import icons { Icon }
import ../../src/roles { Role }
import ../../src/salon
import ../../src/treatments

pub view FirstSteps(role: Role, sees_stylists: Bool) {
  if role is :owner {
    <Checklist has_stylists={sees_stylists}/>
  } else if not sees_stylists {
    <p class="empty">
      if role is :receptionist {
        "The owner hasn't added any stylists yet."
      } else {
        "To see your day, ask the owner to link your account to a stylist."
      }
    </p>
  }
}

view Checklist(has_stylists: Bool) {
  live is_set_up = Server.salon.is_set_up()
  live menu = Server.treatments.list()

  if @is_set_up == false or @menu?.is_empty() == true or not has_stylists {
    <div class="card stack short-form">
      <h2>"Three steps to your first booking"</h2>
      <ol class="list">
        <Step is_done={@is_set_up == true}>
          <a href="/salon">"Set up the salon"</a>
          <small>"Its name, its chairs and its time zone"</small>
        </Step>
        <Step is_done={@menu?.is_empty() == false}>
          <a href="/treatments/new">"Define a treatment"</a>
          <small>"When the stylist works, and when the client waits"</small>
        </Step>
        <Step is_done={has_stylists}>
          <a href="/stylists">"Add a stylist"</a>
          <small>"The hours in which they can be booked"</small>
        </Step>
      </ol>
    </div>
  }
}

view Step(is_done: Bool, children: view()) {
  <li>
    <div>children()</div>
    if is_done {
      <span class="badge success"><Icon name={icons.check}/>"Done"</span>
    }
  </li>
}
