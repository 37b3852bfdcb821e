// The frame around every screen that needs an account.
import avatar { Avatar }
import icons { Icon }
import router
import widgets/dialog
import widgets/toasts
import widgets/tooltips
import ../../src/account
import ../../src/salon
import ./appointment_sheet { AppointmentSheet }
import ./layout { Layout }

pub view Shell(children: view()) in Layout {
  live me = await Server.account.me()
  live settings = await Server.salon.settings()

  // This keeps every screen up to date with what the others are doing.
  task live { await Server.follow_changes() }

  // The server says what time it is in the salon, so the screens have to ask again as it passes.
  task follow_clock {
    loop {
      await sleep(1m)
      Server.refresh()
    }
  }

  <div class="shell side">
    <header>
      <a class="brand" href="/"><Icon name={icons.scissors}/>{@settings.name}</a>
      <nav>
        <NavLink to="/"><Icon name={icons.calendar_days}/>"Day"</NavLink>
        if @me.role is not :stylist {
          <NavLink to="/book"><Icon name={icons.calendar_plus}/>"Book"</NavLink>
          <NavLink to="/clients"><Icon name={icons.contact}/>"Clients"</NavLink>
          <NavLink to="/treatments"><Icon name={icons.palette}/>"Treatments"</NavLink>
          <NavLink to="/stylists"><Icon name={icons.users}/>"Stylists"</NavLink>
        }
        if @me.role is :owner {
          <NavLink to="/people"><Icon name={icons.key_round}/>"People"</NavLink>
          <NavLink to="/salon"><Icon name={icons.armchair}/>"Salon"</NavLink>
        }
      </nav>
      <a class="row account-link" href="/account" aria-label="Your account">
        <Avatar name={@me.name}/>
        <span class="wide-only">{@me.name}<small>{@me.role.label}</small></span>
      </a>
    </header>

    // A dialog that was opened while the next screen loads would go with this one.
    <main class="flow" inert={router.shown_url() != router.url}>children()</main>
  </div>
  <AppointmentSheet/>
  <dialog.ConfirmDialog/>
  <toasts.ToastList/>
  <tooltips.Tooltips/>
}

view NavLink(to: Href, children: view()) {
  live is_current = "/{router.segments().first() else ""}" == "{to}"

  <a href={to} aria-current={if @is_current { "page" }}>
    children()
  </a>
}
