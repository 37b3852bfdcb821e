// Who may see and do what. Queries and mutations ask here, and don't test the user themselves.
import calls
import server/backend { Staff }
import ./roles { Role }

pub fn check_owner(staff: Staff) {
  if staff.role < Role.owner.rank() { fail calls.forbidden("Only the owner can do that.") }
}
