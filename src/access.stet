// Who may see and do what. Queries and mutations ask here, and don't test the user themselves.
import calls
import server/backend { User }
import ./roles { Role }

pub fn check_manages(user: User) {
  if user.role < Role.staff.rank() { fail calls.forbidden("Only the secretary can do that.") }
}
