// Who may see and do what. Queries and mutations get their rows from these functions, and don't
// test the user themselves. An export that takes `Staff` is for catalogers and admins alone.
import server/backend { User }
import ./roles { Role }

pub fn is_cataloger(user: User) -> Bool { user.role >= Role.cataloger.rank() }
pub fn is_admin(user: User) -> Bool { user.role >= Role.admin.rank() }
