// Who may see and do what. Queries and mutations get their rows from these functions, and don't
// test the user themselves.
import server/backend { User }
import server/private_rows
import ./roles
import ./state { Request, State, Story }

// Who is looking. Only this module can make one.
pub check Viewer { id: Text, is_visitor: Bool }

pub fn viewer(user: User) -> Viewer {
  Viewer { id: user.id, is_visitor: roles.is_visitor(user.role) }
}

// The viewer's own requests, with their ids.
pub fn own_requests(db: State, viewer: Viewer) -> List<(Text, Request)> {
  db.requests.all().to_list().filter(((_, request)) => request.writer_id == viewer.id)
}

pub fn story(db: State, viewer: Viewer, id: Str) -> Story? {
  request = try db.requests.get(id)
  if request.writer_id != viewer.id and not viewer.is_visitor { return none }
  (try db.stories.get(id)).read(private_rows.read_as(id))
}
