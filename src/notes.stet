// The notes that visitors keep for one another.
import calls
import server/backend { User }
import server/private_rows { Private }
import ../share/consent { Consent }
import ../share/words { Note }
import ./access
import ./shown { ShownVisit }
import ./state { Detail, State, Visit }

pub fn list(db: State, user: User, now: Moment, id: Str) -> List<ShownVisit> {
  viewer = access.viewer(user, now)
  _ = access.request(db, viewer, id, :visit)
  shown.visits(db, viewer, id)
}

// A note by itself isn't a change to the request, so the revision stays.
pub fn add(edit db: State, user: User, now: Moment, id: Str, note: Note) {
  _ = access.request(db, access.viewer(user, now), id, :visit)
  if note.is_blank() { fail calls.invalid("Write a note first.", field: "note") }
  add_line(edit db, user, now, id, note: note)
}

// Whatever a visitor records gets a line too. The caller checks that they are one.
pub fn add_line(
  edit db: State,
  visitor: User,
  now: Moment,
  id: Str,
  answer: Consent? = none,
  note: Note = "",
  detail: Detail? = none,
) {
  visit = Visit { visitor_id: visitor.id, at: now, answer, note, detail }
  db.visits.insert((id, db.visits.count_under(id)), Private(id, visit))
}
