// Recording words that the person has agreed may be read on Sunday in place of their story.
import calls { Seen }
import server/backend { User }
import server/private_rows { Private }
import ../share/words { SundayWords, trim_any_space }
import ./access
import ./notes
import ./revisions { Version }
import ./state { State }

// Returns none if they're the words that it already has.
pub fn save(
  edit db: State,
  user: User,
  now: Moment,
  seen: Seen<Version>,
  words: SundayWords,
) -> Version? {
  id = seen.value.id
  viewer = access.viewer(user, now)
  request = access.request(db, viewer, id, :visit)
  if access.readers(request, now) is not :every_member {
    fail calls.invalid("Words for Sunday are only for a full story that's on the board.")
  }

  revisions.check_before_sharing(seen, request)
  agreed: SundayWords? = if words.is_blank() { none } else { trim_any_space(words) }
  if agreed == access.sunday_words(db, viewer, id) { return none }
  if agreed is some(it) {
    db.sunday_words.put(id, Private(id, it))
    notes.add_line(edit db, user, now, id, detail: :new_words)
  } else {
    db.sunday_words.remove(id)
    notes.add_line(edit db, user, now, id, detail: :no_words)
  }

  revisions.save_next(edit db, id, request)
}
