// Recording whether the person is happy for one piece of news to be shared.
import calls { Seen }
import server/backend { User }
import ../share/consent { Verdict }
import ./access { Viewer }
import ./notes
import ./revisions { Version }
import ./state { Decision, Detail, News, State }

pub fn share(edit db: State, user: User, now: Moment, seen: Seen<Version>, number: Int) -> Version {
  id = seen.value.id
  viewer = access.viewer(user, now)
  request = access.request(db, viewer, id, :visit)
  if access.readers(request, now) is not :every_member {
    fail calls.invalid("News can only be shared while the full story is on the board.")
  }

  revisions.check_before_sharing(seen, request)
  detail = decision(db, viewer, id, number, :share)
  db.holds.remove((id, number))
  notes.add_line(edit db, user, now, id, detail: detail)
  revisions.save_next(edit db, id, request)
}

pub fn keep_private(edit db: State, user: User, now: Moment, id: Str, number: Int) -> Version {
  viewer = access.viewer(user, now)
  request = access.request(db, viewer, id, :visit)
  detail = decision(db, viewer, id, number, :keep_private)
  db.holds.put((id, number), :kept_private)
  notes.add_line(edit db, user, now, id, detail: detail)
  revisions.save_next(edit db, id, request)
}

// Fails unless that reply is news, and is still there.
fn decision(db: State, visitor: Viewer, id: Str, number: Int, verdict: Verdict) -> Detail {
  reply =
    access.reply(db, visitor, id, number) else fail calls.invalid("That news has been removed.")
  if reply.kind is not :news { fail calls.invalid("That's encouragement, and not news.") }
  :decision(Decision { news: News { number, at: reply.at }, author_id: reply.author_id, verdict })
}
