// A member's quiet "I've prayed". It lasts until Sunday is over, and others only get a count.
import server/backend { Now, Tx, User }
import ./access
import ./roles { visitor_rank }
import ./state { State }
import ./sundays

export mutation set_prayed(user: User, edit db: State, edit tx: Tx, id: Text, has_prayed: Bool) {
  viewer = access.viewer(user, tx.now)
  _ = access.request(db, viewer, id, :pray)
  if has_prayed {
    db.prayers.put((id, user.id), sundays.coming_sunday(viewer.today))
  } else {
    db.prayers.remove((id, user.id))
  }
}

// The ids of the requests that this member has prayed for this week.
export query mine(user: User, now: Now, db: State) -> List<Text> {
  spec today = sundays.day_of(now)
  claim succeeds and every id in result {
    db.prayers.row((id, user.id)) is not none
      and db.requests.row(id) is some(request)
      and (user.role == visitor_rank
        or request.writer_id == user.id
        or (request.consent.is_shared() and access.is_in_time(request, today)))
  }

  viewer = access.viewer(user, now)
  this_week = sundays.coming_sunday(viewer.today)
  ids = access.requests(db, viewer).map(((id, _)) => id)
  ids.filter(id => db.prayers.get((id, user.id)) == this_week).sorted()
}
