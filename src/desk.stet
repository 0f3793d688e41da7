// Whom a pastoral visitor should ask or call, and the register of every request.
import time
import server/backend { Now, User }
import ./access { Viewer }
import ./shown { Summary }
import ./state { Request, State }
import ./sundays { Day }
import ./visiting { ShownVisit }

// A request, with what a visitor needs in order to pick up the phone.
pub data Errand { request: Summary, contact: Text, last_visit: ShownVisit? }

// A request that nobody has asked about by its last week is in both of the first two lists.
pub data Desk {
  sunday: time.Date,
  to_ask: List<Errand>,
  about_to_drop: List<Errand>,
  just_dropped: List<Errand>,
}

pub fn needs_asking(request: Request, today: Day) -> Bool {
  request.consent is :not_asked and request.is_current(today)
}

pub fn is_about_to_drop(request: Request, today: Day) -> Bool {
  // Whatever is current today and gone a week from now is listed, and nothing else is.
  claim every next_week: Day {
    if next_week == today + 7 {
      result == (request.is_current(today) and not request.is_current(next_week))
    }
  }

  request.sundays_left(today) == 1
}

// These stay on the desk for a fortnight, in case the visitor was away.
pub fn has_just_dropped(request: Request, today: Day) -> Bool {
  not request.is_closed and not request.is_current(today) and today - request.last_day() <= 14
}

export query errands(user: User, now: Now, db: State) -> Desk {
  spec today = sundays.day_of(now)
  claim succeeds == (user.role == 1)

  // Nobody waits to be asked, or reaches their last week, without being on the visitor's list.
  claim if succeeds {
    every id: Text {
      if db.requests.row(id) is some(request)
          and access.saved_story(db, id) is not none
          and access.is_in_time(request, today) {
        (request.consent is not :not_asked or result.to_ask.any(it => it.request.id == id))
          and (today + 7 <= sundays.last_sunday(request.heard_on())
            or result.about_to_drop.any(it => it.request.id == id))
      }
    }
  }

  claim if succeeds {
    every id: Text {
      if db.requests.row(id) is some(request)
          and access.saved_story(db, id) is not none
          and has_just_dropped(request, today) {
        result.just_dropped.any(it => it.request.id == id)
      }
    }
  }

  visitor = access.visitor(user, now)
  Desk {
    sunday: sundays.date_of(sundays.coming_sunday(visitor.today)),
    to_ask: errands_where(db, visitor, needs_asking),
    about_to_drop: errands_where(db, visitor, is_about_to_drop),
    just_dropped: errands_where(db, visitor, has_just_dropped),
  }
}

// The oldest comes first.
fn errands_where(
  db: State,
  visitor: Viewer,
  is_wanted: pure fn(Request, Day) -> Bool,
) -> List<Errand> {
  proved require visitor.is_visitor
  claim every id: Text {
    if db.requests.row(id) is some(request)
        and access.saved_story(db, id) is not none
        and is_wanted(request, visitor.today) {
      result.any(it => it.request.id == id)
    }
  }

  wanted = access.requests(db, visitor).filter(((_, request)) => is_wanted(request, visitor.today))
  wanted.reversed().filter_map(((id, request)) => Errand {
    request: try shown.summary(db, visitor, id, request),
    contact: (access.contact(db, visitor, id) else "").trim(),
    last_visit: visiting.shown_visits(db, visitor, id).first(),
  })
}

// How many requests are waiting to be asked about, or are about to drop off.
export query count(user: User, now: Now, db: State) -> Int {
  visitor = access.visitor(user, now)
  access.requests(db, visitor).count(((_, request)) => {
    needs_asking(request, visitor.today) or is_about_to_drop(request, visitor.today)
  })
}

export query register(user: User, now: Now, db: State) -> List<Summary> {
  shown.summaries(db, access.visitor(user, now))
}
