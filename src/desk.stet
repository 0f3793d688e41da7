// Whom a pastoral visitor should ask or call, and the register of every request.
import time
import server/backend { Now, User }
import ./access { Viewer }
import ./roles { visitor_rank }
import ./shown { ShownReply, ShownVisit, Summary }
import ./state { Request, State }
import ./sundays { Day }

// A request, with what a visitor needs in order to pick up the phone.
pub data Errand {
  request: Summary,
  contact: Text,
  last_visit: ShownVisit?,
  waiting_news: List<ShownReply> = [],  // only in the list of news to check
}

// A request in its last week may also be waiting to be asked about, or have news to check.
pub data Desk {
  sunday: time.Date,
  to_ask: List<Errand>,
  to_check: List<Errand>,
  about_to_drop: List<Errand>,
  just_dropped: List<Errand>,
}

pub fn needs_asking(request: Request, today: Day) -> Bool {
  request.consent is :not_asked and request.is_current(today)
}

// Under any other consent, news couldn't be shared whatever the person said of it.
pub fn has_news_to_check(db: State, id: Str, request: Request, today: Day) -> Bool {
  claim result
    == (request.consent is :full_story
      and access.is_in_time(request, today)
      and any number: Int { db.holds.row((id, number)) == :waiting })

  request.consent is :full_story
    and request.is_current(today)
    and db.holds.keys_in(:under(id)).any(key => db.holds.get(key) == :waiting)
}

pub fn is_about_to_drop(request: Request, today: Day) -> Bool {
  // Whatever is current today and gone a week from now is listed, and nothing else is.
  claim every next_week: Day {
    if next_week == today + 7 {
      result == (request.is_current(today) and not request.is_current(next_week))
    }
  }

  request.sundays_left(today) == 1
}

// These stay on the desk for a fortnight, in case the visitor was away.
pub fn has_just_dropped(request: Request, today: Day) -> Bool {
  not request.is_closed and not request.is_current(today) and today - request.last_day() <= 14
}

export query errands(user: User, now: Now, db: State) -> Desk {
  spec today = sundays.day_of(now)
  claim succeeds == (user.role == visitor_rank)

  // Nobody waits to be asked, or reaches their last week, without being on the visitor's list.
  claim if succeeds {
    every id: Text {
      if db.requests.row(id) is some(request)
          and access.saved_story(db, id) is not none
          and access.is_in_time(request, today) {
        (request.consent is not :not_asked or result.to_ask.any(it => it.request.id == id))
          and (today + 7 <= sundays.last_sunday(request.heard_on())
            or result.about_to_drop.any(it => it.request.id == id))
      }
    }
  }

  claim if succeeds {
    every id: Text {
      if db.requests.row(id) is some(request)
          and access.saved_story(db, id) is not none
          and has_just_dropped(request, today) {
        result.just_dropped.any(it => it.request.id == id)
      }
    }
  }

  // No news waits on a story that's on the board without the visitor being told.
  claim if succeeds {
    every id: Text {
      if db.requests.row(id) is some(request)
          and access.saved_story(db, id) is not none
          and request.consent is :full_story
          and access.is_in_time(request, today)
          and (any number: Int { db.holds.row((id, number)) == :waiting }) {
        result.to_check.any(it => it.request.id == id)
      }
    }
  }

  visitor = access.visitor(user, now)
  day = visitor.today
  to_check = errands_where(db, visitor, (id, request) => has_news_to_check(db, id, request, day))
  Desk {
    sunday: sundays.date_of(sundays.coming_sunday(day)),
    to_ask: errands_where(db, visitor, (_, request) => needs_asking(request, day)),
    to_check: to_check.map(it => Errand {
      ..it,
      waiting_news: shown.waiting_news(db, visitor, it.request.id),
    }),
    about_to_drop: errands_where(db, visitor, (_, request) => is_about_to_drop(request, day)),
    just_dropped: errands_where(db, visitor, (_, request) => has_just_dropped(request, day)),
  }
}

// The oldest comes first.
fn errands_where(
  db: State,
  visitor: Viewer,
  is_wanted: pure fn(Str, Request) -> Bool,
) -> List<Errand> {
  proved require visitor.is_visitor
  claim every id: Text {
    if db.requests.row(id) is some(request)
        and access.saved_story(db, id) is not none
        and is_wanted(id, request) {
      result.any(it => it.request.id == id)
    }
  }

  wanted = access.requests(db, visitor).filter(((id, request)) => is_wanted(id, request))
  wanted.reversed().filter_map(((id, request)) => Errand {
    request: try shown.summary(db, visitor, id, request),
    contact: (access.contact(db, visitor, id) else "").trim(),
    last_visit: shown.visits(db, visitor, id).first(),
  })
}

// How many requests are waiting to be asked about, have news to check, or are about to drop off.
export query count(user: User, now: Now, db: State) -> Int {
  visitor = access.visitor(user, now)
  access.requests(db, visitor).count(((id, request)) => {
    needs_asking(request, visitor.today)
      or has_news_to_check(db, id, request, visitor.today)
      or is_about_to_drop(request, visitor.today)
  })
}

export query register(user: User, now: Now, db: State) -> List<Summary> {
  shown.summaries(db, access.visitor(user, now))
}
