// A request as the page is given it. These types are kept apart from the saved ones, so that a
// field that's saved is never sent by accident.
import time
import ../share/consent { Consent, Hold, NewsRule, Verdict }
import ../share/standing { Standing }
import ../share/words { ReplyKind }
import ./access { Viewer }
import ./account
import ./invariants { news_at }
import ./rules
import ./state { Detail, Request, State }
import ./sundays { Day }

// For someone who may read the whole story.
pub data Summary {
  key id: Text,
  first_name: Text,
  name: Text,
  story: Text,
  sunday_words: Text?,
  writer: Text,
  posted_on: time.Date,
  consent: Consent,
  news_rule: NewsRule,
  standing: Standing,
  latest_news: ShownReply?,  // of the news that's shared, whoever is looking
  reply_count: Int,
  prayed_count: Int,  // this week
}

// Returns none if the viewer may not read the story.
pub fn summary(db: State, viewer: Viewer, id: Str, request: Request) -> Summary? {
  story = try access.story(db, viewer, id)
  this_week = sundays.coming_sunday(viewer.today)
  Summary {
    id,
    first_name: story.first_name.trim(),
    name: story.full_name(),
    story: story.text.trim(),
    sunday_words: access.sunday_words(db, viewer, id),
    writer: account.name_of(db, request.writer_id),
    posted_on: sundays.date_at(request.posted_at),
    consent: request.consent,
    news_rule: request.news_rule,
    standing: standing_of(request, viewer.today),
    latest_news: latest_shared_news(db, viewer, id, request),
    reply_count: reply_count(db, viewer, id),
    prayed_count: db.prayers.all().under(id).values().count(it => it == this_week),
  }
}

pub fn standing_of(request: Request, today: Day) -> Standing {
  Standing {
    sundays_left: request.sundays_left(today),
    last_sunday: sundays.date_of(sundays.last_sunday(request.heard_on())),
    is_closed: request.is_closed,
  }
}

// Either it's the request's latest news, or all the news after it is waiting or private.
pub spec fn is_latest_shared(db: State, id: Str, number: Int) -> Bool {
  latest = db.requests.row(id)?.latest_news else return false
  if db.holds.row((id, latest.number)) is none { return number == latest.number }
  news_at(db, id, number) is not none and every later: Int {
    later <= number or news_at(db, id, later) is none or db.holds.row((id, later)) is not none
  }
}

fn latest_shared_news(db: State, viewer: Viewer, id: Str, request: Request) -> ShownReply? {
  claim if result is some(news) and db.requests.row(id) == request {
    is_latest_shared(db, id, news.number)
  }

  claim if result is some(news) {
    db.holds.row((id, news.number)) is none
      and db.replies.row((id, news.number)) is some(stored)
      and rules.opened(id, stored) is some(saved)
      and news.text == saved.text.trim()
  }

  latest = try request.latest_news
  if not db.holds.has((id, latest.number)) { return reply(db, viewer, id, latest.number) }

  for (_, number) in reverse db.replies.keys_in(:under(id)) {
    if not db.holds.has((id, number)) and access.reply(db, viewer, id, number)?.kind == :news {
      return reply(db, viewer, id, number)
    }
  }

  none
}

// News that's held back from the viewer isn't counted.
fn reply_count(db: State, viewer: Viewer, id: Str) -> Int {
  held = db.holds.keys_in(:under(id))
  db.replies.count_under(id) - held.count(key => access.reply(db, viewer, id, key.1) is none)
}

// Every request whose story the viewer may read, newest first.
pub fn summaries(db: State, viewer: Viewer) -> List<Summary> {
  access.requests(db, viewer).filter_map(((id, request)) => summary(db, viewer, id, request))
}

pub data ShownReply {
  key number: Int,
  kind: ReplyKind,
  author: Text,
  text: Text,
  written_on: time.Date,
  hold: Hold?,
  may_remove: Bool,
}

fn reply(db: State, viewer: Viewer, id: Str, number: Int) -> ShownReply? {
  saved = try access.reply(db, viewer, id, number)
  ShownReply {
    number,
    kind: saved.kind,
    author: account.name_of(db, saved.author_id),
    text: saved.text.trim(),
    written_on: sundays.date_at(saved.at),
    hold: db.holds.get((id, number)),
    may_remove: access.may_remove(viewer, saved),
  }
}

// The oldest comes first.
pub fn replies(db: State, viewer: Viewer, id: Str) -> List<ShownReply> {
  db.replies.all().under(id).keys().filter_map(((_, number)) => reply(db, viewer, id, number))
}

pub fn waiting_news(db: State, viewer: Viewer, id: Str) -> List<ShownReply> {
  waiting = db.holds.keys_in(:under(id)).filter(key => db.holds.get(key) == :waiting)
  waiting.filter_map(((_, number)) => reply(db, viewer, id, number))
}

pub data ShownVisit {
  key number: Int,
  visitor: Text,
  made_on: time.Date,
  answer: Consent?,
  note: Text,
  detail: ShownDetail?,
}

pub type ShownDetail =
  | news_rule(NewsRule)
  | decision(verdict: Verdict, author: Text, written_on: time.Date)
  | new_words
  | no_words

// The visitors' notes. The newest comes first.
pub fn visits(db: State, viewer: Viewer, id: Str) -> List<ShownVisit> {
  access.visits(db, viewer, id).map(((number, visit)) => ShownVisit {
    number,
    visitor: account.name_of(db, visit.visitor_id),
    made_on: sundays.date_at(visit.at),
    answer: visit.answer,
    note: visit.note.trim(),
    detail: visit.detail.map(detail => shown_detail(db, detail)),
  })
}

fn shown_detail(db: State, detail: Detail) -> ShownDetail {
  match detail {
    :news_rule(rule) => :news_rule(rule)
    :decision(it) =>
      :decision(it.verdict, account.name_of(db, it.author_id), sundays.date_at(it.news.at))
    :new_words => :new_words
    :no_words => :no_words
  }
}
