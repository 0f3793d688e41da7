// Who may see and do what. Queries and mutations get their rows from these functions, and don't
// test the user themselves.
import calls
import server/backend { User }
import server/private_rows
import ../share/consent { Consent }
import ../share/words { Contact, SundayWords }
import ./invariants { news_at }
import ./roles { visitor_rank }
import ./rules
import ./state { News, Reply, Request, State, Story, Visit }
import ./sundays { Day }

// Who is looking, and when. Only this module can make one.
pub check Viewer { member_id: Text?, pub readonly is_visitor: Bool, pub readonly today: Day }

pub fn viewer(user: User, now: Moment) -> Viewer {
  // A steward outranks a visitor, but isn't one.
  claim result.member_id == user.id and result.is_visitor == (user.role == visitor_rank)
  claim result.today == sundays.day_of(now)

  Viewer { member_id: user.id, is_visitor: roles.is_visitor(user.role), today: sundays.day_of(now) }
}

// The same, for what's only for visitors.
pub fn visitor(user: User, now: Moment) -> Viewer {
  if not roles.is_visitor(user.role) { fail calls.forbidden("That's only for pastoral visitors.") }
  viewer(user, now)
}

// The chapel as a whole, which has written nothing and isn't a visitor.
pub fn congregation(now: Moment) -> Viewer {
  claim result.member_id is none and not result.is_visitor
  claim result.today == sundays.day_of(now)

  Viewer { member_id: none, is_visitor: false, today: sundays.day_of(now) }
}

pub fn Viewer.wrote(self, request: Request) -> Bool { @member_id == request.writer_id }

// ## How much of a request someone sees

pub type Sight = nothing | first_name | full_story | everything

pub fn sight(viewer: Viewer, request: Request) -> Sight {
  claim (result is :everything) == is_trusted(viewer, request)
  claim (result is :full_story | :everything) == may_know_story(viewer, request)
  claim (result is not :nothing) == may_know_name(viewer, request)

  if viewer.is_visitor or viewer.wrote(request) { return :everything }
  if not request.is_current(viewer.today) { return :nothing }
  match request.consent {
    :full_story => :full_story
    :first_name => :first_name
    :not_asked | :nothing => :nothing
  }
}

// Who can read a request's story and its replies.
pub type Readers = writer_and_visitors | every_member

pub fn readers(request: Request, now: Moment) -> Readers {
  claim (result is :every_member)
    == (request.consent is :full_story and is_in_time(request, sundays.day_of(now)))

  if sight(congregation(now), request) is :full_story {
    :every_member
  } else {
    :writer_and_visitors
  }
}

// These say the same again in the brief's terms, for the claims. They share no code with
// `sight`, so that one slip can't change both.
spec fn is_trusted(viewer: Viewer, request: Request) -> Bool {
  viewer.is_visitor or viewer.member_id == request.writer_id
}

pub spec fn is_in_time(request: Request, today: Day) -> Bool {
  heard_at = if request.latest_news is some(news) { news.at } else { request.posted_at }
  not request.is_closed and today <= sundays.last_sunday(sundays.day_of(heard_at))
}

pub spec fn may_know_story(viewer: Viewer, request: Request) -> Bool {
  is_trusted(viewer, request)
    or (request.consent is :full_story and is_in_time(request, viewer.today))
}

pub spec fn may_know_name(viewer: Viewer, request: Request) -> Bool {
  may_know_story(viewer, request)
    or (request.consent is :first_name and is_in_time(request, viewer.today))
}

// ## What they may do with it

// Whoever may read a story may reply to it.
pub type Action = pray | read | manage | rename | delete | visit

// Returns why someone who can see a request may not do `action` to it, or none if they may. The
// first row that matches wins.
table refusal(action: Action, seen: Sight, consent: Consent, is_visitor: Bool) -> Str? {
  _                             | _                          | _        | true => none
  :pray                         | _                          | _        | _    => none
  :visit                        | _                          | _        | _    => "Only a pastoral visitor can do that."
  :delete                       | :everything                | :nothing | _    => "They'd rather that nothing were shared, so ask a pastoral visitor to delete this."
  :rename                       | :everything                | :nothing | _    => "They'd rather that nothing were shared, so ask a pastoral visitor to change the name."
  :manage or :rename or :delete | :everything                | _        | _    => none
  :manage or :rename or :delete | _                          | _        | _    => "Only its writer or a pastoral visitor can do that."
  :read                         | :full_story or :everything | _        | _    => none
  :read                         | _                          | _        | _    => "Only a first name is shared for that request."
}

// The page asks this too, so it offers only what the server would allow.
pub fn may(viewer: Viewer, request: Request, action: Action) -> Bool {
  seen = sight(viewer, request)
  seen is not :nothing and refusal(action, seen, request.consent, viewer.is_visitor) is none
}

// A hidden request is refused in the same words as one that never was.
const not_here = "That request isn't on the board."

// Returns the request if the viewer may do `action` to it. Otherwise the page shows why not.
pub fn request(db: State, viewer: Viewer, id: Str, action: Action) -> Request {
  claim succeeds
    == (db.requests.row(id) is some(it) and match action {
      :pray => may_know_name(viewer, it)
      :read => may_know_story(viewer, it)
      :manage => is_trusted(viewer, it)
      :rename | :delete =>
        viewer.is_visitor or (is_trusted(viewer, it) and it.consent is not :nothing)
      :visit => viewer.is_visitor
    })

  saved = db.requests.get(id) else fail calls.not_found(not_here)
  seen = sight(viewer, saved)
  if seen is :nothing { fail calls.not_found(not_here) }
  if refusal(action, seen, saved.consent, viewer.is_visitor) is some(reason) {
    fail calls.forbidden(reason)
  }

  saved
}

pub fn may_remove(viewer: Viewer, reply: Reply) -> Bool {
  viewer.is_visitor or viewer.member_id == reply.author_id
}

pub fn check_may_remove(viewer: Viewer, reply: Reply) {
  if not may_remove(viewer, reply) {
    fail calls.forbidden("Only its author or a pastoral visitor can remove a reply.")
  }
}

// The requests that the viewer may know of, with their ids, newest first.
pub fn requests(db: State, viewer: Viewer) -> List<(Text, Request)> {
  claim every (id, saved) in result {
    db.requests.row(id) == saved and may_know_name(viewer, saved)
  }

  claim every id: Text {
    if db.requests.row(id) is some(saved) and may_know_name(viewer, saved) {
      result.any(it => it.0 == id)
    }
  }

  known = db.requests.all().to_list().filter(((_, saved)) => sight(viewer, saved) is not :nothing)
  known.sorted_by(((_, saved)) => saved.posted_at).reversed()
}

// ## Looking inside the private rows

pub spec fn saved_story(db: State, id: Str) -> Story? { rules.opened(id, try db.stories.row(id)) }

pub fn first_name(db: State, viewer: Viewer, id: Str) -> Text? {
  claim if result is not none {
    db.requests.row(id) is some(it) and may_know_name(viewer, it)
  }

  if sight(viewer, try db.requests.get(id)) is :nothing { return none }
  stored = try db.stories.get(id)
  Text((try stored.read(private_rows.read_as(id))).first_name.trim())
}

pub fn story(db: State, viewer: Viewer, id: Str) -> Story? {
  claim if result is not none {
    db.requests.row(id) is some(it) and may_know_story(viewer, it)
  }

  if sight(viewer, try db.requests.get(id)) is :nothing | :first_name { return none }
  (try db.stories.get(id)).read(private_rows.read_as(id))
}

pub spec fn saved_words(db: State, id: Str) -> SundayWords? {
  rules.opened(id, try db.sunday_words.row(id))
}

pub fn sunday_words(db: State, viewer: Viewer, id: Str) -> SundayWords? {
  claim if result is not none {
    db.requests.row(id) is some(it) and may_know_story(viewer, it)
  }

  stored = try db.sunday_words.get(id)
  if sight(viewer, try db.requests.get(id)) is :nothing | :first_name { return none }
  stored.read(private_rows.read_as(id))
}

pub fn contact(db: State, viewer: Viewer, id: Str) -> Contact? {
  claim if result is not none { db.requests.row(id) is some(it) and is_trusted(viewer, it) }

  if sight(viewer, try db.requests.get(id)) is not :everything { return none }
  (try db.contacts.get(id)).read(private_rows.read_as(id))
}

// Returns none for news that's held back from the viewer, as for a reply that never was.
pub fn reply(db: State, viewer: Viewer, id: Str, number: Int) -> Reply? {
  claim if result is some(found) {
    db.requests.row(id) is some(it)
      and may_know_story(viewer, it)
      and (db.holds.row((id, number)) is none
        or is_trusted(viewer, it)
        or viewer.member_id == found.author_id)
  }

  seen = sight(viewer, try db.requests.get(id))
  if seen is :nothing | :first_name { return none }
  saved = try (try db.replies.get((id, number))).read(private_rows.read_as(id))
  is_hidden =
    db.holds.has((id, number)) and seen is not :everything and viewer.member_id != saved.author_id
  if is_hidden { none } else { saved }
}

// What the Sundays are counted from. That may be news that's held back from the viewer, so this
// gives neither its words nor its author.
pub fn latest_news(db: State, viewer: Viewer, id: Str) -> News? {
  proved require db.requests.row(id) is some(it) and may_know_story(viewer, it)
  claim if result is some(latest) { news_at(db, id, latest.number) == latest.at }
  claim every number: Int {
    news_at(db, id, number) is none or (result is some(latest) and number <= latest.number)
  }

  reader = private_rows.read_as(id)
  for key in reverse db.replies.keys_in(:under(id)) {
    if db.replies.get(key) is some(stored)
        and stored.read(reader) is some(saved)
        and saved.kind is :news {
      return News { number: key.1, at: saved.at }
    }
  }

  none
}

// The visitors' notes on a request, with their numbers, newest first.
pub fn visits(db: State, viewer: Viewer, id: Str) -> List<(Int, Visit)> {
  claim viewer.is_visitor or result.is_empty()

  if not viewer.is_visitor { return [] }
  reader = private_rows.read_as(id)
  rows = db.visits.all().under(id).reversed().to_list()
  rows.filter_map((((_, number), stored)) => (number, copy try stored.read(reader)))
}
