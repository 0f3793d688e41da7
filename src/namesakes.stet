// The requests that are already there for a name. It's only a hint, since two people may share one.
import text_search
import time
import unicode
import server/backend { Now, User }
import ../share/consent { Consent }
import ../share/standing { Standing }
import ./access { Viewer }
import ./account
import ./shown
import ./state { State }
import ./sundays

const most_listed = 5

pub data Namesake {
  key id: Text,
  name: Text,
  writer: Text,
  posted_on: time.Date,
  consent: Consent,
  standing: Standing,
}

pub data Namesakes { listed: List<Namesake>, more: Int }

// This is asked as a name is typed, so it takes any text, and refuses none.
export query of_name(
  user: User,
  now: Now,
  db: State,
  first_name: Text,
  surname: Text,
) -> Namesakes {
  first_few(matching(db, access.viewer(user, now), Name(first_name, surname)))
}

// The other requests for this one's name.
export query of_request(user: User, now: Now, db: State, id: Text) -> Namesakes {
  viewer = access.viewer(user, now)
  _ = access.request(db, viewer, id, :read)
  story = access.story(db, viewer, id) else panic("they may read it")
  first_few(matching(db, viewer, Name(story.first_name, story.surname)).filter(it => it.id != id))
}

// A name without its capitals, its accents or the spaces round it.
data Name { first: Text, last: Text }

fn Name.new(first_name: Str, surname: Str) -> Name {
  Name { first: plain(first_name), last: plain(surname) }
}

fn plain(word: Str) -> Text { Text(unicode.trim(text_search.fold(word))) }

fn Name.matches(self, other: Name) -> Bool {
  not @first.is_empty()
    and @first == other.first
    and (@last == other.last or @last.is_empty() or other.last.is_empty())
}

// The newest comes first. This leaves out a request whose first name alone is shared, since a match
// would give away its surname.
fn matching(db: State, viewer: Viewer, name: Name) -> List<Namesake> {
  access.requests(db, viewer).filter_map(((id, request)) => {
    story = try access.story(db, viewer, id)
    if not name.matches(Name(story.first_name, story.surname)) { return none }
    Namesake {
      id,
      name: story.full_name(),
      writer: account.name_of(db, request.writer_id),
      posted_on: sundays.date_at(request.posted_at),
      consent: request.consent,
      standing: shown.standing_of(request, viewer.today),
    }
  })
}

// Current requests go before past ones, and otherwise keep their order.
fn first_few(found: [Namesake]) -> Namesakes {
  var listed = found.sorted_by(it => not it.standing.is_current())
  listed.truncate(most_listed)
  more = found.size - listed.size
  Namesakes { listed, more }
}
