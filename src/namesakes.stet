// The requests that are already there for a name. It's only a hint, since two people may share one.
import text_search
import time
import server/backend { Now, User }
import ../share/consent { Consent }
import ../share/standing { Standing }
import ../share/words { trim_any_space }
import ./access { Viewer }
import ./account
import ./shown
import ./state { Request, State }
import ./sundays

const most_listed = 5

pub data Namesake {
  key id: Text,
  name: Text,
  writer: Text,
  posted_on: time.Date,
  consent: Consent,
  standing: Standing,
}

pub data Namesakes { listed: List<Namesake>, more: Int }

// This is asked as a name is typed, so it takes any text, and refuses none.
export query of_name(
  user: User,
  now: Now,
  db: State,
  first_name: Text,
  surname: Text,
) -> Namesakes {
  spec viewer = access.viewer(user, now)
  claim succeeds and result.listed.size <= 5 and (result.more == 0 or result.listed.size == 5)
  claim succeeds and every told in result.listed {
    is_namesake(db, viewer, told.id, first_name, surname) and is_its_own(db, told)
  }

  // None is left out without the reader being told that there are more.
  claim succeeds and every id: Text {
    if result.more == 0 and is_namesake(db, viewer, id, first_name, surname) {
      result.listed.any(it => it.id == id)
    }
  }

  first_few(matching(db, access.viewer(user, now), first_name, surname))
}

// The other requests for this one's name.
export query of_request(user: User, now: Now, db: State, id: Text) -> Namesakes {
  spec reader = access.viewer(user, now)
  claim succeeds == (db.requests.row(id) is some(it) and access.may_know_story(reader, it))
  claim if succeeds {
    result.listed.size <= 5 and (result.more == 0 or result.listed.size == 5)
  }

  claim if succeeds {
    access.saved_story(db, id) is some(own) and every told in result.listed {
      told.id != id
        and is_namesake(db, reader, told.id, own.first_name, own.surname)
        and is_its_own(db, told)
    }
  }

  claim if succeeds and result.more == 0 {
    access.saved_story(db, id) is some(own) and every other: Text {
      if other != id and is_namesake(db, reader, other, own.first_name, own.surname) {
        result.listed.any(it => it.id == other)
      }
    }
  }

  viewer = access.viewer(user, now)
  _ = access.request(db, viewer, id, :read)
  story = access.story(db, viewer, id) else panic("they may read it")
  found = matching(db, viewer, story.first_name, story.surname)
  first_few(found.filter(it => it.id != id))
}

// Which requests the hint is for, as README.md says under "Which names match". This is for the
// claims, and shares no code with `Name`, so that one slip can't change both.
spec fn is_namesake(db: State, viewer: Viewer, id: Str, first_name: Str, surname: Str) -> Bool {
  db.requests.row(id) is some(request)
    and access.may_know_story(viewer, request)
    and access.saved_story(db, id) is some(story)
    and not is_blank(first_name)
    and is_alike(first_name, story.first_name)
    and (is_alike(surname, story.surname) or is_blank(surname) or is_blank(story.surname))
}

spec fn is_alike(a: Str, b: Str) -> Bool {
  trim_any_space(text_search.fold(a)) == trim_any_space(text_search.fold(b))
}

spec fn is_blank(word: Str) -> Bool { trim_any_space(text_search.fold(word)).is_empty() }

spec fn is_its_own(db: State, told: Namesake) -> Bool {
  access.saved_story(db, told.id)?.full_name() == told.name
    and db.requests.row(told.id)?.consent == told.consent
}

// A name without its capitals, its accents or the spaces round it.
data Name { first: Text, last: Text }

fn Name.new(first_name: Str, surname: Str) -> Name {
  Name { first: plain(first_name), last: plain(surname) }
}

fn plain(word: Str) -> Text { Text(trim_any_space(text_search.fold(word))) }

fn Name.matches(self, other: Name) -> Bool {
  not @first.is_empty()
    and @first == other.first
    and (@last == other.last or @last.is_empty() or other.last.is_empty())
}

// The newest comes first.
fn matching(db: State, viewer: Viewer, first_name: Str, surname: Str) -> List<Namesake> {
  claim every told in result {
    is_namesake(db, viewer, told.id, first_name, surname) and is_its_own(db, told)
  }

  claim every id: Text {
    if is_namesake(db, viewer, id, first_name, surname) { result.any(it => it.id == id) }
  }

  name = Name(first_name, surname)

  // The stories are read in a `map`, since secrets.stet's proof can't follow them through a filter.
  known = access.requests(db, viewer)
  known.map(((id, request)) => namesake(db, viewer, name, id, request)).filter_map(it => it)
}

// This leaves out a request whose first name alone is shared, since a match would give away its
// surname.
fn namesake(db: State, viewer: Viewer, name: Name, id: Str, request: Request) -> Namesake? {
  story = try access.story(db, viewer, id)
  if not name.matches(Name(story.first_name, story.surname)) { return none }
  Namesake {
    id,
    name: story.full_name(),
    writer: account.name_of(db, request.writer_id),
    posted_on: sundays.date_at(request.posted_at),
    consent: request.consent,
    standing: shown.standing_of(request, viewer.today),
  }
}

// Current requests go before past ones, and otherwise keep their order.
fn first_few(found: [Namesake]) -> Namesakes {
  claim result.listed.size == min(found.size, 5) and result.listed.size + result.more == found.size
  claim every told in result.listed { found.has(told) }
  claim result.more > 0 or every told in found { result.listed.has(told) }

  var listed = found.sorted_by(it => not it.standing.is_current())
  listed.truncate(most_listed)
  more = found.size - listed.size
  Namesakes { listed, more }
}
