// A request as the page is given it. These types are kept apart from the saved ones, so that a
// field that's saved is never sent by accident.
import time
import ../share/consent { Consent }
import ../share/standing { Standing }
import ./access { Viewer }
import ./account
import ./state { Request, State }
import ./sundays

// For someone who may read the whole story.
pub data Summary {
  key id: Text,
  first_name: Text,
  name: Text,
  story: Text,
  writer: Text,
  posted_on: time.Date,
  consent: Consent,
  standing: Standing,
}

// Returns none if the viewer may not read the story.
pub fn summary(db: State, viewer: Viewer, id: Str, request: Request) -> Summary? {
  story = try access.story(db, viewer, id)
  Summary {
    id,
    first_name: story.first_name.trim(),
    name: story.full_name(),
    story: story.text.trim(),
    writer: account.name_of(db, request.writer_id),
    posted_on: sundays.date_at(request.posted_at),
    consent: request.consent,
    standing: Standing {
      sundays_left: sundays.left(request.heard_on(), viewer.today),
      last_sunday: sundays.date_of(sundays.last_sunday(request.heard_on())),
    },
  }
}

// Every request whose story the viewer may read, newest first.
pub fn summaries(db: State, viewer: Viewer) -> List<Summary> {
  access.requests(db, viewer).filter_map(((id, request)) => summary(db, viewer, id, request))
}

// What a decision about a request is made on. If the revision has moved on, so has the request.
pub data Version { id: Text, revision: Int }
