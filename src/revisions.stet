// Each change to a request raises its revision, which is how a screen that's out of date is
// noticed.
import calls { Seen }
import ./state { Request, State }

// What a decision about a request is made on. If the revision has moved on, so has the request.
pub data Version { id: Text, revision: Int }

// Whatever a visitor shares is for the request as they had it in front of them.
pub fn check_before_sharing(seen: Seen<Version>, request: Request) {
  saved = Version { id: seen.value.id, revision: request.revision }
  seen.check_unchanged(saved, message: changed_meanwhile)
}

pub const changed_meanwhile = "This request has changed. Please read it again before you share it."

// Saves a request at its next revision, after any change to it, its story, its replies or its words
// for Sunday. Those words go with the "Full story" that they were agreed under, so that a later one
// can't bring them back.
pub fn save_next(edit db: State, id: Str, take request: Request) -> Version {
  revision = request.revision + 1
  if request.consent is not :full_story { db.sunday_words.remove(id) }
  db.requests.put(id, Request { ..request, revision })
  Version { id, revision }
}

// A mutation on a request's screen returns the version that it made, or none if it changed nothing.
// That's how the screen tells its own changes from other people's.
pub spec fn is_what_it_made(made: Version?, id: Str, before: Request?, after: Request?) -> Bool {
  (some(was), some(saved)) = (before, after) else return false
  version = made else return saved.revision == was.revision
  version.id == id and version.revision == saved.revision and saved.revision == was.revision + 1
}
