// The pastoral visitor's work.
import calls { Seen }
import server/backend { Now, User }
import ../share/consent { Consent }
import ./access
import ./shown { Version }
import ./state { State }

export mutation record_consent(
  user: User,
  now: Now,
  edit db: State,
  seen: Seen<Version>,
  answer: Consent,
) {
  id = seen.value.id
  viewer = access.viewer(user, now)
  var request = access.request(db, viewer, id, :visit)
  if not request.is_current(viewer.today) {
    fail calls.invalid("This request is off the board. Share news first, to bring it back.")
  }

  if answer is :not_asked {
    fail calls.invalid("Choose what they said.", field: "answer")
  }

  // Consent is for what the visitor had in front of them. But a "no" can't share anything, so it
  // never has to wait.
  if answer.is_shared() {
    seen.check_unchanged(Version { id, revision: request.revision }, message: changed_meanwhile)
  }

  request.consent = answer
  request.revision += 1
  db.requests.put(id, request)
}

const changed_meanwhile = "This request has just changed. Please read it again before you share it."
