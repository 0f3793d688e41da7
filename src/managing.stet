// What a request's writer or a visitor can do to it once it's posted.
import calls { Edit, Seen }
import server/backend { Now, Tx, User }
import server/private_rows { Private }
import ../share/consent { Consent }
import ../share/first_names
import ../share/words { Details }
import ./access { Viewer }
import ./revisions { Version, is_what_it_made }
import ./state { State, Story }

pub data Editable { details: Details, consent: Consent }

export query editable(user: User, now: Now, db: State, id: Text) -> Editable {
  viewer = access.viewer(user, now)
  request = access.request(db, viewer, id, :manage)
  Editable { details: saved_details(db, viewer, id), consent: request.consent }
}

fn saved_details(db: State, viewer: Viewer, id: Str) -> Details {
  Story { first_name, surname, text } = access.story(db, viewer, id) else panic("they manage it")
  Details { first_name, surname, story: text, contact: access.contact(db, viewer, id) else "" }
}

export mutation change(
  user: User,
  edit db: State,
  edit tx: Tx,
  id: Text,
  typed: Edit<Details>,
) -> Details {
  viewer = access.viewer(user, tx.now)
  var request = access.request(db, viewer, id, :manage)
  details = typed.over(saved_details(db, viewer, id))
  saved = access.story(db, viewer, id) else panic("they manage it")
  story = Story(details)
  check_any_new_name(db, viewer, id, saved, story)
  db.contacts.put(id, Private(id, details.contact))

  // The person agreed to the old words, and not to these.
  if not story.reads_as(saved) {
    request.ask_again()
    _ = revisions.save_next(edit db, id, request)
    spec typed_story = story
    db.stories.put(id, Private(id, story))

    // This tells the prover that it's the new words that have cost the request its consent.
    prove access.saved_story(db, id) is some(new_story) and new_story.reads_as(typed_story)
  }

  saved_details(db, viewer, id)
}

// A name that stays as it is isn't checked, so that the rest of its request can always be changed.
fn check_any_new_name(db: State, viewer: Viewer, id: Str, saved: Story, typed: Story) {
  if typed.has_name_of(saved) { return }
  _ = access.request(db, viewer, id, :rename)
  if not typed.has_first_name_of(saved) { first_names.check_new(typed.first_name) }
}

export mutation close(user: User, edit db: State, edit tx: Tx, seen: Seen<Version>) -> Version {
  spec found = old db.requests.row(seen.value.id)
  claim if succeeds {
    is_what_it_made(result, seen.value.id, found, db.requests.row(seen.value.id))
  }

  id = seen.value.id
  viewer = access.viewer(user, tx.now)
  var request = access.request(db, viewer, id, :manage)
  if not request.is_current(viewer.today) {
    fail calls.invalid("That request is already off the board.")
  }

  seen.check_unchanged(Version { id, revision: request.revision })
  request.is_closed = true
  revisions.save_next(edit db, id, request)
}

export mutation delete(user: User, edit db: State, edit tx: Tx, seen: Seen<Version>) {
  id = seen.value.id
  request = access.request(db, access.viewer(user, tx.now), id, :delete)
  seen.check_unchanged(Version { id, revision: request.revision })
  db.requests.remove(id)
  db.stories.remove(id)
  db.contacts.remove(id)
  db.sunday_words.remove(id)
  _ = db.replies.remove_range(:under(id))
  _ = db.holds.remove_range(:under(id))
  _ = db.visits.remove_range(:under(id))
  _ = db.prayers.remove_range(:under(id))
}
