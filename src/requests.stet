// Posting a request, and reading one.
import codec
import server/backend { After, Now, Tx, User }
import server/private_rows { Private }
import ../share/first_names { has_a_letter_and_no_filler }
import ../share/words { Details, trim_any_space }
import ./access { Readers }
import ./revisions { Version }
import ./roles { visitor_rank }
import ./rules
import ./shown { ShownReply, Summary }
import ./state { Request, State, Story }

// Returns the request's id. That's random, since the gaps between counted ids would tell a member
// how many requests are hidden from them.
export mutation post(_user: User, details: Details) -> After<Posting, Text> {
  After(Posting { id: codec.hex(Random.bytes(12)), details })
}

data Posting { id: Text, details: Details }

Posting is backend.Change {
  fn save(self, user: User, edit db: State, edit tx: Tx) -> Text {
    claim succeeds == has_a_letter_and_no_filler(trim_any_space(@details.first_name))

    // The contact details don't get into the story, where members might read them.
    claim if succeeds {
      access.saved_story(db, result) is some(story)
        and story.first_name == trim_any_space(@details.first_name)
        and story.surname == trim_any_space(@details.surname)
        and story.text == trim_any_space(@details.story)
    }

    first_names.check_new(trim_any_space(@details.first_name))
    db.requests.insert(@id, Request { writer_id: user.id, posted_at: tx.now })
    db.stories.insert(@id, Private(@id, Story(@details)))
    db.contacts.insert(@id, Private(@id, @details.contact))
    @id
  }
}

export query mine(user: User, now: Now, db: State) -> List<Summary> {
  claim succeeds and every own in result { db.requests.row(own.id)?.writer_id == user.id }

  viewer = access.viewer(user, now)
  written = access.requests(db, viewer).filter(((_, request)) => viewer.wrote(request))
  written.filter_map(((id, request)) => shown.summary(db, viewer, id, request))
}

// All that's on a request's own screen.
pub data Thread {
  request: Summary,
  replies: List<ShownReply>,
  readers: Readers,
  version: Version,
  contact: Text?,
  may_manage: Bool,
  may_delete: Bool,
  may_visit: Bool,
}

export query thread(user: User, now: Now, db: State, id: Text) -> Thread {
  // Nobody else is sent news that's waiting or private, and whoever is sent it is told which it is.
  claim if succeeds {
    every told in result.replies {
      told.hold == db.holds.row((id, told.number))
        and (told.hold is none
          or user.role == visitor_rank
          or db.requests.row(id)?.writer_id == user.id
          or (db.replies.row((id, told.number)) is some(stored)
            and rules.opened(id, stored)?.author_id == user.id))
    }
  }

  viewer = access.viewer(user, now)
  request = access.request(db, viewer, id, :read)
  Thread {
    request: shown.summary(db, viewer, id, request) else panic("they may read it"),
    replies: shown.replies(db, viewer, id),
    readers: access.readers(request, now),
    version: Version { id, revision: request.revision },
    contact: access.contact(db, viewer, id),
    may_manage: access.may(viewer, request, :manage),
    may_delete: access.may(viewer, request, :delete),
    may_visit: access.may(viewer, request, :visit),
  }
}
