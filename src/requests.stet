// Posting a request, and reading one's own.
import codec
import server/backend { After, Tx, User }
import server/private_rows { Private }
import ../share/words { Details }
import ./access
import ./state { Request, State, Story }

// Returns the request's id. That's random, since the gaps between counted ids would tell a member
// how many requests are hidden from them.
export mutation post(_user: User, details: Details) -> After<Posting, Text> {
  After(Posting { id: codec.hex(Random.bytes(12)), details })
}

data Posting { id: Text, details: Details }

Posting is backend.Change {
  fn save(self, user: User, edit db: State, edit tx: Tx) -> Text {
    db.requests.insert(@id, Request { writer_id: user.id, posted_at: tx.now })
    db.stories.insert(@id, Private(@id, Story(@details)))
    @id
  }
}

pub data Summary { key id: Text, name: Text }

export query mine(user: User, db: State) -> List<Summary> {
  viewer = access.viewer(user)
  access.own_requests(db, viewer)
    .sorted_by(((_, request)) => request.posted_at)
    .reversed()
    .filter_map(((id, _)) => {
      Summary { id, name: (try access.story(db, viewer, id)).full_name() }
    })
}
