// The board, from which Sunday's list is also made. It's the same for everyone, so that a writer or
// a visitor can't mistake what only they can see for what the chapel has been told.
import text_search
import time
import server/backend { Now, User }
import ./access
import ./access { Viewer }
import ./shown { Summary }
import ./state { State }
import ./sundays

// All that a member is told under first-name consent.
pub data NameOnly { key id: Text, first_name: Text }

pub data Board {
  today: time.Date,
  sunday: time.Date,
  stories: List<Summary>,
  names: List<NameOnly>,
}

export query current(_user: User, now: Now, db: State) -> Board {
  chapel = access.congregation(now)
  Board {
    today: sundays.date_of(chapel.today),
    sunday: sundays.date_of(sundays.coming_sunday(chapel.today)),
    stories: shown.summaries(db, chapel),
    names: names_only(db, chapel),
  }
}

// These are in alphabetical order, since an order by date would tell something more.
fn names_only(db: State, chapel: Viewer) -> List<NameOnly> {
  var names = List<NameOnly>()
  for (id, request) in access.requests(db, chapel) {
    if request.consent is :first_name and access.first_name(db, chapel, id) is some(first_name) {
      names.push(NameOnly { id, first_name })
    }
  }

  names.sorted_by(it => (text_search.fold(it.first_name), it.id))
}
