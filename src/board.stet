// The board, from which Sunday's list is also made. It's the same for everyone, so that a writer or
// a visitor can't mistake what only they can see for what the chapel has been told.
import text_search
import time
import server/backend { Now, User }
import ../share/consent { Consent }
import ./access
import ./access { Viewer }
import ./rules
import ./shown { Summary }
import ./state { State }
import ./sundays { Day }

// All that a member is told under first-name consent.
pub data NameOnly { key id: Text, first_name: Text }

pub data Board {
  today: time.Date,
  sunday: time.Date,
  stories: List<Summary>,
  names: List<NameOnly>,
}

export query current(_user: User, now: Now, db: State) -> Board {
  spec today = sundays.day_of(now)

  // It says only what each person agreed to, and nothing of a request that has gone.
  claim succeeds and every told in result.stories {
    is_on_board(db, told.id, :full_story, today)
      and access.saved_story(db, told.id) is some(story)
      and told.name == story.full_name()
      and told.story == story.text.trim()
      and told.sunday_words == access.saved_words(db, told.id)
  }

  // Any news is the request's own, and is the latest that isn't waiting or private.
  claim succeeds and every told in result.stories {
    if told.latest_news is some(news) {
      db.holds.row((told.id, news.number)) is none
        and db.replies.row((told.id, news.number)) is some(stored)
        and rules.opened(told.id, stored) is some(reply)
        and news.text == reply.text.trim()
    }
  }

  claim succeeds and every told in result.stories {
    if told.latest_news is some(news) { shown.is_latest_shared(db, told.id, news.number) }
  }

  claim succeeds and every told in result.names {
    is_on_board(db, told.id, :first_name, today)
      and access.saved_story(db, told.id) is some(story)
      and told.first_name == story.first_name.trim()
  }

  // Nobody who agreed is left out.
  claim succeeds and every id: Text {
    if is_on_board(db, id, :full_story, today) { result.stories.any(it => it.id == id) }
  }

  claim succeeds and every id: Text {
    if is_on_board(db, id, :first_name, today) { result.names.any(it => it.id == id) }
  }

  chapel = access.congregation(now)
  Board {
    today: sundays.date_of(chapel.today),
    sunday: sundays.date_of(sundays.coming_sunday(chapel.today)),
    stories: shown.summaries(db, chapel),
    names: names_only(db, chapel),
  }
}

spec fn is_on_board(db: State, id: Str, consent: Consent, today: Day) -> Bool {
  db.requests.row(id) is some(request)
    and request.consent == consent
    and access.is_in_time(request, today)
    and access.saved_story(db, id) is not none
}

// These are in alphabetical order, since an order by date would tell something more.
fn names_only(db: State, chapel: Viewer) -> List<NameOnly> {
  names = access.requests(db, chapel).filter_map(((id, request)) => {
    if request.consent is not :first_name { return none }
    NameOnly { id, first_name: try access.first_name(db, chapel, id) }
  })

  names.sorted_by(it => (text_search.fold(it.first_name), it.id))
}
