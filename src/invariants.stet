// How the saved rows have to agree with one another, whoever saved them. `State.invariants` runs
// this after each change, and on all the rows when a new release starts.
import ./rules { opened }
import ./state { State }

// The guard looks only at the rows that changed. It's proved that this then holds of them all.
pub spec fn are_sound(db: State) -> Bool {
  every id: Text { counts_only_real_news(db, id) and overlooks_no_news(db, id) }
}

pub proof fn an_empty_store_is_sound() { claim are_sound(State {}) }

// When this reply came, if it's there and is news.
pub spec fn news_at(db: State, id: Str, number: Int) -> Moment? {
  reply = try opened(id, try db.replies.row((id, number)))
  if reply.kind is :news { reply.at } else { none }
}

// A request's `latest_news` is a news reply that's still there, and has that reply's time.
spec fn counts_only_real_news(db: State, id: Str) -> Bool {
  news = db.requests.row(id)?.latest_news else return true
  news_at(db, id, news.number) == news.at
}

// No news comes after that. Nor is any reply past the revision, so the next one will come last.
spec fn overlooks_no_news(db: State, id: Str) -> Bool {
  every number: Int {
    if db.replies.row((id, number)) is some(stored) {
      db.requests.row(id) is some(request)
        and number <= request.revision
        and opened(id, stored) is some(reply)
        and if reply.kind is :news { request.latest_news is some(news) and number <= news.number }
    }
  }
}

pub fn latest_news_is_right(before: State, after: State) -> Bool {
  after.requests.all_changes(before.requests, (id, _, _) => {
    has_its_news(after, id)
      and after.replies.all().under(id).keys().all(key => is_accounted_for(after, key))
  })
    and after.replies.all_changes(before.replies, (key, _, _) => {
      has_its_news(after, key.0) and is_accounted_for(after, key)
    })
}

// The same for every row, which is what a start needs.
pub fn all_latest_news_is_right(db: State) -> Bool {
  claim if result { are_sound(db) }

  db.requests.all().keys().all(id => has_its_news(db, id))
    and db.replies.all().keys().all(key => is_accounted_for(db, key))
}

fn has_its_news(db: State, id: Str) -> Bool {
  news = db.requests.get(id)?.latest_news else return true
  stored = db.replies.get((id, news.number)) else return false
  opened(id, stored) is some(reply) and reply.kind is :news and reply.at == news.at
}

fn is_accounted_for(db: State, key: (Text, Int)) -> Bool {
  (id, number) = key
  stored = db.replies.get(key) else return true
  (some(request), some(reply)) = (db.requests.get(id), opened(id, stored)) else return false
  if number > request.revision { return false }
  reply.kind is not :news or (request.latest_news is some(news) and number <= news.number)
}
