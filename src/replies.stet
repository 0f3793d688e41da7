// Encouragement and news.
import calls { Seen }
import server/backend { Tx, User }
import server/private_rows { Private }
import ../share/consent { NewsRule }
import ../share/words { ReplyKind, ReplyText }
import ./access { Readers }
import ./invariants { news_at }
import ./revisions { Version, is_what_it_made }
import ./state { News, Reply, State }
import ./sundays

// `audience` is who the author was told would read it, and `promised` what they were told of news.
export mutation add(
  user: User,
  edit db: State,
  edit tx: Tx,
  id: Text,
  audience: Seen<Readers>,
  promised: NewsRule,
  kind: ReplyKind,
  text: ReplyText,
) -> Version {
  spec found = old db.requests.row(id)
  claim if succeeds { is_what_it_made(result, id, found, db.requests.row(id)) }
  claim if succeeds and kind is :encouragement {
    db.requests.row(id)?.latest_news == found?.latest_news
  }

  claim if succeeds and kind is :news { db.requests.row(id)?.latest_news?.at == tx.now }

  // Words that were meant to be private aren't put straight on the board.
  claim if succeeds and db.requests.row(id) is some(saved) and saved.consent is :full_story {
    audience.value is :every_member or not access.is_in_time(saved, sundays.day_of(tx.now))
  }

  // News that was meant to wait is only ever saved as waiting.
  claim if succeeds and kind is :news and promised is :check_first {
    db.requests.row(id)?.latest_news is some(news) and db.holds.row((id, news.number)) == :waiting
  }

  viewer = access.viewer(user, tx.now)
  var request = access.request(db, viewer, id, :read)
  readers = access.readers(request, tx.now)
  if kind is :news and promised is :check_first and request.news_rule is :straight_up {
    fail calls.invalid(now_unchecked(readers)).with_code("check_lifted")
  }

  if readers is :every_member { audience.check_unchanged(:every_member, message: now_public) }

  number = request.revision + 1  // the revision that it brings the request to
  if kind is :news {
    if not request.is_current(viewer.today) { request.ask_again() }
    if request.is_closed { request.reopened_by = number }
    request.is_closed = false
    request.latest_news = News { number, at: tx.now }
    if request.news_rule is :check_first { db.holds.put((id, number), :waiting) }
  }

  reply = Reply { author_id: user.id, kind, text, at: tx.now }
  db.replies.insert((id, number), Private(id, reply))
  revisions.save_next(edit db, id, request)
}

const now_public =
  "Every member can now read the replies here. Send yours again if that's all right."

fn now_unchecked(readers: Readers) -> Text {
  who: Str = match readers {
    :every_member => "every member can read it at once"
    :writer_and_visitors => "it would be shared with the full story"
  }

  "News here is no longer checked first, so {who}. Send yours again if that's all right."
}

// A reply never changes and its number is never used again, so this needs no Seen.
export mutation remove(user: User, edit db: State, edit tx: Tx, id: Text, number: Int) -> Version? {
  spec found = old db.requests.row(id)
  claim if succeeds { is_what_it_made(result, id, found, db.requests.row(id)) }

  // It closes only a request that had been reopened, and has no news left from then on.
  claim if succeeds
      and found is some(was)
      and not was.is_closed
      and db.requests.row(id)?.is_closed == true {
    was.reopened_by is some(first)
      and every later: Int { later < first or news_at(db, id, later) is none }
  }

  viewer = access.viewer(user, tx.now)
  var request = access.request(db, viewer, id, :read)
  reply = access.reply(db, viewer, id, number) else return none
  access.check_may_remove(viewer, reply)

  db.replies.remove((id, number))
  db.holds.remove((id, number))
  was_current = request.is_current(viewer.today)
  if request.latest_news?.number == number {
    request.kept_until = min(request.last_day(), viewer.today - 1)
    request.latest_news = access.latest_news(db, viewer, id)

    // With no news left from since it was last closed, that closing stands.
    if request.reopened_by is some(first)
        and not (request.latest_news is some(news) and news.number >= first) {
      request.is_closed = true
    }
  }

  // If the clock was once fast, what it goes back to may have a later date.
  if not was_current and request.is_current(viewer.today) { request.ask_again() }
  revisions.save_next(edit db, id, request)
}
