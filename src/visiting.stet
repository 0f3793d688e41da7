// Recording what the person said, and the notes that visitors keep for one another.
import calls { Seen }
import server/backend { Now, Tx, User }
import server/private_rows { Private }
import ../share/consent { Consent, NewsRule, Verdict }
import ../share/words { Note, SundayWords, trimmed }
import ./access { Viewer }
import ./invariants { news_at }
import ./revisions { Version, is_what_it_made }
import ./shown { ShownVisit }
import ./state { Decision, Detail, News, Request, State, Visit }
import ./sundays

// `news_rule` is needed for the full story, and means nothing with any other answer.
export mutation record_consent(
  user: User,
  edit db: State,
  edit tx: Tx,
  seen: Seen<Version>,
  answer: Consent,
  note: Note,
  news_rule: NewsRule? = none,
) -> Version {
  spec found = old db.requests.row(seen.value.id)
  claim if succeeds {
    is_what_it_made(result, seen.value.id, found, db.requests.row(seen.value.id))
  }

  claim if succeeds { db.requests.row(seen.value.id)?.consent == answer }
  claim if succeeds {
    db.requests.row(seen.value.id)?.news_rule
      == if answer is :full_story { news_rule } else { found?.news_rule }
  }

  // An answer doesn't reopen a request, or change its Sundays or its fortnight on the desk.
  claim if succeeds and db.requests.row(seen.value.id) is some(saved) {
    found is some(was)
      and saved
        == Request { ..was, consent: answer, news_rule: saved.news_rule, revision: saved.revision }
  }

  // A "yes" is only for what the visitor saw, and a wish to say less is never held up.
  claim if succeeds and not says_less(answer, news_rule, found?.consent) {
    found?.revision == seen.value.revision
  }

  claim if user.role == 1 and says_less(answer, news_rule, found?.consent) {
    succeeds
      == (found is some(it) and (answer is :nothing or it.is_current(sundays.day_of(old tx.now))))
  }

  id = seen.value.id
  viewer = access.viewer(user, tx.now)
  var request = access.request(db, viewer, id, :visit)
  if answer is not :nothing and not request.is_current(viewer.today) {
    fail calls.invalid("This request is off the board. Share news first, to bring it back.")
  }

  if answer is :not_asked {
    fail calls.invalid("Choose what they said.", field: "answer")
  }

  var detail: Detail? = none
  if answer is :full_story {
    request.news_rule = news_rule else fail calls.invalid(no_news_rule, field: "news_rule")
    detail = :news_rule(request.news_rule)
  }

  // Consent is for what the visitor had in front of them.
  if not answer.takes_back(news_rule, request.consent) {
    seen.check_unchanged(Version { id, revision: request.revision }, message: changed_meanwhile)
  }

  request.consent = answer
  add_visit(edit db, id, Visit { visitor_id: user.id, at: tx.now, answer, note, detail })
  revisions.save_next(edit db, id, request)
}

// This doesn't ask `takes_back`, or one slip there would change both the code and its claims.
spec fn says_less(answer: Consent, news_rule: NewsRule?, was: Consent?) -> Bool {
  adds_the_check = answer is :full_story and news_rule == :check_first
  answer is :nothing or (was == :full_story and (answer is :first_name or adds_the_check))
}

const no_news_rule = "Choose whether news is checked first."

const changed_meanwhile = "This request has changed. Please read it again before you share it."

// ## Deciding on news

export mutation share_news(
  user: User,
  edit db: State,
  edit tx: Tx,
  seen: Seen<Version>,
  number: Int,
) -> Version {
  spec found = old db.requests.row(seen.value.id)
  claim if succeeds {
    is_what_it_made(result, seen.value.id, found, db.requests.row(seen.value.id))
  }

  claim if succeeds { db.holds.row((seen.value.id, number)) is none }
  claim if succeeds {
    found is some(was)
      and was.revision == seen.value.revision
      and was.consent is :full_story
      and access.is_in_time(was, sundays.day_of(old tx.now))
      and db.requests.row(seen.value.id) == Request { ..was, revision: was.revision + 1 }
  }

  id = seen.value.id
  viewer = access.viewer(user, tx.now)
  request = access.request(db, viewer, id, :visit)
  if access.readers(request, tx.now) is not :every_member {
    fail calls.invalid("News can only be shared while the full story is on the board.")
  }

  seen.check_unchanged(Version { id, revision: request.revision }, message: changed_meanwhile)
  detail = decision(db, viewer, id, number, :share)
  db.holds.remove((id, number))
  note_change(edit db, id, Visit {
    visitor_id: user.id,
    at: tx.now,
    answer: none,
    note: "",
    detail,
  })
}

// This can only share less, so it needs no Seen.
export mutation keep_private(
  user: User,
  edit db: State,
  edit tx: Tx,
  id: Text,
  number: Int,
) -> Version {
  spec found = old db.requests.row(id)
  claim if succeeds { is_what_it_made(result, id, found, db.requests.row(id)) }
  claim succeeds
    == (user.role == 1 and found is not none and news_at(old db, id, number) is not none)
  claim if succeeds { db.holds.row((id, number)) == :kept_private }
  claim if succeeds {
    found is some(was) and db.requests.row(id) == Request { ..was, revision: was.revision + 1 }
  }

  viewer = access.viewer(user, tx.now)
  _ = access.request(db, viewer, id, :visit)
  detail = decision(db, viewer, id, number, :keep_private)
  db.holds.put((id, number), :kept_private)
  note_change(edit db, id, Visit {
    visitor_id: user.id,
    at: tx.now,
    answer: none,
    note: "",
    detail,
  })
}

fn decision(db: State, visitor: Viewer, id: Str, number: Int, verdict: Verdict) -> Detail {
  reply =
    access.reply(db, visitor, id, number) else fail calls.invalid("That news has been removed.")
  if reply.kind is not :news { fail calls.invalid("That's encouragement, and not news.") }
  :decision(Decision { news: News { number, at: reply.at }, author_id: reply.author_id, verdict })
}

// ## Words for Sunday

// Blank words clear them. That has the story read again, so it needs the Seen just as much.
export mutation set_sunday_words(
  user: User,
  edit db: State,
  edit tx: Tx,
  seen: Seen<Version>,
  words: SundayWords,
) -> Version? {
  spec found = old db.requests.row(seen.value.id)
  claim if succeeds {
    is_what_it_made(result, seen.value.id, found, db.requests.row(seen.value.id))
  }

  claim if succeeds {
    access.saved_words(db, seen.value.id)
      == if words.is_blank() { none } else { some(trimmed(words)) }
  }

  // It's for what the visitor saw, and leaves the consent and the Sundays alone.
  claim if succeeds {
    found is some(was)
      and was.revision == seen.value.revision
      and db.requests.row(seen.value.id) is some(saved)
      and saved == Request { ..was, revision: saved.revision }
  }

  id = seen.value.id
  viewer = access.viewer(user, tx.now)
  request = access.request(db, viewer, id, :visit)
  if access.readers(request, tx.now) is not :every_member {
    fail calls.invalid("Words for Sunday are only for a full story that's on the board.")
  }

  seen.check_unchanged(Version { id, revision: request.revision }, message: changed_meanwhile)
  agreed: SundayWords? = if words.is_blank() { none } else { trimmed(words) }
  if agreed == access.sunday_words(db, viewer, id) { return none }
  if agreed is some(it) {
    db.sunday_words.put(id, Private(id, it))
  } else {
    db.sunday_words.remove(id)
  }

  detail: Detail = if agreed is none { :no_words } else { :new_words }
  note_change(edit db, id, Visit {
    visitor_id: user.id,
    at: tx.now,
    answer: none,
    note: "",
    detail,
  })
}

// ## The notes

// Also raises the revision, so that nothing is shared from a screen that hasn't shown the change.
fn note_change(edit db: State, id: Str, visit: Visit) -> Version {
  request = db.requests.get(id) else panic("the visitor has just opened it")
  add_visit(edit db, id, visit)
  revisions.save_next(edit db, id, request)
}

export mutation add_note(user: User, edit db: State, edit tx: Tx, id: Text, note: Note) {
  _ = access.request(db, access.viewer(user, tx.now), id, :visit)
  if note.is_blank() { fail calls.invalid("Write a note first.", field: "note") }
  add_visit(edit db, id, Visit { visitor_id: user.id, at: tx.now, answer: none, note })
}

fn add_visit(edit db: State, id: Str, visit: Visit) {
  db.visits.insert((id, db.visits.count_under(id)), Private(id, visit))
}

export query log(user: User, now: Now, db: State, id: Text) -> List<ShownVisit> {
  viewer = access.viewer(user, now)
  _ = access.request(db, viewer, id, :visit)
  shown.visits(db, viewer, id)
}
