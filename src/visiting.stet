// What a visitor can call on a request, and what each call promises. The work is done in
// answers.stet, decisions.stet, sunday_words.stet and notes.stet. The exports stay here, since this
// file's name is in their addresses, which a page that's left open goes on calling.
import calls { Seen }
import server/backend { Now, Tx, User }
import ../share/consent { Consent, NewsRule }
import ../share/words { Note, SundayWords, trim_any_space }
import ./access
import ./answers
import ./decisions
import ./invariants { news_at }
import ./notes
import ./revisions { Version, is_what_it_made }
import ./roles { visitor_rank }
import ./shown { ShownVisit }
import ./state { Request, State }
import ./sunday_words
import ./sundays

// ## The person's answer

// `news_rule` is needed for the full story, and means nothing with any other answer.
export mutation record_consent(
  user: User,
  edit db: State,
  edit tx: Tx,
  seen: Seen<Version>,
  answer: Consent,
  note: Note,
  news_rule: NewsRule? = none,
) -> Version {
  spec found = old db.requests.row(seen.value.id)
  claim if succeeds {
    is_what_it_made(result, seen.value.id, found, db.requests.row(seen.value.id))
  }

  claim if succeeds { db.requests.row(seen.value.id)?.consent == answer }
  claim if succeeds {
    db.requests.row(seen.value.id)?.news_rule
      == if answer is :full_story { news_rule } else { found?.news_rule }
  }

  // An answer doesn't reopen a request, or change its Sundays or its fortnight on the desk.
  claim if succeeds and db.requests.row(seen.value.id) is some(saved) {
    found is some(was)
      and saved
        == Request { ..was, consent: answer, news_rule: saved.news_rule, revision: saved.revision }
  }

  // A "yes" is only for what the visitor saw, and a wish to say less is never held up.
  claim if succeeds and not says_less(answer, news_rule, found?.consent) {
    found?.revision == seen.value.revision
  }

  claim if user.role == visitor_rank and says_less(answer, news_rule, found?.consent) {
    succeeds
      == (found is some(it) and (answer is :nothing or it.is_current(sundays.day_of(old tx.now))))
  }

  answers.save(edit db, user, tx.now, seen, answer, note, news_rule)
}

// This doesn't ask `takes_back`, or one slip there would change both the code and its claims.
spec fn says_less(answer: Consent, news_rule: NewsRule?, was: Consent?) -> Bool {
  adds_the_check = answer is :full_story and news_rule == :check_first
  answer is :nothing or (was == :full_story and (answer is :first_name or adds_the_check))
}

// ## Deciding on news

export mutation share_news(
  user: User,
  edit db: State,
  edit tx: Tx,
  seen: Seen<Version>,
  number: Int,
) -> Version {
  spec found = old db.requests.row(seen.value.id)
  claim if succeeds {
    is_what_it_made(result, seen.value.id, found, db.requests.row(seen.value.id))
  }

  claim if succeeds { db.holds.row((seen.value.id, number)) is none }
  claim if succeeds {
    found is some(was)
      and was.revision == seen.value.revision
      and was.consent is :full_story
      and access.is_in_time(was, sundays.day_of(old tx.now))
      and db.requests.row(seen.value.id) == Request { ..was, revision: was.revision + 1 }
  }

  decisions.share(edit db, user, tx.now, seen, number)
}

// This can only share less, so it needs no Seen.
export mutation keep_private(
  user: User,
  edit db: State,
  edit tx: Tx,
  id: Text,
  number: Int,
) -> Version {
  spec found = old db.requests.row(id)
  claim if succeeds { is_what_it_made(result, id, found, db.requests.row(id)) }
  claim succeeds
    == (user.role == visitor_rank and found is not none and news_at(old db, id, number) is not none)
  claim if succeeds { db.holds.row((id, number)) == :kept_private }
  claim if succeeds {
    found is some(was) and db.requests.row(id) == Request { ..was, revision: was.revision + 1 }
  }

  decisions.keep_private(edit db, user, tx.now, id, number)
}

// ## Words for Sunday

// Blank words clear them. That has the story read again, so it needs the Seen just as much.
export mutation set_sunday_words(
  user: User,
  edit db: State,
  edit tx: Tx,
  seen: Seen<Version>,
  words: SundayWords,
) -> Version? {
  spec found = old db.requests.row(seen.value.id)
  claim if succeeds {
    is_what_it_made(result, seen.value.id, found, db.requests.row(seen.value.id))
  }

  claim if succeeds {
    access.saved_words(db, seen.value.id)
      == if words.is_blank() { none } else { some(trim_any_space(words)) }
  }

  // It's for what the visitor saw, and leaves the consent and the Sundays alone.
  claim if succeeds {
    found is some(was)
      and was.revision == seen.value.revision
      and db.requests.row(seen.value.id) is some(saved)
      and saved == Request { ..was, revision: saved.revision }
  }

  sunday_words.save(edit db, user, tx.now, seen, words)
}

// ## The notes

export mutation add_note(user: User, edit db: State, edit tx: Tx, id: Text, note: Note) {
  notes.add(edit db, user, tx.now, id, note)
}

export query log(user: User, now: Now, db: State, id: Text) -> List<ShownVisit> {
  notes.list(db, user, now, id)
}
