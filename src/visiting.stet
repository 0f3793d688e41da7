// Recording what the person said, and the notes that visitors keep for one another.
import calls { Seen }
import time
import server/backend { Now, Tx, User }
import server/private_rows { Private }
import ../share/consent { Consent, NewsRule }
import ../share/words { Note }
import ./access { Viewer }
import ./account
import ./shown { Version }
import ./state { Detail, Request, State, Visit }
import ./sundays

// `news_rule` is needed for the full story, and means nothing with any other answer.
export mutation record_consent(
  user: User,
  edit db: State,
  edit tx: Tx,
  seen: Seen<Version>,
  answer: Consent,
  note: Note,
  news_rule: NewsRule? = none,
) {
  spec found = old db.requests.row(seen.value.id)
  claim if succeeds { db.requests.row(seen.value.id)?.consent == answer }
  claim if succeeds {
    db.requests.row(seen.value.id)?.news_rule
      == if answer is :full_story { news_rule } else { found?.news_rule }
  }

  // An answer doesn't reopen a request, or change its Sundays or its fortnight on the desk.
  claim if succeeds and db.requests.row(seen.value.id) is some(saved) {
    found is some(was)
      and saved
        == Request { ..was, consent: answer, news_rule: saved.news_rule, revision: saved.revision }
  }

  // A "yes" is only for what the visitor saw, and a wish to say less is never held up.
  claim if succeeds and not says_less(answer, news_rule, found?.consent) {
    found?.revision == seen.value.revision
  }

  claim if user.role == 1 and says_less(answer, news_rule, found?.consent) {
    succeeds
      == (found is some(it) and (answer is :nothing or it.is_current(sundays.day_of(old tx.now))))
  }

  id = seen.value.id
  viewer = access.viewer(user, tx.now)
  var request = access.request(db, viewer, id, :visit)
  if answer is not :nothing and not request.is_current(viewer.today) {
    fail calls.invalid("This request is off the board. Share news first, to bring it back.")
  }

  if answer is :not_asked {
    fail calls.invalid("Choose what they said.", field: "answer")
  }

  var detail: Detail? = none
  if answer is :full_story {
    request.news_rule = news_rule else fail calls.invalid(no_news_rule, field: "news_rule")
    detail = :news_rule(request.news_rule)
  }

  // Consent is for what the visitor had in front of them.
  if not answer.takes_back(news_rule, request.consent) {
    seen.check_unchanged(Version { id, revision: request.revision }, message: changed_meanwhile)
  }

  request.consent = answer
  request.revision += 1
  db.requests.put(id, request)
  add_visit(edit db, id, Visit { visitor_id: user.id, at: tx.now, answer, note, detail })
}

// This doesn't ask `takes_back`, or one slip there would change both the code and its claims.
spec fn says_less(answer: Consent, news_rule: NewsRule?, was: Consent?) -> Bool {
  adds_the_check = answer is :full_story and news_rule == :check_first
  answer is :nothing or (was == :full_story and (answer is :first_name or adds_the_check))
}

const no_news_rule = "Choose whether news is checked first."

const changed_meanwhile = "This request has just changed. Please read it again before you share it."

export mutation add_note(user: User, edit db: State, edit tx: Tx, id: Text, note: Note) {
  _ = access.request(db, access.viewer(user, tx.now), id, :visit)
  if note.is_blank() { fail calls.invalid("Write a note first.", field: "note") }
  add_visit(edit db, id, Visit { visitor_id: user.id, at: tx.now, answer: none, note })
}

fn add_visit(edit db: State, id: Str, visit: Visit) {
  db.visits.insert((id, db.visits.count_under(id)), Private(id, visit))
}

pub data ShownVisit {
  key number: Int,
  visitor: Text,
  made_on: time.Date,
  answer: Consent?,
  note: Text,
  detail: ShownDetail?,
}

pub type ShownDetail = news_rule(NewsRule)

export query log(user: User, now: Now, db: State, id: Text) -> List<ShownVisit> {
  viewer = access.viewer(user, now)
  _ = access.request(db, viewer, id, :visit)
  shown_visits(db, viewer, id)
}

pub fn shown_visits(db: State, viewer: Viewer, id: Str) -> List<ShownVisit> {
  access.visits(db, viewer, id).map(((number, visit)) => ShownVisit {
    number,
    visitor: account.name_of(db, visit.visitor_id),
    made_on: sundays.date_at(visit.at),
    answer: visit.answer,
    note: visit.note.trim(),
    detail: visit.detail.map(detail => shown_detail(detail)),
  })
}

fn shown_detail(detail: Detail) -> ShownDetail {
  match detail {
    :news_rule(rule) => :news_rule(rule)
  }
}
