// Recording how much the person has said may be shared.
import calls { Seen }
import server/backend { User }
import ../share/consent { Consent, NewsRule }
import ../share/words { Note }
import ./access
import ./notes
import ./revisions { Version }
import ./state { Detail, State }

pub fn save(
  edit db: State,
  user: User,
  now: Moment,
  seen: Seen<Version>,
  answer: Consent,
  note: Note,
  news_rule: NewsRule?,
) -> Version {
  id = seen.value.id
  viewer = access.viewer(user, now)
  var request = access.request(db, viewer, id, :visit)
  if answer is not :nothing and not request.is_current(viewer.today) {
    fail calls.invalid("This request is off the board. Share news first, to bring it back.")
  }

  if answer is :not_asked {
    fail calls.invalid("Choose what they said.", field: "answer")
  }

  var detail: Detail? = none
  if answer is :full_story {
    request.news_rule = news_rule else fail calls.invalid(no_news_rule, field: "news_rule")
    detail = :news_rule(request.news_rule)
  }

  if not answer.takes_back(news_rule, request.consent) {
    revisions.check_before_sharing(seen, request)
  }

  request.consent = answer
  notes.add_line(edit db, user, now, id, answer: answer, note: note, detail: detail)
  revisions.save_next(edit db, id, request)
}

const no_news_rule = "Choose whether news is checked first."
