// Plays generated histories on the real server and on a plain model of NOTES.md, which shares no
// code with it. They have to agree on what's accepted, and on what everyone then sees.
import calls { Edit, Seen }
import server/scenarios { TestClient, kill, start }
import ../share/consent { Consent, Hold, Verdict }
import ../share/words { Details, ReplyKind }
import ./account { signed_in }
import ./board
import ./chapel { about, agreed, ann_bo_and_vi, close_request, deciding, record, skip_days, thread }
import ./desk
import ./main { play }
import ./managing
import ./namesakes
import ./replies
import ./requests { Thread }
import ./visiting

with scenarios

type Person = ann | bo | vi | steward
type Answer = Consent where it is not :not_asked

type Deed =
  | answer(Answer)  // The full story lets news go straight up.
  | answer_with_check
  | reply(ReplyKind)
  | unsay_first
  | unsay_last
  | decide_first(Verdict)
  | decide_last(Verdict)
  | set_words
  | clear_words
  | reword
  | rename
  | close
  | delete

table Pause   | days: Int {
  a_day       | 1
  six_days    | 6
  three_weeks | 21
}

// Ann writes the only request, so that every step bears on the ones before it.
type Step = act(Person, Deed) | pause(Pause) | crash
type Steps = List<Step> where it.size <= 24

data Said {
  author: Person,
  kind: ReplyKind,
  text: Text,
  day: Int,
  closings_before: Int,
  hold: Hold?,
}

// Day 0 is the Monday on which it was posted.
data Model {
  consent: Consent,
  surname: Text = "Pugh",
  story: Text = "Has a new hip.",
  is_checked: Bool = false,
  words: Text? = none,
  replies: List<Said> = [],
  closings: Int = 0,
  is_deleted: Bool = false,
  today: Int = 0,
  dropped_on: Int = 0,  // the day on which it last went from current to not
}

fn Model.latest_news(self) -> Said? { @replies.last_where(it => it.kind is :news) }

fn Model.latest_shared_news(self) -> Said? {
  @replies.last_where(it => it.kind is :news and it.hold is none)
}

fn Said.is_seen_by(self, person: Person) -> Bool {
  @hold is none or person is :ann | :vi or person == @author
}

fn Model.is_closed(self) -> Bool {
  @closings > 0 and not @replies.any(it => it.kind is :news and it.closings_before == @closings)
}

fn Model.sundays_left(self) -> Int {
  if @is_closed() or @is_deleted { return 0 }
  var left = 4
  for day in (@latest_news()?.day else 0) + 1..@today {
    if day % 7 == 6 and left > 0 { left -= 1 }
  }

  left
}

fn Model.is_on_board_as(self, consent: Consent) -> Bool {
  @consent == consent and @sundays_left() > 0
}

fn Model.may_read(self, person: Person) -> Bool {
  not @is_deleted and (person is :ann | :vi or @is_on_board_as(:full_story))
}

fn Model.pass_a_day(edit self) {
  was_current = @sundays_left() > 0
  @today += 1
  if was_current and @sundays_left() == 0 { @dropped_on = @today }
}

fn Model.has_just_dropped(self) -> Bool {
  @sundays_left() == 0 and not @is_closed() and @today < @dropped_on + 14
}

fn Model.ask_again(edit self) {
  if @consent is not :nothing { @consent = :not_asked }
  @words = none
}

// Returns whether it's accepted.
fn Model.act(edit self, person: Person, deed: Deed, text: Str) -> Bool {
  if not @may_read(person) { return false }
  if deed is :reword | :rename | :close | :delete and person is :bo | :steward { return false }
  if deed is :decide_first(_) | :decide_last(_) | :set_words | :clear_words and person is not :vi {
    return false
  }

  is_current = @sundays_left() > 0
  match deed {
    :answer(answer) if person is :vi and (is_current or answer is :nothing) => {
      @consent = answer
      if answer is :full_story { @is_checked = false } else { @words = none }
    }
    :answer_with_check if person is :vi and is_current => {
      @consent = :full_story
      @is_checked = true
    }
    :reply(kind) => {
      if kind is :news and not is_current { @ask_again() }
      hold: Hold? = if kind is :news and @is_checked { :waiting } else { none }
      @replies.push(Said {
        author: person,
        kind,
        text,
        day: @today,
        closings_before: @closings,
        hold,
      })
    }
    :unsay_first | :unsay_last => if not @replies.is_empty() {
      at = if deed is :unsay_first { 0 } else { @replies.size - 1 }
      if not @replies[at].is_seen_by(person) { return true }  // as for a reply that never was
      if person is not :vi and person != @replies[at].author { return false }
      _ = @replies.remove(at)
    }
    :decide_first(verdict) | :decide_last(verdict) => {
      if @replies.is_empty() or (verdict is :share and not @is_on_board_as(:full_story)) {
        return false
      }

      at = if deed is :decide_first(_) { 0 } else { @replies.size - 1 }
      if @replies[at].kind is not :news { return false }
      @replies[at].hold = if verdict is :share { none } else { :kept_private }
    }
    :set_words if @is_on_board_as(:full_story) => @words = text
    :clear_words if @is_on_board_as(:full_story) => @words = none
    :reword => {
      @story = text
      @ask_again()
    }
    :rename if person is :vi or @consent is not :nothing => {
      @surname = text
      @ask_again()
    }
    :close if is_current => @closings += 1
    :delete if person is :vi or @consent is not :nothing => @is_deleted = true
    :answer(_) | :answer_with_check | :set_words | :clear_words | :rename | :close | :delete =>
      return false
  }

  if is_current and @sundays_left() == 0 { @dropped_on = @today }
  true
}

// Each call is made as if from an up-to-date screen, whether or not this person could have one.
fn is_accepted(client: TestClient, shown: Thread, deed: Deed, text: Str) -> Bool {
  (id, seen) = (shown.version.id, Seen.of(shown.version))
  surname = shown.request.name.strip_prefix("Tom ") else panic("only the surname changes")
  saved = Details { ..about("Tom", shown.request.story), surname }
  (first, last) = (shown.replies.first()?.number else 0, shown.replies.last()?.number else 0)
  answer = match deed {
    :answer_with_check => client.post_call(
      Server.visiting.record_consent(seen, :full_story, "", news_rule: :check_first)
    )
    :answer(said) =>
      client.post_call(Server.visiting.record_consent(seen, said, "", news_rule: :straight_up))
    :reply(kind) => client.post_call(
      Server.replies.add(id, Seen.of(shown.readers), shown.request.news_rule, kind, text)
    )
    :unsay_first => client.post_call(Server.replies.remove(id, first))
    :unsay_last => client.post_call(Server.replies.remove(id, last))
    :decide_first(verdict) => client.post_call(deciding(shown.version, first, verdict))
    :decide_last(verdict) => client.post_call(deciding(shown.version, last, verdict))
    :set_words => client.post_call(Server.visiting.set_sunday_words(seen, text))
    :clear_words => client.post_call(Server.visiting.set_sunday_words(seen, ""))
    :reword =>
      client.post_call(Server.managing.change(id, Edit.of(saved, Details { ..saved, story: text })))
    :rename => client.post_call(Server.managing.change(id, Edit.of(saved, Details {
      ..saved,
      surname: text,
    })))
    :close => client.post_call(Server.managing.close(seen))
    :delete => client.post_call(Server.managing.delete(seen))
  }

  expect answer.status() < 500
  answer.status() == 200
}

fn expect_to_see(model: Model, person: Person, client: TestClient, id: Str) {
  shared = client.send(Server.board.current())
  stories = shared.stories.map(it => (it.story, it.sunday_words, it.latest_news?.text))
  expect stories.size == Int(model.is_on_board_as(:full_story))
  expect stories.all(it => it == (model.story, model.words, model.latest_shared_news()?.text))
  expect shared.stories.all(it => it.reply_count == model.replies.count(said => said.hold is none))
  expect shared.names.size == Int(model.is_on_board_as(:first_name))

  hint = client.send(Server.namesakes.of_name("Tom", model.surname))
  expect hint.listed.size == Int(model.may_read(person)) and hint.more == 0
  expect hint.listed.all(
    it => (it.consent, it.standing.sundays_left, it.standing.is_closed)
      == (model.consent, model.sundays_left(), model.is_closed())
  )

  if not model.may_read(person) {
    expect thread(client, id) fails e
      and e.kind == if model.is_on_board_as(:first_name) { :forbidden } else { :not_found }
    return
  }

  shown = thread(client, id)
  expect (shown.request.story, shown.request.consent) == (model.story, model.consent)
  expect shown.request.name == "Tom {model.surname}"
  expect shown.request.standing.sundays_left == model.sundays_left()
  expect shown.request.standing.is_closed == model.is_closed()
  expect shown.request.sunday_words == model.words
  expect (shown.request.news_rule is :check_first) == model.is_checked
  readable = model.replies.filter(it => it.is_seen_by(person))
  expect shown.replies.map(it => (it.text, it.hold)) == readable.map(it => (it.text, it.hold))
  expect shown.request.reply_count == readable.size
  expect (shown.contact is not none) == (person is :ann | :vi)
  expect (shown.readers is :every_member) == model.is_on_board_as(:full_story)
  if person is :vi {
    errands = client.send(Server.desk.errands())
    expect errands.to_ask.size == Int(model.is_on_board_as(:not_asked))
    expect errands.about_to_drop.size == Int(model.sundays_left() == 1)
    expect errands.just_dropped.size == Int(model.has_just_dropped())
    waiting = model.replies.filter(it => it.hold == :waiting).map(it => it.text)
    has_news_to_check = model.is_on_board_as(:full_story) and not waiting.is_empty()
    expect errands.to_check.size == Int(has_news_to_check)
    expect errands.to_check.all(errand => errand.waiting_news.map(it => it.text) == waiting)
    expect client.send(Server.desk.count())
      == Int(model.is_on_board_as(:not_asked) or model.sundays_left() == 1 or has_news_to_check)
  }
}

fn everyone() -> List<TestClient> { Person.all.map(person => signed_in(person.name)) }

fn play_history(first_answer: Answer, steps: [Step]) {
  play(() => {
    (ann, _, vi) = ann_bo_and_vi()
    tom = agreed(ann, vi, "Tom", first_answer)
    var model = Model { consent: first_answer }, clients = everyone(), shown = thread(vi, tom)
    for number, step in steps {
      text: Text = "Step {number}"
      match step {
        :act(person, deed) => expect is_accepted(clients[Int(person)], shown, deed, text)
          == model.act(person, deed, text)
        :pause(pause) => {
          skip_days(pause.days)
          for _ in 0..pause.days { model.pass_a_day() }
          clients = everyone()  // A long history would outlast a sign-in.
        }
        :crash => {
          kill()
          start([])
        }
      }

      for reader in Person.all { expect_to_see(model, reader, clients[Int(reader)], tom) }
      if not model.is_deleted { shown = thread(clients[Int(Person.vi)], tom) }
    }
  })
}

test "the server agrees with a plain model" (first_answer: Answer, steps: Steps) {
  set_time_limit(5m)
  play_history(first_answer, steps)
}

test "a request is closed, brought back by news, agreed to again, and loses that news" {
  play_history(each(:full_story, :first_name, :nothing), [
    :pause(:three_weeks),
    :act(:bo, :reply(:news)),
    :act(:ann, :close),
    :pause(:three_weeks),
    :act(:ann, :reply(:news)),
    :act(:vi, :answer(:full_story)),
    :pause(:six_days),
    :act(:bo, :unsay_last),
    :act(:ann, :unsay_last),
    :crash,
    :act(:vi, :unsay_first),
    :act(:ann, :reply(:encouragement)),
  ])
}

test "the model agrees on who may change the name, under each answer and once it's past" {
  set_time_limit(2m)
  renaming = Step.act(each(Person.all), :rename)
  play_history(each(:full_story, :first_name, :nothing), [renaming, :act(:ann, :close), renaming])
}

// A generated history seldom closes a request twice.
test "the model agrees on every short run of closings, replies and removals" {
  set_time_limit(5m)
  var steps: List<Step> = [:act(:bo, :reply(:news)), :act(:vi, :close), :act(:ann, :reply(:news))]
  for _ in 0..3 {
    deed: Deed = each(:close, :reply(:news), :reply(:encouragement), :unsay_first, :unsay_last)
    steps.push(:act(:vi, deed))
  }

  play_history(:full_story, steps)
}

// Nor does it often have a visitor decide on news that's waiting.
test "the model agrees on every short run of answers, decisions and removals under the check" {
  set_time_limit(5m)
  var steps: List<Step> = [
    :act(:vi, :answer_with_check),
    :act(:vi, :set_words),
    :act(:steward, :reply(:news)),
    :pause(:three_weeks),
    :act(:bo, :reply(:news)),
  ]

  for _ in 0..2 {
    steps.push(
      each(
        Step.act(:vi, :decide_first(:share)),
        :act(:vi, :decide_last(:share)),
        :act(:vi, :decide_last(:keep_private)),
        :act(:vi, :answer(:full_story)),
        :act(:vi, :answer(:first_name)),
        :act(:bo, :unsay_first),
        :act(:bo, :unsay_last),
        :act(:ann, :reword),
        :act(:ann, :close),
      )
    )
  }

  play_history(:full_story, steps + [:act(:ann, :reply(:news)), :act(:vi, :answer(:full_story))])
}

// ## Several requests for a name

// Each spelling says which names it stands for, so that the model needn't compare any text.
table Spelling | first_name: Str | surname: Str | given: Int | family: Int? {
  plain        | "Sian"          | "Pugh"       | 1          | 1
  accented     | "Siân"          | "PUGH "      | 1          | 1
  no_surname   | " SIAN"         | ""           | 1          | none
  other        | "Sian"          | "Price"      | 1          | 2
  longer       | "Siana"         | "Pugh"       | 2          | 1
}

fn Spelling.matches(self, other: Spelling) -> Bool {
  @given == other.given and (@family is none or other.family is none or @family == other.family)
}

data Posting { name: Spelling, is_bos: Bool, consent: Consent, is_closed: Bool, wait: Pause }
type Postings = List<Posting> where it.size <= 12

data Posted { id: Text, posting: Posting, model: Model }

fn Posted.is_open_to(self, person: Person) -> Bool {
  writer: Person = if @posting.is_bos { :bo } else { :ann }
  person is :vi or person == writer or @model.is_on_board_as(:full_story)
}

// The ids of all that should be listed or counted, in order.
fn hinted(all: [Posted], person: Person, name: Spelling) -> List<Text> {
  var ids = List<Text>()
  for is_current in [true, false] {
    for _, it in reverse all {
      if it.is_open_to(person)
          and it.posting.name.matches(name)
          and (it.model.sundays_left() > 0) == is_current {
        ids.push(it.id)
      }
    }
  }

  ids
}

fn expect_hint(found: namesakes.Namesakes, ids: [Text]) {
  expect found.listed.map(it => it.id) == ids[..min(5, ids.size)]
  expect found.more == max(0, ids.size - 5)
}

test "the hint agrees with a plain model" (postings: Postings) {
  set_time_limit(5m)
  play(() => {
    _ = ann_bo_and_vi()
    var all = List<Posted>()
    for posting in postings {
      skip_days(posting.wait.days)
      for edit earlier in all { earlier.model.today += posting.wait.days }

      writer = signed_in(if posting.is_bos { "bo" } else { "ann" })
      details = Details { ..about(posting.name.first_name), surname: posting.name.surname }
      id = writer.send(Server.requests.post(details))
      if posting.consent is not :not_asked { record(signed_in("vi"), id, posting.consent) }
      if posting.is_closed { close_request(writer, id) }

      // A Model's days count from a Monday, so news on the day stands in for the posting.
      today = all.last()?.model.today else posting.wait.days
      news = Said {
        author: :ann,
        kind: :news,
        text: "",
        day: today,
        closings_before: 0,
        hold: none,
      }

      model = Model {
        consent: posting.consent,
        replies: [news],
        closings: Int(posting.is_closed),
        today,
      }

      all.push(Posted { id, posting, model })
    }

    for person in Person.all {
      client = signed_in(person.name)
      for name in Spelling.all {
        found = client.send(Server.namesakes.of_name(name.first_name, name.surname))
        expect_hint(found, hinted(all, person, name))
      }

      for own in all.filter(it => it.is_open_to(person)) {
        others = hinted(all, person, own.posting.name).filter(id => id != own.id)
        expect_hint(client.send(Server.namesakes.of_request(own.id)), others)
      }
    }
  })
}
