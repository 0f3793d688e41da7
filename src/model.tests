// Plays generated histories on the real server and on a plain model of NOTES.md, which shares no
// code with it. They have to agree on what's accepted, and on what everyone then sees.
import calls { Edit, Seen }
import server/scenarios { TestClient, kill, start }
import ../share/consent { Consent }
import ../share/words { ReplyKind }
import ./account { signed_in }
import ./board
import ./chapel { about, agreed, ann_bo_and_vi, skip_days, thread }
import ./desk
import ./main { play }
import ./managing
import ./replies
import ./requests { Thread }
import ./visiting

with scenarios

type Person = ann | bo | vi | steward
type Answer = Consent where it is not :not_asked
type Deed = answer(Answer) | reply(ReplyKind) | unsay_first | unsay_last | reword | close | delete

table Pause   | days: Int {
  a_day       | 1
  six_days    | 6
  three_weeks | 21
}

// Ann writes the only request, so that every step bears on the ones before it.
type Step = act(Person, Deed) | pause(Pause) | crash
type Steps = List<Step> where it.size <= 24

data Said { author: Person, kind: ReplyKind, text: Text, day: Int, closings_before: Int }

// Day 0 is the Monday on which it was posted.
data Model {
  consent: Consent,
  story: Text = "Has a new hip.",
  replies: List<Said> = [],
  closings: Int = 0,
  is_deleted: Bool = false,
  today: Int = 0,
  dropped_on: Int = 0,  // the day on which it last went from current to not
}

fn Model.latest_news(self) -> Said? { @replies.last_where(it => it.kind is :news) }

fn Model.is_closed(self) -> Bool {
  @closings > 0 and not @replies.any(it => it.kind is :news and it.closings_before == @closings)
}

fn Model.sundays_left(self) -> Int {
  if @is_closed() or @is_deleted { return 0 }
  var left = 4
  for day in (@latest_news()?.day else 0) + 1..@today {
    if day % 7 == 6 and left > 0 { left -= 1 }
  }

  left
}

fn Model.is_on_board_as(self, consent: Consent) -> Bool {
  @consent == consent and @sundays_left() > 0
}

fn Model.may_read(self, person: Person) -> Bool {
  not @is_deleted and (person is :ann | :vi or @is_on_board_as(:full_story))
}

fn Model.pass_a_day(edit self) {
  was_current = @sundays_left() > 0
  @today += 1
  if was_current and @sundays_left() == 0 { @dropped_on = @today }
}

fn Model.has_just_dropped(self) -> Bool {
  @sundays_left() == 0 and not @is_closed() and @today < @dropped_on + 14
}

fn Model.ask_again(edit self) {
  if @consent is not :nothing { @consent = :not_asked }
}

// Returns whether it's accepted.
fn Model.act(edit self, person: Person, deed: Deed, text: Str) -> Bool {
  if not @may_read(person) { return false }
  if deed is :reword | :close | :delete and person is :bo | :steward { return false }
  is_current = @sundays_left() > 0
  match deed {
    :answer(answer) if person is :vi and (is_current or answer is :nothing) => @consent = answer
    :reply(kind) => {
      if kind is :news and not is_current { @ask_again() }
      @replies.push(Said { author: person, kind, text, day: @today, closings_before: @closings })
    }
    :unsay_first | :unsay_last => if not @replies.is_empty() {
      at = if deed is :unsay_first { 0 } else { @replies.size - 1 }
      if person is not :vi and person != @replies[at].author { return false }
      _ = @replies.remove(at)
    }
    :reword => {
      @story = text
      @ask_again()
    }
    :close if is_current => @closings += 1
    :delete if person is :vi or @consent is not :nothing => @is_deleted = true
    :answer(_) | :close | :delete => return false
  }

  if is_current and @sundays_left() == 0 { @dropped_on = @today }
  true
}

// Each call is made as if from an up-to-date screen, whether or not this person could have one.
fn is_accepted(client: TestClient, shown: Thread, deed: Deed, text: Str) -> Bool {
  (id, seen) = (shown.version.id, Seen.of(shown.version))
  wording = Edit.of(about("Tom", shown.request.story), about("Tom", text))
  answer = match deed {
    :answer(said) => client.post_call(Server.visiting.record_consent(seen, said, "", news_rule: :straight_up))
    :reply(kind) => client.post_call(Server.replies.add(id, Seen.of(shown.readers), :straight_up, kind, text))
    :unsay_first =>
      client.post_call(Server.replies.remove(id, shown.replies.first()?.number else 0))
    :unsay_last => client.post_call(Server.replies.remove(id, shown.replies.last()?.number else 0))
    :reword => client.post_call(Server.managing.change(id, wording))
    :close => client.post_call(Server.managing.close(seen))
    :delete => client.post_call(Server.managing.delete(seen))
  }

  expect answer.status() < 500
  answer.status() == 200
}

fn expect_to_see(model: Model, person: Person, client: TestClient, id: Str) {
  shared = client.send(Server.board.current())
  stories = shared.stories.map(it => (it.story, it.latest_news?.text))
  expect stories.size == Int(model.is_on_board_as(:full_story))
  expect stories.all(it => it == (model.story, model.latest_news()?.text))
  expect shared.names.size == Int(model.is_on_board_as(:first_name))

  if not model.may_read(person) {
    expect thread(client, id) fails e
      and e.kind == if model.is_on_board_as(:first_name) { :forbidden } else { :not_found }
    return
  }

  shown = thread(client, id)
  expect (shown.request.story, shown.request.consent) == (model.story, model.consent)
  expect shown.request.standing.sundays_left == model.sundays_left()
  expect shown.request.standing.is_closed == model.is_closed()
  expect shown.replies.map(it => it.text) == model.replies.map(it => it.text)
  expect (shown.contact is not none) == (person is :ann | :vi)
  expect (shown.readers is :every_member) == model.is_on_board_as(:full_story)
  if person is :vi {
    errands = client.send(Server.desk.errands())
    expect errands.to_ask.size == Int(model.is_on_board_as(:not_asked))
    expect errands.about_to_drop.size == Int(model.sundays_left() == 1)
    expect errands.just_dropped.size == Int(model.has_just_dropped())
  }
}

fn everyone() -> List<TestClient> { Person.all.map(person => signed_in(person.name)) }

fn play_history(first_answer: Answer, steps: [Step]) {
  play(() => {
    (ann, _, vi) = ann_bo_and_vi()
    tom = agreed(ann, vi, "Tom", first_answer)
    var model = Model { consent: first_answer }, clients = everyone(), shown = thread(vi, tom)
    for number, step in steps {
      text: Text = "Step {number}"
      match step {
        :act(person, deed) => expect is_accepted(clients[Int(person)], shown, deed, text)
          == model.act(person, deed, text)
        :pause(pause) => {
          skip_days(pause.days)
          for _ in 0..pause.days { model.pass_a_day() }
          clients = everyone()  // A long history would outlast a sign-in.
        }
        :crash => {
          kill()
          start([])
        }
      }

      for reader in Person.all { expect_to_see(model, reader, clients[Int(reader)], tom) }
      if not model.is_deleted { shown = thread(clients[Int(Person.vi)], tom) }
    }
  })
}

test "the server agrees with a plain model" (first_answer: Answer, steps: Steps) {
  set_time_limit(5m)
  play_history(first_answer, steps)
}

test "a request is closed, brought back by news, agreed to again, and loses that news" {
  play_history(each(:full_story, :first_name, :nothing), [
    :pause(:three_weeks),
    :act(:bo, :reply(:news)),
    :act(:ann, :close),
    :pause(:three_weeks),
    :act(:ann, :reply(:news)),
    :act(:vi, :answer(:full_story)),
    :pause(:six_days),
    :act(:bo, :unsay_last),
    :act(:ann, :unsay_last),
    :crash,
    :act(:vi, :unsay_first),
    :act(:ann, :reply(:encouragement)),
  ])
}

// A generated history seldom closes a request twice.
test "the model agrees on every short run of closings, replies and removals" {
  set_time_limit(5m)
  var steps: List<Step> = [:act(:bo, :reply(:news)), :act(:vi, :close), :act(:ann, :reply(:news))]
  for _ in 0..3 {
    deed: Deed = each(:close, :reply(:news), :reply(:encouragement), :unsay_first, :unsay_last)
    steps.push(:act(:vi, deed))
  }

  play_history(:full_story, steps)
}
