// These tests break each rule in `State.rules` on purpose. The mutations never do, so nothing else
// would notice if a rule were weakened or removed.

const now = Moment.epoch() + 24h * 100

// Ann has asked for prayer for Tom, and Bo has replied.
fn sample_state(consent: Consent = :not_asked, days_ago: Int = 1) -> State {
  var sample = State {}
  sample.requests.insert("tom", Request {
    writer_id: "ann",
    posted_at: now - 24h * days_ago,
    consent,
  })

  sample.stories.insert("tom", Private("tom", Story {
    first_name: "Tom",
    surname: "",
    text: "Ill",
  }))

  add_reply(edit sample, 1, "bo", :encouragement)
  sample
}

// The request is 40 days old, and would have dropped off but for Bo's news, in replies 2 and 3.
fn state_with_news() -> State {
  var sample = sample_state(:full_story, days_ago: 40)
  add_reply(edit sample, 2, "bo", :news, at: earlier_news.at)
  add_reply(edit sample, 3, "bo", :news, at: last_news.at)
  count_from(edit sample, last_news)
  sample
}

const earlier_news = News { number: 2, at: now - 24h * 10 }
const last_news = News { number: 3, at: now - 24h }

// Vi is the visitor, Stu is the steward, and the rest are members.
table role_of(user_id: Str) -> Role {
  "vi"  => :visitor
  "stu" => :steward
  else  => :member
}

// Returns the first rule that this edit by `user_id` breaks. The tests say which one they expect,
// or another rule's refusal could hide that this one had been weakened.
fn broken_rule(user_id: Str, before: State = sample_state(), make_edit: fn(edit State)) -> Text? {
  var after = copy before, tx = saved_state.fake_tx(user_id, now, role_of(user_id).rank())
  make_edit(edit after)
  saved_state.run_rules(before, after, edit tx)
  Text((try tx.broken_rule).text())
}

fn is_allowed(user_id: Str, before: State = sample_state(), make_edit: fn(edit State)) -> Bool {
  broken_rule(user_id, before: before, make_edit) is none
}

// ## Edits that several subjects use

fn change(edit db: State, make_edit: fn(edit Request)) {
  _ = db.requests.update("tom", request => {
    request.revision += 1
    make_edit(edit request)
  })
}

fn set_consent(edit db: State, answer: Consent) {
  change(edit db, it => { it.consent = answer })
}

fn record(edit db: State, answer: Consent) {
  set_consent(edit db, answer)
  write_note(edit db, Visit { ..visit, answer })
}

fn reword(edit db: State) {
  db.stories.put("tom", Private("tom", Story { first_name: "Tom", surname: "", text: "Worse" }))
  change(edit db, _ => {})
}

fn erase(edit db: State) {
  db.requests.remove("tom")
  db.stories.remove("tom")
  db.replies.remove(("tom", 1))
}

fn add_reply(edit db: State, number: Int, author_id: Str, kind: ReplyKind, at: Moment = now) {
  db.replies.put(("tom", number), Private("tom", Reply { author_id, kind, text: "Hello", at }))
  change(edit db, it => { it.revision = number })
}

fn remove_reply(edit db: State, number: Int) {
  db.replies.remove(("tom", number))
  change(edit db, _ => {})
}

fn count_from(edit db: State, news: News?) {
  change(edit db, it => { it.latest_news = news })
}

fn restart_with(edit db: State, kind: ReplyKind) {
  add_reply(edit db, 2, "ann", kind)
  count_from(edit db, News { number: 2, at: now })
}

const visit = Visit { visitor_id: "vi", at: now, answer: none, note: "Rang" }

fn write_note(edit db: State, note: Visit) { db.visits.put(("tom", 0), Private("tom", note)) }

// ## The names on accounts

test "only a steward or a visitor can set someone else's name" {
  rule = "only a steward or a visitor can set someone else's name"
  expect is_allowed(each("ann", "vi", "stu"), db => db.names.put("ann", "Ann"))
  expect broken_rule("bo", db => db.names.put("ann", "Ann")) == rule
}

test "only a steward changes a name" {
  rule = "only a steward changes a name"
  var named = sample_state()
  named.names.put("ann", "Ann")
  expect is_allowed("stu", before: named, db => db.names.put("ann", "Bo"))
  expect broken_rule(each("ann", "vi"), before: named, db => db.names.put("ann", "Bo")) == rule
  expect broken_rule("ann", before: named, db => db.names.remove("ann")) == rule
}

// ## Consent

const consent_rule = "only a pastoral visitor records consent"

test "only a pastoral visitor records consent" {
  answer: Consent = each(:full_story, :first_name, :nothing)
  expect is_allowed("vi", db => record(edit db, answer))
  expect broken_rule(each("ann", "bo", "stu"), db => set_consent(edit db, answer)) == consent_rule

  ready_made = Request { writer_id: "ann", posted_at: now, consent: answer }
  expect broken_rule("ann", db => db.requests.put("new", ready_made)) == consent_rule
}

// The request has dropped off, so there's a reason to ask again.
fn writer_changes(from: Consent, to: Consent) -> Text? {
  broken_rule("ann", before: sample_state(from, days_ago: 30), db => set_consent(edit db, to))
}

test "anyone but a visitor can only set aside a yes" {
  expect writer_changes(:full_story, :not_asked) is none
  expect writer_changes(:nothing, :not_asked) == consent_rule
  expect writer_changes(:first_name, :full_story) == consent_rule
}

test "an answer goes in the notes, and a yes is only recorded for a request that's current" {
  rule = "an answer goes in the notes, and a yes is only recorded for a request that's current"
  answer: Consent = each(:full_story, :first_name, :nothing)
  lapsed = sample_state(days_ago: 30)
  expect broken_rule("vi", db => set_consent(edit db, answer)) == rule
  late = broken_rule("vi", before: lapsed, db => record(edit db, answer))
  expect if answer is :nothing { late is none } else { late == rule }

  misnoted = broken_rule("vi", db => {
    record(edit db, if answer is :first_name { :full_story } else { :first_name })
    set_consent(edit db, answer)
  })

  expect misnoted == rule
}

test "only a pastoral visitor sets aside or erases a nothing" {
  refused = sample_state(:nothing, days_ago: each(1, 30))
  expect is_allowed("vi", before: refused, db => erase(edit db))
  expect broken_rule(each("ann", "bo", "stu"), before: refused, db => erase(edit db))
    == "only a pastoral visitor sets aside or erases a nothing"
}

test "only a pastoral visitor changes whose a nothing is" {
  (user_id, consent) = (each("ann", "vi", "bo", "stu"), each(Consent.nothing, :not_asked))
  (first_name, surname) = each(("Una", ""), ("Tom", "Rees"), ("Tom ", " "))
  broken = broken_rule(user_id, before: sample_state(consent, days_ago: each(1, 30)), db => {
    db.stories.put("tom", Private("tom", Story { first_name, surname, text: "Worse" }))
    change(edit db, _ => {})
  })

  expect (broken == "only a pastoral visitor changes whose a nothing is")
    == (consent is :nothing and user_id != "vi" and first_name != "Tom ")
}

test "nobody's story is shared in words that they weren't asked about" {
  shared = sample_state(each(:full_story, :first_name))
  expect broken_rule(each("ann", "vi"), before: shared, db => reword(edit db))
    == "nobody's story is shared in words that they weren't asked about"
  expect is_allowed("ann", before: shared, db => {
    reword(edit db)
    set_consent(edit db, :not_asked)
  })
}

test "a yes is only set aside for new words, or once the request has left the board" {
  rule = "a yes is only set aside for new words, or once the request has left the board"
  (user_id, shared) = (each("ann", "vi"), sample_state(each(:full_story, :first_name)))
  expect broken_rule(user_id, before: shared, db => set_consent(edit db, :not_asked)) == rule

  space = each(" ", "\n", "\u{a0}", "\u{200b}")
  respaced = broken_rule(user_id, before: shared, db => {
    db.stories.put("tom", Private("tom", Story {
      first_name: "Tom ",
      surname: space,
      text: "Ill{space}",
    }))

    set_consent(edit db, :not_asked)
  })

  expect respaced == rule
}

// ## Posting, changing and deleting a request

test "a request keeps the name and the date that it was posted with" {
  rule = "a request keeps the name and the date that it was posted with"
  anns = Request { writer_id: "ann", posted_at: now }
  postdated = Request { ..anns, posted_at: now + 1h }
  expect is_allowed("ann", db => {
    db.requests.put("new", anns)
    db.stories.put("new", Private("new", Story { first_name: "Una", surname: "", text: "Ill" }))
  })

  expect broken_rule("bo", db => db.requests.put("new", anns)) == rule
  expect broken_rule("ann", db => db.requests.put("new", postdated)) == rule
  expect broken_rule("ann", db => db.requests.put("tom", anns)) == rule
  expect broken_rule("vi", db => change(edit db, it => { it.writer_id = "bo" })) == rule
}

table NamePart     | text: Str  | is_letter: Bool | is_filler: Bool {
  plain            | "T"        | true            | false
  accented         | "â"        | true            | false
  hangul           | "민"       | true            | false
  hyphen           | "-"        | false           | false
  apostrophe       | "'"        | false           | false
  curly_apostrophe | "’"        | false           | false
  accent           | "\u{302}"  | false           | false
  initial_filler   | "\u{115f}" | false           | true
  medial_filler    | "\u{1160}" | false           | true
  filler           | "\u{3164}" | false           | true
  halfwidth_filler | "\u{ffa0}" | false           | true
}

type NameParts = List<NamePart> where 1 <= it.size <= 5

test "a new first name has a letter, and no blank filler" (parts: NameParts) {
  rule = "a new first name has a letter, and no blank filler"
  story = Story { first_name: parts.map(it => Text(it.text)).join(""), surname: "", text: "Worse" }
  is_a_name = parts.any(it => it.is_letter) and not parts.any(it => it.is_filler)
  var saved = sample_state()
  is_already_saved = each(false, true)
  if is_already_saved {
    saved.stories.put("tom", Private("tom", Story { ..story, text: "Ill" }))
  }

  broken = broken_rule("ann", before: saved, db => {
    db.stories.put("tom", Private("tom", story))
    change(edit db, _ => {})
  })

  expect if is_a_name or is_already_saved { broken is none } else { broken == rule }
}

test "only its writer or a visitor changes, closes or deletes a request" {
  rule = "only its writer or a visitor changes, closes or deletes a request"
  user_id = each("ann", "vi", "bo", "stu")
  expected: Text? = if user_id is "ann" | "vi" { none } else { rule }
  lapsed = sample_state(:full_story, days_ago: 30)
  expect broken_rule(user_id, db => reword(edit db)) == expected
  expect broken_rule(user_id, db => db.contacts.put("tom", Private("tom", "Ring"))) == expected
  expect broken_rule(user_id, db => change(edit db, it => { it.is_closed = true })) == expected
  expect broken_rule(user_id, before: lapsed, db => set_consent(edit db, :not_asked)) == expected
  expect broken_rule(user_id, db => erase(edit db)) == expected
}

test "a request always has its story" {
  (user_id, how) = (each("ann", "vi"), each("never saved", "removed", "misfiled"))
  broken = broken_rule(user_id, db => {
    story = Story { first_name: "Tom", surname: "", text: "Ill" }
    match how {
      "never saved" => db.requests.put("new", Request { writer_id: user_id, posted_at: now })
      "removed" => db.stories.remove("tom")
      else => db.stories.put("tom", Private("una", story))
    }

    change(edit db, _ => {})
  })

  expect broken == "a request always has its story"
}

test "a deleted request leaves nothing behind" {
  var full = sample_state()
  full.contacts.put("tom", Private("tom", "Ring"))
  full.visits.put(("tom", 0), Private("tom", visit))
  full.prayers.put(("tom", "bo"), 3)
  full.sunday_words.put("tom", Private("tom", "Home"))
  full.holds.put(("tom", 1), :waiting)
  left_behind = each("story", "contact", "words", "reply", "hold", "note", "prayer", "nothing")
  broken = broken_rule("ann", before: full, db => {
    db.requests.remove("tom")
    if left_behind != "story" { db.stories.remove("tom") }
    if left_behind != "contact" { db.contacts.remove("tom") }
    if left_behind != "words" { db.sunday_words.remove("tom") }
    if left_behind != "reply" { db.replies.remove(("tom", 1)) }
    if left_behind != "hold" { db.holds.remove(("tom", 1)) }
    if left_behind != "note" { db.visits.remove(("tom", 0)) }
    if left_behind != "prayer" { db.prayers.remove(("tom", "bo")) }
  })

  expect if left_behind == "nothing" {
    broken is none
  } else {
    broken == "a deleted request leaves nothing behind"
  }
}

// ## Replies and prayers

fn replying(user_id: Str, author_id: Str, before: State) -> Text? {
  broken_rule(user_id, before: before, db => add_reply(edit db, 2, author_id, :encouragement))
}

const reply_rule = "a reply is in its author's name, and on a story that they may read"

test "a reply is in its author's name, and on a story that they may read" {
  expect replying("bo", "bo", sample_state(:full_story)) is none
  expect replying("ann", "ann", sample_state()) is none
  expect replying("vi", "vi", sample_state()) is none
  expect replying("vi", "bo", sample_state(:full_story)) == reply_rule
  expect replying("bo", "bo", sample_state(each(:not_asked, :first_name, :nothing))) == reply_rule
  expect replying("bo", "bo", sample_state(:full_story, days_ago: 30)) == reply_rule
}

test "a reply is never edited, and only its author or a visitor removes it" {
  expect broken_rule("bo", db => add_reply(edit db, 1, "bo", :news)) == reply_rule
  expect is_allowed(each("bo", "vi"), db => remove_reply(edit db, 1))
  expect broken_rule(each("ann", "stu"), db => remove_reply(edit db, 1)) == reply_rule
}

test "nobody prays in someone else's name" {
  expect is_allowed("ann", db => db.prayers.put(("tom", "ann"), 3))
  expect broken_rule("vi", db => db.prayers.put(("tom", "ann"), 3))
    == "nobody prays in someone else's name"
}

// ## The four Sundays

const restart_rule =
  "news restarts the four Sundays, and a request that it brings back is asked about again"

test "news restarts the four Sundays, and nothing else does" {
  expect is_allowed("ann", db => restart_with(edit db, :news))
  expect broken_rule("ann", db => restart_with(edit db, :encouragement))
    == "only news restarts the four Sundays"
  expect broken_rule("ann", db => add_reply(edit db, 2, "ann", :news)) == restart_rule
}

test "a request that news brings back is asked about again" {
  lapsed = sample_state(:full_story, days_ago: 30)
  expect broken_rule("ann", before: lapsed, db => restart_with(edit db, :news)) == restart_rule
  expect is_allowed("ann", before: lapsed, db => {
    restart_with(edit db, :news)
    set_consent(edit db, :not_asked)
  })
}

const latest_news_rule = "the four Sundays are counted from the latest news that's still there"

test "news that's still there can't be set aside, even by a visitor" {
  (user_id, newsy) = (each("ann", "bo", "cy", "vi"), state_with_news())
  expect broken_rule(user_id, before: newsy, db => count_from(edit db, none))
    == "a request only drops off early if it's closed or deleted, or its latest news is removed"
  expect broken_rule(user_id, before: newsy, db => count_from(edit db, earlier_news))
    == latest_news_rule
}

fn removing_the_last_news(then_from: News?) -> Text? {
  broken_rule("bo", before: state_with_news(), db => {
    remove_reply(edit db, 3)
    count_from(edit db, then_from)
  })
}

test "news that has been removed doesn't count, and the news before it does" {
  expect removing_the_last_news(then_from: earlier_news) is none
  expect removing_the_last_news(then_from: last_news) == latest_news_rule
  expect removing_the_last_news(then_from: none) == latest_news_rule
  expect is_allowed("bo", before: state_with_news(), db => remove_reply(edit db, 2))
}

test "a start checks the latest news of every request" {
  var saved = state_with_news()
  expect invariants.all_latest_news_is_right(saved)
  match each("gone", "overlooked", "misdated", "past the revision") {
    "gone" => saved.replies.remove(("tom", 3))
    "overlooked" => count_from(edit saved, earlier_news)
    "misdated" => count_from(edit saved, News { ..last_news, at: now })
    else => change(edit saved, it => { it.revision = 2 })
  }

  expect not invariants.all_latest_news_is_right(saved)
}

const desk_rule = "however a request drops off, it's kept on the visitor's desk"

test "however a request drops off, it's kept on the visitor's desk" {
  var old_story = sample_state(:full_story, days_ago: 60)
  add_reply(edit old_story, 2, "bo", :news, at: earlier_news.at)
  count_from(edit old_story, earlier_news)
  is_kept = each(true, false)
  broken = broken_rule("bo", before: old_story, db => {
    remove_reply(edit db, 2)
    count_from(edit db, none)
    if is_kept {
      change(edit db, it => { it.kept_until = sundays.day_of(now) - 1 })
    }
  })

  expect if is_kept { broken is none } else { broken == desk_rule }
}

// ## Closing and coming back

fn reopen(edit db: State) {
  change(edit db, it => { it.is_closed = false })
}

test "only new news reopens a request, and then the person is asked again" {
  var closed = each(sample_state(:full_story), sample_state(:not_asked), state_with_news())
  change(edit closed, it => { it.is_closed = true })
  expect broken_rule(each("ann", "vi"), before: closed, db => reopen(edit db))
    == "only new news reopens a request"

  keeps_consent = each(true, false)
  broken = broken_rule("ann", before: closed, db => {
    reopen(edit db)
    add_reply(edit db, 9, "ann", :news)
    count_from(edit db, News { number: 9, at: now })
    change(edit db, it => { it.reopened_by = 9 })
    if not keeps_consent { set_consent(edit db, :not_asked) }
  })

  was_shared = closed.requests.get("tom")?.consent == :full_story
  expect if keeps_consent and was_shared { broken == restart_rule } else { broken is none }
}

const closing_rule =
  "a request that has been closed is open only while news since then is still there"

// It was closed, and then reopened by this one of Bo's two pieces of news.
fn reopened_by(news: News) -> State {
  var sample = state_with_news()
  change(edit sample, it => { it.reopened_by = news.number })
  sample
}

fn remove_the_last_news(edit db: State) {
  remove_reply(edit db, 3)
  count_from(edit db, earlier_news)
}

test "a request that has been closed is open only while news since then is still there" {
  (user_id, reopened) = (each("bo", "vi"), reopened_by(last_news))
  expect broken_rule(user_id, before: reopened, db => remove_the_last_news(edit db)) == closing_rule
  expect is_allowed(user_id, before: reopened_by(earlier_news), db => remove_the_last_news(edit db))
}

test "another member's removal closes a request only if an old closing then stands" {
  (before, stands) = each(
    (reopened_by(last_news), true),
    (reopened_by(earlier_news), false),
    (state_with_news(), false),
  )
  broken = broken_rule("bo", before: before, db => {
    remove_the_last_news(edit db)
    change(edit db, it => { it.is_closed = true })
  })

  expect if stands {
    broken is none
  } else {
    broken == "only its writer or a visitor changes, closes or deletes a request"
  }
}

test "a closing can't be forgotten, either at the reopening or later" {
  forgotten = broken_rule("vi", before: reopened_by(last_news), db => {
    change(edit db, it => { it.reopened_by = none })
  })

  expect forgotten == closing_rule

  var closed = sample_state()
  _ = closed.requests.update("tom", it => { it.is_closed = true })
  unmarked = broken_rule("ann", before: closed, db => {
    reopen(edit db)
    restart_with(edit db, :news)
  })

  expect unmarked == closing_rule
}

test "a request that has left the board isn't shared again without asking" {
  // The latest news was dated long ago, by a clock that was wrong.
  var lapsed = state_with_news()
  add_reply(edit lapsed, 4, "ann", :news, at: now - 24h * 35)
  count_from(edit lapsed, News { number: 4, at: now - 24h * 35 })
  broken = broken_rule("ann", before: lapsed, db => {
    remove_reply(edit db, 4)
    count_from(edit db, last_news)
  })

  expect broken == "a request that has left the board isn't shared again without asking"
}

// ## Checking news first

fn set_rule(edit db: State, rule: NewsRule) {
  change(edit db, it => { it.news_rule = rule })
}

fn record_rule(edit db: State, rule: NewsRule) {
  set_rule(edit db, rule)
  write_note(edit db, Visit { ..visit, answer: :full_story, detail: :news_rule(rule) })
}

test "only a pastoral visitor sets or lifts the check, with a full story that goes in the notes" {
  rule = "only a pastoral visitor sets or lifts the check, with a full story that goes in the notes"
  (was, chosen) = each((NewsRule.straight_up, NewsRule.check_first), (:check_first, :straight_up))
  var shared = sample_state(:full_story), by_name = sample_state(:first_name)
  set_rule(edit shared, was)
  set_rule(edit by_name, was)
  expect is_allowed("vi", before: shared, db => record_rule(edit db, chosen))
  expect broken_rule("vi", before: by_name, db => record_rule(edit db, chosen)) == rule
  user_id = each("ann", "bo", "stu", "vi")
  expect broken_rule(user_id, before: shared, db => set_rule(edit db, chosen)) == rule

  misnoted = broken_rule("vi", before: shared, db => {
    record_rule(edit db, was)
    set_rule(edit db, chosen)
  })

  expect misnoted == rule
}

const waiting_rule = "news waits just if it's written under the check"

test "news waits just if it's written under the check" {
  (rule, kind) = (each(NewsRule.all), each(ReplyKind.all))
  hold: Hold? = each(none, :waiting, :kept_private)
  var sample = sample_state(each(:full_story, :first_name))
  set_rule(edit sample, rule)
  broken = broken_rule("ann", before: sample, db => {
    add_reply(edit db, 9, "ann", kind)
    if kind is :news { count_from(edit db, News { number: 9, at: now }) }
    if hold is some(it) { db.holds.put(("tom", 9), it) }
  })

  right: Hold? = if rule is :check_first and kind is :news { :waiting } else { none }
  expect if hold == right { broken is none } else { broken == waiting_rule }
}

// Bo's earlier news is held back.
fn state_with_hold(hold: Hold) -> State {
  var sample = state_with_news()
  sample.holds.put(("tom", 2), hold)
  sample
}

const hold_rule =
  "only a pastoral visitor decides on news, a piece at a time, and that goes in the notes"

fn set_hold(edit db: State, number: Int, hold: Hold?) {
  if hold is some(it) {
    db.holds.put(("tom", number), it)
  } else {
    db.holds.remove(("tom", number))
  }

  change(edit db, _ => {})
}

test "a hold goes with its news, and not before" {
  held = state_with_hold(each(Hold.all))
  expect broken_rule("bo", before: held, db => remove_reply(edit db, 2)) == waiting_rule
  expect broken_rule(each("ann", "bo", "stu", "vi"), before: held, db => set_hold(edit db, 2, none))
    == hold_rule
  expect broken_rule("vi", before: held, db => set_hold(edit db, 9, :waiting)) == hold_rule
  expect is_allowed("bo", before: held, db => {
    remove_reply(edit db, 2)
    db.holds.remove(("tom", 2))
  })
}

fn note_decision(edit db: State, number: Int, verdict: Verdict) {
  decision = Decision { news: News { number, at: now }, author_id: "bo", verdict }
  write_note(edit db, Visit { ..visit, detail: :decision(decision) })
}

test "a hold only changes as its line in the notes says, and is only lifted for a full story" {
  hold: Hold? = each(none, :kept_private)
  (verdict, noted, consent) = (each(Verdict.all), each(2, 3), each(Consent.full_story, :first_name))
  var held = state_with_hold(:waiting)
  set_consent(edit held, consent)
  broken = broken_rule("vi", before: held, db => {
    set_hold(edit db, 2, hold)
    note_decision(edit db, noted, verdict)
  })

  is_right = noted == 2
    and if verdict is :share { hold is none and consent is :full_story } else { hold is not none }
  expect if is_right { broken is none } else { broken == hold_rule }
}

test "encouragement can't be held back" {
  broken = broken_rule("vi", before: state_with_news(), db => {
    set_hold(edit db, 1, :kept_private)
    note_decision(edit db, 1, :keep_private)
  })

  expect broken == hold_rule
}

// ## Words for Sunday

fn set_words(edit db: State, words: Text?) {
  if words is some(it) {
    db.sunday_words.put("tom", Private("tom", it))
  } else {
    db.sunday_words.remove("tom")
  }

  change(edit db, _ => {})
}

fn state_with_words(days_ago: Int = 1) -> State {
  var sample = sample_state(:full_story, days_ago: days_ago)
  set_words(edit sample, "Home")
  sample
}

fn record_words(edit db: State, words: Text?) {
  set_words(edit db, words)
  write_note(edit db, Visit { ..visit, detail: if words is none { :no_words } else { :new_words } })
}

test "only a pastoral visitor changes the words for Sunday, and that goes in the notes" {
  rule = "only a pastoral visitor changes the words for Sunday, and that goes in the notes"
  words: Text? = each("Walking", none)
  (worded, lapsed) = (state_with_words(), state_with_words(days_ago: 30))
  expect is_allowed("vi", before: worded, db => record_words(edit db, words))
  expect broken_rule("vi", before: lapsed, db => record_words(edit db, words)) == rule
  expect broken_rule("vi", before: sample_state(:first_name), db => record_words(edit db, "Home"))
    == rule
  expect broken_rule(
    each("ann", "bo", "stu", "vi"),
    before: worded,
    db => set_words(edit db, words),
  ) == rule
}

test "words for Sunday go with the full story that they were agreed under" {
  rule = "words for Sunday go with the full story that they were agreed under"
  (answer, are_kept) = (each(Consent.not_asked, :first_name, :nothing), each(true, false))
  broken = broken_rule("vi", before: state_with_words(), db => {
    if answer is :not_asked { reword(edit db) }
    record(edit db, answer)
    if not are_kept { set_words(edit db, none) }
  })

  expect if are_kept { broken == rule } else { broken is none }
}

// ## The visitors' notes

test "only a visitor adds to the notes, in their own name, and nobody rewrites them" {
  rule = "only a visitor adds to the notes, in their own name, and nobody rewrites them"
  expect is_allowed("vi", db => write_note(edit db, visit))
  other = each("ann", "stu")
  expect broken_rule(other, db => write_note(edit db, Visit { ..visit, visitor_id: other })) == rule
  expect broken_rule("vi", db => write_note(edit db, Visit { ..visit, visitor_id: other })) == rule
  expect broken_rule("vi", db => write_note(edit db, Visit { ..visit, at: now - 24h })) == rule

  var noted = sample_state()
  write_note(edit noted, visit)
  rewritten = Visit { ..visit, note: "Called in" }
  expect broken_rule("vi", before: noted, db => db.visits.remove(("tom", 0))) == rule
  expect broken_rule("vi", before: noted, db => write_note(edit db, rewritten)) == rule
}

// ## Revisions

const revision_rule = "a change to a request, its story or its replies raises its revision"

test "a change to a request, its story or its replies raises its revision" {
  what = each("request", "story", "new reply", "old reply")
  unrevised = broken_rule("vi", db => {
    match what {
      "request" => change(edit db, it => { it.is_closed = true })
      "story" => reword(edit db)
      "new reply" => add_reply(edit db, 2, "vi", :encouragement)
      else => remove_reply(edit db, 1)
    }

    change(edit db, it => { it.revision = 1 })
  })

  expect unrevised == revision_rule

  // A reply can't be slipped in among the earlier ones, either.
  slipped_in = broken_rule("vi", db => {
    add_reply(edit db, 0, "vi", :encouragement)
    change(edit db, it => { it.revision = 2 })
  })

  expect slipped_in == revision_rule
}

test "a decision on news raises the revision" {
  unrevised = broken_rule("vi", before: state_with_news(), db => {
    db.holds.put(("tom", 3), :kept_private)
    note_decision(edit db, 3, :keep_private)
  })

  expect unrevised == revision_rule
}

test "a change to the words for Sunday raises the revision" {
  words: Text? = each("Walking", none)
  worded = state_with_words()
  unrevised = broken_rule("vi", before: worded, db => {
    record_words(edit db, words)
    change(edit db, it => { it.revision = worded.requests.get("tom")?.revision else 0 })
  })

  expect unrevised == revision_rule
}
