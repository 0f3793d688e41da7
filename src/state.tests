// These tests break each rule in `State.rules` on purpose. The mutations never do, so nothing else
// would notice if a rule were weakened or removed.

const now = Moment.epoch() + 24h * 100

// Ann has asked for prayer for Tom, and Bo has replied.
fn sample_state(consent: Consent = :not_asked, days_ago: Int = 1) -> State {
  var sample = State {}
  sample.requests.insert("tom", Request {
    writer_id: "ann",
    posted_at: now - 24h * days_ago,
    consent,
  })

  sample.stories.insert("tom", Private("tom", Story {
    first_name: "Tom",
    surname: "",
    text: "Ill",
  }))

  add_reply(edit sample, 1, "bo", :encouragement)
  sample
}

fn add_reply(edit db: State, number: Int, author_id: Str, kind: ReplyKind) {
  db.replies.put(("tom", number), Private("tom", Reply { author_id, kind, text: "Hello", at: now }))
}

// Vi is the visitor, Stu is the steward, and the rest are members.
table role_of(user_id: Str) -> Role {
  "vi"  => :visitor
  "stu" => :steward
  else  => :member
}

// Returns whether the rules let `user_id` make this edit.
fn is_allowed(user_id: Str, before: State = sample_state(), make_edit: fn(edit State)) -> Bool {
  var after = copy before, tx = saved_state.fake_tx(user_id, now, role_of(user_id).rank())
  make_edit(edit after)
  saved_state.run_rules(before, after, edit tx)
  tx.broken_rule is none
}

test "only a steward or a visitor can set someone else's name" {
  expect is_allowed(each("ann", "vi", "stu"), db => db.names.put("ann", "Ann"))
  expect not is_allowed("bo", db => db.names.put("ann", "Ann"))
}

test "a request keeps the name and the date that it was posted with" {
  anns = Request { writer_id: "ann", posted_at: now }
  expect is_allowed("ann", db => db.requests.put("new", anns))
  expect not is_allowed("bo", db => db.requests.put("new", anns))
  expect not is_allowed("ann", db => db.requests.put("new", Request {
    ..anns,
    posted_at: now + 1h,
  }))

  expect not is_allowed("ann", db => db.requests.put("tom", anns))
}

fn set_consent(edit db: State, answer: Consent) {
  _ = db.requests.update("tom", request => { request.consent = answer })
}

test "only a pastoral visitor records consent" {
  answer: Consent = each(:full_story, :first_name, :nothing)
  expect is_allowed("vi", db => set_consent(edit db, answer))
  expect not is_allowed(each("ann", "bo", "stu"), db => set_consent(edit db, answer))

  ready_made = Request { writer_id: "ann", posted_at: now, consent: answer }
  expect not is_allowed("ann", db => db.requests.put("new", ready_made))
}

test "anyone else can only set aside a yes" {
  expect is_allowed(
    "ann",
    before: sample_state(:full_story),
    db => set_consent(edit db, :not_asked),
  )
  expect not is_allowed(
    "ann",
    before: sample_state(:nothing),
    db => set_consent(edit db, :not_asked),
  )
  expect not is_allowed(
    "ann",
    before: sample_state(:first_name),
    db => set_consent(edit db, :full_story),
  )
}

fn may_reply(user_id: Str, author_id: Str, before: State) -> Bool {
  is_allowed(user_id, before: before, db => add_reply(edit db, 2, author_id, :encouragement))
}

test "a reply is in its author's name, and on a story that they may read" {
  expect may_reply("bo", "bo", sample_state(:full_story))
  expect may_reply("ann", "ann", sample_state()) and may_reply("vi", "vi", sample_state())
  expect not may_reply("vi", "bo", sample_state(:full_story))
  expect not may_reply("bo", "bo", sample_state(each(:not_asked, :first_name, :nothing)))
  expect not may_reply("bo", "bo", sample_state(:full_story, days_ago: 30))
}

test "a reply is never edited, and only its author or a visitor removes it" {
  expect not is_allowed("bo", db => add_reply(edit db, 1, "bo", :news))
  expect is_allowed(each("bo", "vi"), db => db.replies.remove(("tom", 1)))
  expect not is_allowed(each("ann", "stu"), db => db.replies.remove(("tom", 1)))
}

fn restart_with(edit db: State, kind: ReplyKind) {
  add_reply(edit db, 2, "ann", kind)
  _ = db.requests.update("tom", request => { request.latest_news = News { number: 2, at: now } })
}

test "news restarts the four Sundays, and nothing else does" {
  expect is_allowed("ann", db => restart_with(edit db, :news))
  expect not is_allowed("ann", db => restart_with(edit db, :encouragement))
  expect not is_allowed("ann", db => add_reply(edit db, 2, "ann", :news))
}

test "a request that news brings back is asked about again" {
  lapsed = sample_state(:full_story, days_ago: 30)
  expect not is_allowed("ann", before: lapsed, db => restart_with(edit db, :news))
  expect is_allowed("ann", before: lapsed, db => {
    restart_with(edit db, :news)
    set_consent(edit db, :not_asked)
  })
}

fn reword(edit db: State) {
  db.stories.put("tom", Private("tom", Story { first_name: "Tom", surname: "", text: "Worse" }))
}

test "nobody's story is shared in words that they weren't asked about" {
  shared = sample_state(each(:full_story, :first_name))
  expect not is_allowed(each("ann", "vi"), before: shared, db => reword(edit db))
  expect is_allowed("ann", before: shared, db => {
    reword(edit db)
    set_consent(edit db, :not_asked)
  })
}

fn erase(edit db: State) {
  db.requests.remove("tom")
  db.stories.remove("tom")
  db.replies.remove(("tom", 1))
}

test "only its writer or a visitor changes, closes or deletes a request" {
  (user_id, expected) = each(("ann", true), ("vi", true), ("bo", false), ("stu", false))
  expect is_allowed(user_id, db => reword(edit db)) == expected
  expect is_allowed(user_id, db => db.contacts.put("tom", Private("tom", "Ring"))) == expected
  expect is_allowed(user_id, db => _ = db.requests.update("tom", it => { it.is_closed = true }))
    == expected
  expect is_allowed(user_id, db => erase(edit db)) == expected
}

test "a deleted request leaves nothing behind" {
  expect not is_allowed("ann", db => {
    db.requests.remove("tom")
    if each(true, false) { db.stories.remove("tom") } else { db.replies.remove(("tom", 1)) }
  })
}

test "only a visitor adds to the notes, and nobody rewrites them" {
  visit = Private("tom", Visit { visitor_id: "vi", at: now, answer: none, note: "Rang" })
  expect is_allowed("vi", db => db.visits.put(("tom", 0), visit))
  expect not is_allowed(each("ann", "stu"), db => db.visits.put(("tom", 0), visit))

  var noted = sample_state()
  noted.visits.put(("tom", 0), visit)
  expect not is_allowed("vi", before: noted, db => db.visits.remove(("tom", 0)))
}

test "nobody prays in someone else's name" {
  expect is_allowed("ann", db => db.prayers.put(("tom", "ann"), 3))
  expect not is_allowed("vi", db => db.prayers.put(("tom", "ann"), 3))
}
