import server/saved_state
import server/scenarios { Checkpoint, checkpoint, set_peer, wait }
import ./account { signed_in }
import ./chapel {
  agreed, ann_bo_and_vi, checked, decide, delete_request, post, record, reply, skip_days, thread,
}
import ./main { play }
import ./people { account_id, invited }

with scenarios

// Returns the emails that have been sent to vi, each as one line. Nobody else may get any.
fn mail_since(since: Checkpoint) -> List<Text> {
  to_vi = since.outgoing_calls("MAIL vi@example.com")
  expect since.outgoing_calls("MAIL").size == to_vi.size
  to_vi.map(sent => sent.body.lines().filter(line => not line.is_blank()).join(" "))
}

fn next_days_mail() -> List<Text> {
  since = checkpoint()
  skip_days(1)
  wait(1m)
  mail_since(since)
}

test "the visitors are told each morning, with no names, until everyone has been asked" {
  play(() => {
    (ann, _, vi) = ann_bo_and_vi()
    _ = invited("left", :visitor)
    signed_in("steward").send(Server.people.set_disabled(account_id("left"), true))
    (tom, una) = (post(ann, "Tom"), post(ann, "Una"))
    expect next_days_mail()
      == ["2 requests are waiting for consent. See who they are at https://app.example/visiting"]
    record(vi, tom, :full_story)
    expect next_days_mail()[0].starts_with("1 request is waiting")
    record(vi, una, :nothing)
    expect next_days_mail().is_empty()
  })
}

test "the visitors are told each morning how many requests have news to check, with no names" {
  play(() => {
    (ann, bo, vi) = ann_bo_and_vi()
    (tom, other) = (checked(ann, vi), checked(ann, vi))
    skip_days(15)
    expect next_days_mail().is_empty()
    for _ in 0..2 { reply(bo, tom, :news, "I hear it has spread.") }
    expect next_days_mail()
      == ["1 request has news to check. See who they are at https://app.example/visiting"]
    reply(bo, other, :news, "Home again.")
    expect next_days_mail()[0].starts_with("2 requests have news to check.")
    for news in thread(vi, tom).replies { decide(vi, tom, news.number, :keep_private) }
    record(vi, other, :first_name)
    expect next_days_mail().is_empty()
  })
}

test "the visitors are warned on the Monday and the Friday before a request drops off" {
  play(() => {
    (ann, _, vi) = ann_bo_and_vi()
    _ = agreed(ann, vi, "Tom", :first_name)
    var warned_on = List<Int>()
    for day_of_march in 2..=31 {
      if next_days_mail() is [text] {
        expect text.starts_with("1 request will drop off after Sunday without news.")
        warned_on.push(day_of_march)
      }
    }

    expect warned_on == [22, 26]
  })
}

test "an email gives its reasons in order, and has the warning on Monday but not Tuesday" {
  play(() => {
    (ann, bo, vi) = ann_bo_and_vi()
    _ = agreed(ann, vi, "Tom", :full_story)
    skip_days(20)
    wait(1m)
    (sid, _) = (post(ann, "Sid"), post(ann, "Una"))
    record(vi, sid, :full_story, news_rule: :check_first)
    reply(bo, sid, :news, "Home.")

    daily = "1 request is waiting for consent. 1 request has news to check."
    link = "See who they are at https://app.example/visiting"
    expect next_days_mail() == ["{daily} 1 request will drop off after Sunday without news. {link}"]
    expect next_days_mail() == ["{daily} {link}"]
    expect vi.send(Server.desk.count()) == 3
  })
}

// ## While the mail relay is down

// In this test and the next, the clock jumps a day at a time, which skips most of the retries.
test "Friday's warning still arrives if the mail relay is down until Saturday" {
  play(() => {
    (ann, _, vi) = ann_bo_and_vi()
    _ = agreed(ann, vi, "Tom", :first_name)
    skip_days(24)
    wait(1m)
    set_peer("smtp", :down)
    expect next_days_mail().is_empty()
    set_peer("smtp", :ok)
    expect next_days_mail() is [text] and text.starts_with("1 request will drop off")
  })
}

test "an outage only delays a warning, whichever days it covers, and adds none" {
  set_time_limit(2m)
  (first_day, days, is_someone_waiting) = (each(21..=26), each(1, 2), each(true, false))
  play(() => {
    (ann, _, vi) = ann_bo_and_vi()
    _ = agreed(ann, vi, "Tom", :first_name)
    skip_days(19)
    if is_someone_waiting { _ = post(ann, "Una") }
    wait(1m)

    var is_owed = false
    for day_of_march in 21..=28 {
      is_down = first_day <= day_of_march < first_day + days
      is_owed = is_owed or day_of_march is 22 | 26
      if is_down { set_peer("smtp", :down, optional: true) }  // Some days have no mail.
      since = checkpoint()
      skip_days(1)
      wait(1m)

      // It comes back after the morning's mail was due, in time for the next try.
      if day_of_march == first_day + days {
        set_peer("smtp", :ok, optional: true)
        wait(15m)
      }

      sent = mail_since(since)
      warnings = sent.count(it => it.contains("1 request will drop off"))
      expect warnings == Int(is_owed and not is_down)
      is_owed = is_owed and is_down
    }
  })
}

test "Friday's warning arrives that afternoon, though the relay has been down since Monday" {
  is_someone_waiting = each(true, false)
  play(() => {
    (ann, _, vi) = ann_bo_and_vi()
    _ = agreed(ann, vi, "Tom", :full_story)
    skip_days(21)
    wait(1m)
    if is_someone_waiting { _ = post(ann, "Una") }
    set_peer("smtp", :down)
    wait(99h)
    set_peer("smtp", :ok)
    since = checkpoint()
    wait(6h)
    waiting: Str = if is_someone_waiting { "1 request is waiting for consent. " } else { "" }
    expect mail_since(since) == [
      "{waiting}1 request will drop off after Sunday without news. See who they are at https://app.example/visiting",
    ]
  })
}

// How things stand from one noon until the next.
data Noon { is_down: Bool, is_someone_waiting: Bool }

// Plays the noons from Saturday 20 March. Tom's last Sunday is the 28th. Whenever the relay comes
// back, one email goes if the latest that was held up is under three days old. It has the warning
// if it's within three days of one that had.
fn expect_each_email_to_get_three_days(noons: [Noon]) {
  play(() => {
    (ann, _, vi) = ann_bo_and_vi()
    _ = agreed(ann, vi, "Tom", :first_name)
    skip_days(19)
    wait(3h)

    var held = List<Int>(), una: Text? = none
    for days, noon in noons {
      today = 20 + days
      if noon.is_someone_waiting and una is none { una = post(ann, "Una") }
      if not noon.is_someone_waiting and una.take() is some(id) { delete_request(vi, id) }

      set_peer("smtp", if noon.is_down { :down } else { :ok }, optional: true)
      latest = held.last() else 0
      has_warning = held.any(day => day is 22 | 26 and latest < day + 3)
      is_sent = not noon.is_down and today < latest + 3
      expect_mail_within(1h, is_sent and noon.is_someone_waiting, is_sent and has_warning)

      // One that has nothing left to say isn't kept.
      if not noon.is_down or not (noon.is_someone_waiting or has_warning) { held.clear() }

      is_warning_day = today + 1 is 22 | 26
      if noon.is_down and (noon.is_someone_waiting or is_warning_day) { held.push(today + 1) }
      is_up = not noon.is_down
      expect_mail_within(23h, is_up and noon.is_someone_waiting, is_up and is_warning_day)
    }
  })
}

fn expect_mail_within(time: Duration, has_waiting: Bool, has_warning: Bool) {
  since = checkpoint()
  wait(time)
  sent = mail_since(since)
  said = sent.map(it => (it.contains("waiting for consent"), it.contains("will drop off")))
  expect said == if has_waiting or has_warning { [(has_waiting, has_warning)] } else { [] }
}

test "each email gets its own three days, whatever came of those before it" (noons: [Noon; 8]) {
  set_time_limit(5m)
  expect_each_email_to_get_three_days(noons)
}

// A generated outage is seldom long.
test "each email gets its own three days, through an outage of any length up to a week" {
  set_time_limit(5m)
  (first, is_someone_waiting) = (each(0..7), each(true, false))
  last = each(first..7)
  expect_each_email_to_get_three_days(List.filled_by(8, day => Noon {
    is_down: first <= day <= last,
    is_someone_waiting,
  }))
}

// ## After an upgrade

data EarlierReminders {}

EarlierReminders is jobs.Queue { name = "reminders" }

test "an email that an earlier release queued is still for its visitor and its day" {
  queued_at = Moment.epoch() + 24h * 100
  var tx = saved_state.fake_tx("", queued_at)
  EarlierReminders {}.add(edit tx, "m0668", "m0668")
  job = Reminders {}.first_for(tx, "m0668") else panic("it was queued")
  expect job.value.visitor_id == "m0668" and first_due(job) == 100
}
