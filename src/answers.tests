import test_tabs { css }
import server/scenarios { anonymous, becomes_true, wait }
import ./account { signed_in }
import ./chapel {
  Reopening, agreed, ann_bo_and_vi, change_request, close_request, post, record, reopened, reply,
  skip_days, thread, tick,
}
import ./desk
import ./main { play }
import ./people { account_id, invited }
import ./revisions { changed_meanwhile }
import ./visiting

with scenarios

test "until consent is recorded, only the writer and the visitor can open a request" {
  play(() => {
    (ann, bo, vi) = ann_bo_and_vi()
    tom = post(ann, "Tom")
    expect thread(ann, tom).request.name == "Tom Pugh" and thread(vi, tom).request.writer == "ann"
    for outsider in [bo, signed_in("steward")] {
      expect thread(outsider, tom) fails e and e.message == "That request isn't on the board."
    }

    expect thread(anonymous(), tom) fails e and e.kind is :signed_out
  })
}

test "the person can change their mind, and the story follows their latest answer" {
  play(() => {
    (ann, bo, vi) = ann_bo_and_vi()
    tom = agreed(ann, vi, "Tom", :full_story)
    expect thread(bo, tom).request.story == "Has a new hip."
    record(vi, tom, :first_name)
    expect thread(bo, tom) fails e and e.message == "Only a first name is shared for that request."
    record(vi, tom, :nothing)
    expect thread(bo, tom) fails e and e.kind is :not_found
    expect thread(ann, tom).request.consent is :nothing
  })
}

test "nobody but a visitor records consent, not even the writer or a steward" {
  play(() => {
    (ann, bo, vi) = ann_bo_and_vi()
    tom = agreed(ann, vi, "Tom", :first_name)
    widening = Server.visiting.record_consent(
      Seen.of(thread(vi, tom).version),
      :full_story,
      "",
      news_rule: :straight_up,
    )
    for other in [ann, bo, signed_in("steward")] {
      expect other.send(widening) fails e and e.message == "Only a pastoral visitor can do that."
    }
  })
}

test "a screen that's out of date can't share a story, but can always hide one" {
  play(() => {
    (ann, _, vi) = ann_bo_and_vi()
    tom = post(ann, "Tom")
    stale = Seen.of(thread(vi, tom).version)
    record(vi, tom, :first_name)
    expect vi.send(
      Server.visiting.record_consent(stale, :full_story, "", news_rule: :straight_up)
    ) fails e and e.message == changed_meanwhile
    _ = vi.send(Server.visiting.record_consent(stale, :nothing, ""))
    expect thread(vi, tom).request.consent is :nothing
  })
}

test "consent doesn't restart the four Sundays" {
  play(() => {
    (ann, bo, vi) = ann_bo_and_vi()
    tom = post(ann, "Tom")
    skip_days(27)
    record(vi, tom, :full_story)
    expect thread(bo, tom).request.standing.sundays_left == 1
    skip_days(1)
    expect thread(bo, tom) fails e and e.kind is :not_found
  })
}

test "when the visitor records a change of mind, the story leaves a member's open screen"
    with test_tabs {
  play(() => {
    (ann, bo, vi) = ann_bo_and_vi()
    address = "/requests/{post(ann, "Tom")}"
    office = vi.open_tab(address)
    office.click("Record their answer")
    expect office.texts(css("aside .badge")) == ["Not asked yet"]
    tick(office, :full_story)
    office.click("Record their answer")
    expect office.texts(css("aside .badge")) == ["Full story"]

    pew = bo.open_tab(address)
    expect pew.is_visible("Has a new hip.") and not pew.is_visible("Record their answer")
    office.click("First name only")
    office.click("Record their answer")
    expect becomes_true(5s, () => pew.is_visible("Only a first name is shared for that request."))
    expect not pew.screen().contains("hip")
  })
}

test "a visitor who stands down sees only what a member does" {
  play(() => {
    (ann, vi) = (invited("ann"), invited("vi", :visitor))
    tom = agreed(ann, vi, "Tom", :nothing)
    signed_in("steward").send(Server.people.set_role(account_id("vi"), :member))
    expect thread(vi, tom) fails e and e.kind is :not_found
  })
}

test "someone's encouragement doesn't hold up a request for nothing to be shared" with test_tabs {
  play(() => {
    (ann, bo, vi) = ann_bo_and_vi()
    tom = agreed(ann, vi, "Tom", :full_story)
    tab = vi.open_tab("/requests/{tom}")
    reply(bo, tom, :encouragement, "Get well soon.")
    wait(3s)
    tab.click("Nothing shared")
    tab.click("Record their answer")
    expect thread(bo, tom) fails e and e.kind is :not_found
  })
}

test "after a change that the visitor may have missed, only an answer that shares less is saved"
    with test_tabs {
  set_time_limit(2m)
  was: Consent = each(:not_asked, :full_story, :first_name, :nothing)
  (answer, is_following) = (each(Consent.full_story, :first_name, :nothing), each(true, false))
  play(() => {
    (ann, _, vi) = ann_bo_and_vi()
    tom = post(ann, "Tom")
    if was is not :not_asked { record(vi, tom, was) }
    tab = vi.open_tab("/requests/{tom}")
    if not is_following { tab.set_network(:offline) }
    reply(ann, tom, :encouragement, "Get well soon.")
    wait(3s)
    tab.set_network(:ok)
    tick(tab, answer)
    tab.click("Record their answer")
    wait(10s)

    shares_less = answer is :nothing or (was, answer) == (:full_story, :first_name)
    expect thread(vi, tom).request.consent == if shares_less { answer } else { was }
  })
}

const note_field = "Who you asked, or how (optional)"

test "a reload doesn't turn a yes to the old words into a yes to the new" with test_tabs {
  play(() => {
    (ann, bo, vi) = ann_bo_and_vi()
    tom = post(ann, "Tom")
    tab = vi.open_tab("/requests/{tom}")
    tick(tab, :full_story)
    tab.type(note_field, "Rang him at home.")
    change_request(ann, tom, story: "Has cancer.")
    tab.reload()
    expect not tab.is_checked("Full story") and tab.screen().contains("Rang him at home.")
    tab.click("Record their answer")
    expect tab.texts(css("aside .badge")) == ["Not asked yet"]
    expect thread(bo, tom) fails e and e.kind is :not_found

    tick(tab, :full_story)
    tab.click("Record their answer")
    expect thread(bo, tom).request.story == "Has cancer."
  })
}

test "however the screen is opened again, no answer is ticked, and the note can still be read"
    with test_tabs {
  set_time_limit(2m)
  (how, answer) = (each(Reopening.all), each(Consent.full_story, :first_name, :nothing))
  change = each("none", "story", "reply")
  play(() => {
    (ann, _, vi) = ann_bo_and_vi()
    tom = post(ann, "Tom")
    first_tab = vi.open_tab("/requests/{tom}")
    tick(first_tab, answer)
    first_tab.type(note_field, "Rang him at home.")
    if change == "story" { change_request(ann, tom, story: "Has cancer.") }
    if change == "reply" { reply(ann, tom, :news, "It's worse than he says.") }
    wait(3s)

    tab = reopened(vi, first_tab, how)
    expect tab.count(css("input:checked")) == 0
    tab.click("Record their answer")
    expect thread(vi, tom).request.consent is :not_asked
    expect tab.screen().contains("Rang him at home.")
  })
}

test "whatever the visitor does meanwhile, a tick for the old words needs a second look"
    with test_tabs {
  set_time_limit(5m)
  (pause, errand) = (each(3s, 11m), each("none", "prayer", "note", "reply", "new tick"))
  is_following = each(true, false)
  play(() => {
    (ann, _, vi) = ann_bo_and_vi()
    tom = post(ann, "Tom")
    tab = vi.open_tab("/requests/{tom}")
    tick(tab, :full_story)
    if not is_following { tab.set_network(:offline) }
    change_request(ann, tom, story: "Has cancer.")
    wait(pause)
    tab.set_network(:ok)
    match errand {
      "prayer" => tab.click("I've prayed for Tom Pugh")
      "note" => {
        tab.type("Add a note", "Rang him.")
        tab.click("Save the note")
      }
      "reply" => {
        tab.type("Your reply", "Get well soon.")
        tab.click("Send encouragement")
      }
      "new tick" => {
        tab.click("First name only")
        tick(tab, :full_story)
      }
      else => {}
    }

    tab.click("Record their answer")
    wait(10s)
    expect thread(vi, tom).request.consent is :not_asked and tab.is_visible("Has cancer.")
    tab.click("Record their answer")
    expect thread(vi, tom).request.consent is :full_story
  })
}

// ## Whether news is checked first

test "the full story needs a choice about news, and neither is ticked beforehand" with test_tabs {
  rule = each(NewsRule.all)
  play(() => {
    (ann, _, vi) = ann_bo_and_vi()
    tom = agreed(ann, vi, "Tom", :first_name)
    tab = vi.open_tab("/requests/{tom}")
    for was in [Consent.first_name, :full_story] {
      expect tab.count(css("input[name=news_rule]")) == 0
      tab.click("Full story")
      expect tab.count(css("input:checked")) == 1
      tab.click("Record their answer")
      expect tab.is_visible(no_news_rule) and thread(vi, tom).request.consent == was
      tab.click(rule.label())
      tab.click("Record their answer")
    }

    expect thread(vi, tom).request.news_rule == rule
    expect tab.texts(css("#visits li:first-child :is(strong, span)"))
      == ["Recorded: Full story", rule.label()]
    expect tab.is_visible("Further news is checked with Tom before it's shared.")
      == (rule is :check_first)
  })
}

test "the check lasts through rewording, closing and other answers, until the next full story" {
  play(() => {
    (ann, _, vi) = ann_bo_and_vi()
    tom = post(ann, "Tom")
    record(vi, tom, :first_name, news_rule: :check_first)
    expect thread(vi, tom).request.news_rule is :straight_up
    record(vi, tom, :full_story, news_rule: :check_first)
    change_request(ann, tom, story: "Has two new hips.")
    for answer in [Consent.first_name, :nothing] { record(vi, tom, answer) }
    close_request(ann, tom)
    reply(ann, tom, :news, "He's home.")
    expect thread(vi, tom).request.news_rule is :check_first
    record(vi, tom, :full_story)
    expect thread(vi, tom).request.news_rule is :straight_up
  })
}

test "a screen that's out of date can add the check to a full story, but can't lift it"
    with test_tabs {
  set_time_limit(2m)
  (was, rule) = (each(Consent.full_story, :first_name), each(NewsRule.all))
  is_following = each(true, false)
  play(() => {
    (ann, _, vi) = ann_bo_and_vi()
    tom = agreed(ann, vi, "Tom", was)
    tab = vi.open_tab("/requests/{tom}")
    if not is_following { tab.set_network(:offline) }
    reply(ann, tom, :encouragement, "Get well soon.")
    wait(3s)
    tab.set_network(:ok)
    tab.click("Full story")
    tab.click(rule.label())
    tab.click("Record their answer")
    wait(10s)

    is_accepted = was is :full_story and rule is :check_first
    expect vi.send(Server.visiting.log(tom)).size == 1 + Int(is_accepted)
    expect (thread(vi, tom).request.news_rule is :check_first) == is_accepted
  })
}

test "an old tick doesn't lift a check that another visitor has added since" with test_tabs {
  play(() => {
    (ann, _, vi) = ann_bo_and_vi()
    tom = post(ann, "Tom")
    tab = vi.open_tab("/requests/{tom}")
    tick(tab, :full_story)
    record(invited("wyn", :visitor), tom, :full_story, news_rule: :check_first)
    wait(11m)
    tab.type("Your reply", "Get well soon.")
    for _ in 0..2 { tab.click("Send encouragement") }
    tab.click("Record their answer")
    expect thread(vi, tom).request.news_rule is :check_first
    tab.click("Record their answer")
    expect thread(vi, tom).request.news_rule is :straight_up
  })
}

// ## A request that's off the board

test "a dropped request takes a nothing and no yes, and keeps its fortnight on the desk" {
  has_news = each(true, false)
  play(() => {
    (ann, _, vi) = ann_bo_and_vi()
    tom = agreed(ann, vi, "Tom", :full_story)
    skip_days(28)
    for yes in [Consent.full_story, :first_name] {
      expect record(vi, tom, yes) fails e and e.message.contains("off the board")
    }

    record(vi, tom, :nothing)
    expect vi.send(Server.visiting.log(tom)) is [latest, _] and latest.answer == :nothing

    if has_news {
      skip_days(1)
      reply(ann, tom, :news, "He's home.")
      request = thread(ann, tom).request
      expect "{request.standing.last_sunday}" == "2027-04-25" and request.consent is :nothing
      expect vi.send(Server.desk.errands()).to_ask.is_empty()
    } else {
      for (days, just_dropped) in [(13, 1), (1, 0)] {
        skip_days(days)
        expect vi.send(Server.desk.errands()).just_dropped.size == just_dropped
      }
    }
  })
}

test "only a visitor records a nothing for a closed request, which stays closed" {
  play(() => {
    (ann, _, vi) = ann_bo_and_vi()
    tom = agreed(ann, vi, "Tom", :full_story)
    skip_days(1)
    close_request(ann, tom)
    recording = Server.visiting.record_consent(Seen.of(thread(vi, tom).version), :nothing, "")
    expect ann.send(recording) fails e and e.kind is :forbidden
    expect signed_in("steward").send(recording) fails e and e.kind is :not_found
    _ = vi.send(recording)
    request = thread(ann, tom).request
    expect request.consent is :nothing and request.standing.is_closed
  })
}

test "the page of a closed or dropped request offers “Nothing shared” alone" with test_tabs {
  is_closed = each(true, false)
  play(() => {
    (ann, _, vi) = ann_bo_and_vi()
    tom = agreed(ann, vi, "Tom", :first_name)
    reply(ann, tom, :encouragement, "Get well soon.")
    if is_closed { close_request(ann, tom) } else { skip_days(28) }
    tab = vi.open_tab("/requests/{tom}")
    expect tab.texts(css(".choice strong")) == ["Nothing shared"] and tab.count(css(".alert")) == 0
    tab.click("Nothing shared")
    tab.type(note_field, "Rang him at home.")
    tab.click("Record their answer")
    expect tab.texts(css("aside .badge")) == ["Nothing shared"]
    expect tab.texts(css("#visits :is(strong, p)"))
      == ["Recorded: Nothing shared", "Rang him at home.", "Recorded: First name only"]
  })
}
