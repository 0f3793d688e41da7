import test_tabs { css }
import server/scenarios { anonymous, becomes_true, wait }
import ./account { signed_in }
import ./chapel {
  agreed, ann_bo_and_vi, change_request, close_request, note_field, post, record, reply, skip_days,
  thread, tick,
}
import ./desk
import ./main { play }
import ./people { account_id, invited }
import ./visiting

with scenarios

test "until consent is recorded, only the writer and the visitor can open a request" {
  play(() => {
    (ann, bo, vi) = ann_bo_and_vi()
    tom = post(ann, "Tom")
    expect thread(ann, tom).request.name == "Tom Pugh" and thread(vi, tom).request.writer == "ann"
    for outsider in [bo, signed_in("steward")] {
      expect thread(outsider, tom) fails e and e.message == "That request isn't on the board."
    }

    expect thread(anonymous(), tom) fails e and e.kind is :signed_out
  })
}

test "the person can change their mind, and the story follows their latest answer" {
  play(() => {
    (ann, bo, vi) = ann_bo_and_vi()
    tom = agreed(ann, vi, "Tom", :full_story)
    expect thread(bo, tom).request.story == "Has a new hip."
    record(vi, tom, :first_name)
    expect thread(bo, tom) fails e and e.message == "Only a first name is shared for that request."
    record(vi, tom, :nothing)
    expect thread(bo, tom) fails e and e.kind is :not_found
    expect thread(ann, tom).request.consent is :nothing
  })
}

test "nobody but a visitor records consent, not even the writer or a steward" {
  play(() => {
    (ann, bo, vi) = ann_bo_and_vi()
    tom = agreed(ann, vi, "Tom", :first_name)
    widening = Server.visiting.record_consent(
      Seen.of(thread(vi, tom).version),
      :full_story,
      "",
      news_rule: :straight_up,
    )
    for other in [ann, bo, signed_in("steward")] {
      expect other.send(widening) fails e and e.message == "Only a pastoral visitor can do that."
    }
  })
}

test "consent doesn't restart the four Sundays" {
  play(() => {
    (ann, bo, vi) = ann_bo_and_vi()
    tom = post(ann, "Tom")
    skip_days(27)
    record(vi, tom, :full_story)
    expect thread(bo, tom).request.standing.sundays_left == 1
    skip_days(1)
    expect thread(bo, tom) fails e and e.kind is :not_found
  })
}

test "when the visitor records a change of mind, the story leaves a member's open screen"
    with test_tabs {
  play(() => {
    (ann, bo, vi) = ann_bo_and_vi()
    address = "/requests/{post(ann, "Tom")}"
    office = vi.open_tab(address)
    office.click("Record their answer")
    expect office.texts(css("aside .badge")) == ["Not asked yet"]
    tick(office, :full_story)
    office.click("Record their answer")
    expect office.texts(css("aside .badge")) == ["Full story"]

    pew = bo.open_tab(address)
    expect pew.is_visible("Has a new hip.") and not pew.is_visible("Record their answer")
    office.click("First name only")
    office.click("Record their answer")
    expect becomes_true(5s, () => pew.is_visible("Only a first name is shared for that request."))
    expect not pew.screen().contains("hip")
  })
}

test "a visitor who stands down sees only what a member does" {
  play(() => {
    (ann, vi) = (invited("ann"), invited("vi", :visitor))
    tom = agreed(ann, vi, "Tom", :nothing)
    signed_in("steward").send(Server.people.set_role(account_id("vi"), :member))
    expect thread(vi, tom) fails e and e.kind is :not_found
  })
}

test "someone's encouragement doesn't hold up a request for nothing to be shared" with test_tabs {
  play(() => {
    (ann, bo, vi) = ann_bo_and_vi()
    tom = agreed(ann, vi, "Tom", :full_story)
    tab = vi.open_tab("/requests/{tom}")
    reply(bo, tom, :encouragement, "Get well soon.")
    wait(3s)
    tab.click("Nothing shared")
    tab.click("Record their answer")
    expect thread(bo, tom) fails e and e.kind is :not_found
  })
}

// ## Whether news is checked first

test "the full story needs a choice about news, and neither is ticked beforehand" with test_tabs {
  rule = each(NewsRule.all)
  play(() => {
    (ann, _, vi) = ann_bo_and_vi()
    tom = agreed(ann, vi, "Tom", :first_name)
    tab = vi.open_tab("/requests/{tom}")
    for was in [Consent.first_name, :full_story] {
      expect tab.count(css("input[name=news_rule]")) == 0
      tab.click("Full story")
      expect tab.count(css("input:checked")) == 1
      tab.click("Record their answer")
      expect tab.is_visible(no_news_rule) and thread(vi, tom).request.consent == was
      tab.click(rule.label())
      tab.click("Record their answer")
    }

    expect thread(vi, tom).request.news_rule == rule
    expect tab.texts(css("#visits li:first-child :is(strong, span)"))
      == ["Recorded: Full story", rule.label()]
    expect tab.is_visible("Further news is checked with Tom before it's shared.")
      == (rule is :check_first)
  })
}

test "the check lasts through rewording, closing and other answers, until the next full story" {
  play(() => {
    (ann, _, vi) = ann_bo_and_vi()
    tom = post(ann, "Tom")
    record(vi, tom, :first_name, news_rule: :check_first)
    expect thread(vi, tom).request.news_rule is :straight_up
    record(vi, tom, :full_story, news_rule: :check_first)
    change_request(ann, tom, story: "Has two new hips.")
    for answer in [Consent.first_name, :nothing] { record(vi, tom, answer) }
    close_request(ann, tom)
    reply(ann, tom, :news, "He's home.")
    expect thread(vi, tom).request.news_rule is :check_first
    record(vi, tom, :full_story)
    expect thread(vi, tom).request.news_rule is :straight_up
  })
}

// ## A request that's off the board

test "a dropped request takes a nothing and no yes, and keeps its fortnight on the desk" {
  has_news = each(true, false)
  play(() => {
    (ann, _, vi) = ann_bo_and_vi()
    tom = agreed(ann, vi, "Tom", :full_story)
    skip_days(28)
    for yes in [Consent.full_story, :first_name] {
      expect record(vi, tom, yes) fails e and e.message.contains("off the board")
    }

    record(vi, tom, :nothing)
    expect vi.send(Server.visiting.log(tom)) is [latest, _] and latest.answer == :nothing

    if has_news {
      skip_days(1)
      reply(ann, tom, :news, "He's home.")
      request = thread(ann, tom).request
      expect "{request.standing.last_sunday}" == "2027-04-25" and request.consent is :nothing
      expect vi.send(Server.desk.errands()).to_ask.is_empty()
    } else {
      for (days, just_dropped) in [(13, 1), (1, 0)] {
        skip_days(days)
        expect vi.send(Server.desk.errands()).just_dropped.size == just_dropped
      }
    }
  })
}

test "only a visitor records a nothing for a closed request, which stays closed" {
  play(() => {
    (ann, _, vi) = ann_bo_and_vi()
    tom = agreed(ann, vi, "Tom", :full_story)
    skip_days(1)
    close_request(ann, tom)
    recording = Server.visiting.record_consent(Seen.of(thread(vi, tom).version), :nothing, "")
    expect ann.send(recording) fails e and e.kind is :forbidden
    expect signed_in("steward").send(recording) fails e and e.kind is :not_found
    _ = vi.send(recording)
    request = thread(ann, tom).request
    expect request.consent is :nothing and request.standing.is_closed
  })
}

test "the page of a closed or dropped request offers “Nothing shared” alone" with test_tabs {
  is_closed = each(true, false)
  play(() => {
    (ann, _, vi) = ann_bo_and_vi()
    tom = agreed(ann, vi, "Tom", :first_name)
    reply(ann, tom, :encouragement, "Get well soon.")
    if is_closed { close_request(ann, tom) } else { skip_days(28) }
    tab = vi.open_tab("/requests/{tom}")
    expect tab.texts(css(".choice strong")) == ["Nothing shared"] and tab.count(css(".alert")) == 0
    tab.click("Nothing shared")
    tab.type(note_field, "Rang him at home.")
    tab.click("Record their answer")
    expect tab.texts(css("aside .badge")) == ["Nothing shared"]
    expect tab.texts(css("#visits :is(strong, p)"))
      == ["Recorded: Nothing shared", "Rang him at home.", "Recorded: First name only"]
  })
}
