import test_tabs { css }
import server/scenarios
import ./account { signed_in }
import ./chapel {
  agreed, ann_bo_and_vi, close_request, decide, post, record, reply, skip_days, thread,
}
import ./main { play }
import ./replies
import ./visiting

with scenarios

test "the desk says whom to ask, and who is about to drop off" with test_tabs {
  play(() => {
    (ann, bo, vi) = ann_bo_and_vi()
    _ = agreed(ann, vi, "Gone", :full_story)
    close_request(ann, post(ann, "Done"))
    skip_days(7)
    (tom, di) = (agreed(ann, vi, "Tom", :full_story), agreed(ann, vi, "Di", :full_story))
    _ = (agreed(ann, vi, "Una", :first_name), post(bo, "Wyn"))
    close_request(ann, post(ann, "Shut"))
    skip_days(7)
    _ = (agreed(ann, vi, "Later", :full_story), post(ann, "Zoe"))
    skip_days(14)
    reply(bo, tom, :encouragement, "Keep going.")
    reply(bo, di, :news, "She's home.")
    vi.send(Server.visiting.add_note(tom, "Rang, no answer."))

    tab = vi.open_tab("/visiting")
    expect tab.texts(css("h2"))
      == ["To ask (2)", "News to check (0)", "About to drop off (3)", "Just dropped off (1)"]
    expect tab.texts(css("#to-ask h3")) == ["Wyn Pugh", "Zoe Pugh"]
    expect tab.texts(css("#about-to-drop h3")) == ["Tom Pugh", "Una Pugh", "Wyn Pugh"]
    expect tab.has_text(css("#about-to-drop"), "These go after Sunday 4 April")
    expect tab.texts(css("#about-to-drop blockquote p")) == ["Rang, no answer."]
    expect tab.texts(css("#just-dropped h3")) == ["Gone Pugh"]
    expect tab.texts(css("#just-dropped .contact")) == ["Ring the farm."]
    expect tab.texts(css("nav .badge")) == ["4"]
  })
}

test "the warning lasts from Monday to Sunday, and the reminder for a fortnight more" {
  play(() => {
    (ann, _, vi) = ann_bo_and_vi()
    _ = agreed(ann, vi, "Tom", :first_name)
    for (days, about_to_drop, just_dropped) in [
      (20, 0, 0), (1, 1, 0), (6, 1, 0), (1, 0, 1), (13, 0, 1), (1, 0, 0),
    ] {
      skip_days(days)
      found = vi.send(Server.desk.errands())
      expect (found.about_to_drop.size, found.just_dropped.size) == (about_to_drop, just_dropped)
    }
  })
}

test "a request that drops off because its news is removed stays on the desk for a fortnight" {
  play(() => {
    (ann, bo, vi) = ann_bo_and_vi()
    tom = agreed(ann, vi, "Tom", :full_story)
    skip_days(27)
    reply(bo, tom, :news, "He's home.")
    skip_days(18)
    _ = bo.send(Server.replies.remove(tom, thread(bo, tom).replies[0].number))
    for (days, just_dropped) in [(0, 1), (13, 1), (1, 0)] {
      skip_days(days)
      expect vi.send(Server.desk.errands()).just_dropped.size == just_dropped
    }
  })
}

test "news to check is listed oldest request first, and each request is counted once"
    with test_tabs {
  play(() => {
    (ann, bo, vi) = ann_bo_and_vi()
    ids = ["Tom", "Una", "Di", "Sid"].map(name => post(ann, name))
    for id in reverse ids {
      record(vi, id, :full_story, news_rule: :check_first)
      reply(bo, id, :news, "On the ward.")
    }

    reply(ann, ids[0], :news, "Home again.")
    reply(ann, ids[1], :news, "Worse.")
    decide(vi, ids[1], thread(vi, ids[1]).replies[0].number, :keep_private)
    decide(vi, ids[2], thread(vi, ids[2]).replies[0].number, :share)
    record(vi, ids[3], :first_name)

    tab = vi.open_tab("/visiting")
    expect tab.texts(css("#to-check :is(h2, h3, .waiting-news > *, .contact)")) == [
      "News to check (2)",
      "Tom Pugh", "News from bo, 1 March", "On the ward.", "News from ann, 1 March", "Home again.",
      "Ring the farm.",
      "Una Pugh", "News from ann, 1 March", "Worse.", "Ring the farm.",
    ]
    expect tab.texts(css("nav .badge")) == ["2"]
    for (days, to_check, counted) in [(27, 2, 4), (1, 0, 0)] {
      skip_days(days)
      expect vi.send(Server.desk.errands()).to_check.size == to_check
      expect vi.send(Server.desk.count()) == counted
    }
  })
}

test "an empty desk says so" with test_tabs {
  play(() => {
    tab = ann_bo_and_vi().2.open_tab("/visiting")
    expect tab.texts(css(".all-done"))
      == ["Everyone has been asked.", "No news is waiting.", "Nothing drops off this Sunday."]
    expect tab.count(css("nav .badge")) == 0
  })
}

test "the register has every request, newest first" with test_tabs {
  play(() => {
    (ann, bo, vi) = ann_bo_and_vi()
    _ = agreed(ann, vi, "Tom", :full_story)
    skip_days(28)
    _ = agreed(bo, vi, "Sid", :nothing)
    tab = vi.open_tab("/visiting")
    tab.click("Every request")
    expect tab.texts(css("tbody :is(td, th)")) == [
      "Sid Pugh", "bo", "29 March 2027", "Nothing shared", "Current",
      "Tom Pugh", "ann", "1 March 2027", "Full story", "Dropped off",
    ]
  })
}

test "a member or a steward is refused the desk" with test_tabs {
  play(() => {
    for other in [ann_bo_and_vi().0, signed_in("steward")] {
      expect not other.open_tab("/").is_visible("Visiting")
      expect other.open_tab("/visiting").is_visible("That's only for pastoral visitors.")
      expect other.send(Server.desk.count()) fails e and e.kind is :forbidden
      expect other.send(Server.desk.register()) fails e and e.kind is :forbidden
    }
  })
}
