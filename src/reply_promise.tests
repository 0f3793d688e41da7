// A reply is stopped once if it would now be shared more than its author was told as they typed.
import calls { Seen }
import test_tabs { css }
import server/scenarios { wait }
import ../share/consent { Consent }
import ./access { Readers }
import ./account { signed_in }
import ./chapel {
  Reopening, agreed, ann_bo_and_vi, checked, close_request, post, read_on_sunday, record, reopened,
  replies_seen_by, reply, reply_numbers, skip_days, thread, tick,
}
import ./main { play }
import ./replies
import ./visiting

with scenarios

// ## Words that were typed in private

const now_public =
  "Every member can now read the replies here. Send yours again if that's all right."

test "words that were written in private aren't shared without a second look" {
  play(() => {
    (ann, _, vi) = ann_bo_and_vi()
    tom = post(ann, "Tom")
    unread = Seen.of(thread(vi, tom).version)
    reply(ann, tom, :news, "It's worse than he says.")
    expect vi.send(
      Server.visiting.record_consent(unread, :full_story, "", news_rule: :straight_up)
    ) fails _

    record(vi, tom, :full_story)
    aside = Server.replies.add(
      tom,
      Seen.of(Readers.writer_and_visitors),
      :straight_up,
      :news,
      "Between ourselves…",
    )
    expect ann.send(aside) fails e and e.message == now_public
  })
}

test "a private reply to a dropped request isn't shared if it's agreed to again meanwhile"
    with test_tabs {
  play(() => {
    (ann, bo, vi) = ann_bo_and_vi()
    tom = agreed(ann, vi, "Tom", :full_story)
    skip_days(28)
    tab = ann.open_tab("/requests/{tom}")
    expect tab.has_text(css("#readers"), "This stays private")
    tab.type("Your reply", "Between ourselves…")
    reply(vi, tom, :news, "He's home.")
    record(vi, tom, :full_story)
    wait(3s)
    tab.click("Share news")
    expect thread(bo, tom).replies.map(it => it.text) == ["He's home."]
  })
}

test "whatever was typed under “This stays private” needs a second look before it's shared"
    with test_tabs {
  set_time_limit(2m)
  (answer, since) = each(
    (Consent.nothing, "current"),
    (Consent.first_name, "current"),
    (Consent.first_name, "dropped"),
    (Consent.full_story, "dropped"),
    (Consent.full_story, "closed"),
  )
  page = each("following", "offline", "reloaded")
  play(() => {
    (ann, bo, vi) = ann_bo_and_vi()
    tom = agreed(ann, vi, "Tom", answer)
    if since == "dropped" { skip_days(28) }
    if since == "closed" { close_request(vi, tom) }

    tab = ann.open_tab("/requests/{tom}")
    expect tab.has_text(css("#readers"), "This stays private")
    tab.type("Your reply", "Between ourselves…")

    if page == "offline" { tab.set_network(:offline) }
    reply(vi, tom, :news, "He's home.")
    record(vi, tom, :full_story)
    wait(3s)
    tab.set_network(:ok)
    if page == "reloaded" { tab.reload() }
    tab.click("Share news")
    wait(10s)
    expect thread(bo, tom).replies.map(it => it.text) == ["He's home."]

    // Her words aren't lost, and now that she knows who reads them, she can send them.
    expect tab.screen().contains("Between ourselves…")
    expect tab.has_text(css("#readers"), "Every member")
    tab.type("Your reply", "On second thoughts…")
    tab.click("Share news")
    expect thread(bo, tom).replies.map(it => it.text) == ["He's home.", "On second thoughts…"]
  })
}

test "a reload doesn't share a private reply when its readers have changed and changed back"
    with test_tabs {
  button = each("Share news", "Send encouragement")
  play(() => {
    (ann, bo, vi) = ann_bo_and_vi()
    tom = agreed(ann, vi, "Tom", :full_story)
    tab = ann.open_tab("/requests/{tom}")
    record(vi, tom, :first_name)
    wait(3s)
    expect tab.has_text(css("#readers"), "This stays private")
    tab.type("Your reply", "Between ourselves")
    record(vi, tom, :full_story)
    tab.reload()
    tab.click(button)
    expect thread(bo, tom).replies.is_empty() and tab.screen().contains("Between ourselves")

    tab.type("Your reply", "He's home.")
    tab.click(button)
    expect thread(bo, tom).replies.map(it => it.text) == ["He's home."]
  })
}

test "private words need a second look, however often the readers change or the screen reopens"
    with test_tabs {
  set_time_limit(5m)
  (changes_before, changes_after) = (each(1, 2, 0), each(1, 3))
  ways: List<Reopening?> = [none] + Reopening.all.map(it => some(it))
  (way, reopened_after) = (each(ways), each(1..=changes_after))
  play(() => {
    (ann, bo, vi) = ann_bo_and_vi()
    answers = [Consent.first_name, :full_story]
    tom = agreed(ann, vi, "Tom", answers[changes_before % 2])
    var tab = ann.open_tab("/requests/{tom}")
    for change in reverse 0..changes_before {
      record(vi, tom, answers[change % 2])
      wait(3s)
    }

    expect tab.has_text(css("#readers"), "This stays private")
    tab.type("Your reply", "Between ourselves")
    for change in 1..=changes_after {
      record(vi, tom, answers[change % 2])
      wait(3s)
      if way is some(how) and change == reopened_after { tab = reopened(ann, tab, how) }
    }

    tab.click("Share news")
    expect thread(bo, tom).replies.is_empty() and tab.screen().contains("Between ourselves")
    tab.type("Your reply", "He's home.")
    tab.click("Share news")

    // A screen that was reopened early has seen changes of its own, which stop its first reply.
    if way is not none and reopened_after < changes_after {
      expect thread(bo, tom).replies.is_empty()
      tab.click("Share news")
    }

    expect thread(bo, tom).replies.map(it => it.text) == ["He's home."]
  })
}

test "private words need a second look even if their author recorded the full story"
    with test_tabs {
  play(() => {
    (ann, bo, vi) = ann_bo_and_vi()
    tom = agreed(ann, vi, "Tom", each(:first_name, :nothing))
    tab = vi.open_tab("/requests/{tom}")
    tab.type("Your reply", "Between ourselves")
    tick(tab, :full_story)
    tab.click("Record their answer")
    tab.click("Share news")
    expect thread(bo, tom).replies.is_empty() and tab.is_visible(now_public)
    tab.click("Share news")
    expect thread(bo, tom).replies.map(it => it.text) == ["Between ourselves"]
  })
}

// ## Words that were typed under the check

test "words typed under the check need a second look as news once it's lifted" with test_tabs {
  set_time_limit(2m)
  (pause, is_following) = (each(3s, 11m), each(true, false))
  (typed_under, sent_under) =
    (each(Consent.full_story, :first_name), each(Consent.full_story, :first_name))
  play(() => {
    (ann, _, vi) = ann_bo_and_vi()
    tom = checked(ann, vi)
    if typed_under is :first_name { record(vi, tom, :first_name) }
    tab = ann.open_tab("/requests/{tom}")
    expect tab.has_text(css("#readers"), "waits until a visitor has checked it with Tom.")
    tab.type("Your reply", "I hear it has spread.")
    if not is_following { tab.set_network(:offline) }
    record(vi, tom, :full_story, news_rule: :straight_up)
    if sent_under is :first_name { record(vi, tom, :first_name) }
    wait(pause)
    tab.set_network(:ok)

    tab.click("Share news")
    wait(10s)
    expect reply_numbers(vi, tom).is_empty() and tab.value("Your reply") == "I hear it has spread."
    expect not tab.has_text(css("#readers"), "waits")

    // If the readers have changed too, the page may stop a press of its own accord.
    if typed_under is :full_story and sent_under is :first_name { tab.click("Share news") }
    expect tab.has_text(css(".form-error"), "News here is no longer checked first")
    tab.click("Share news")
    expect replies_seen_by(vi, tom) == [("I hear it has spread.", none)]
  })
}

test "words typed in private and under the check are stopped just once when both have ended"
    with test_tabs {
  play(() => {
    (ann, bo, vi) = ann_bo_and_vi()
    tom = checked(ann, vi)
    record(vi, tom, :first_name)
    tab = ann.open_tab("/requests/{tom}")
    expect tab.texts(css("#readers")) == [
      "This stays private, unless Tom later agrees to share the full story. Even then, news waits until a visitor has checked it with Tom.",
    ]

    tab.type("Your reply", "Home.")
    record(vi, tom, :full_story)
    wait(3s)
    tab.click("Share news")
    expect tab.is_visible(
      "News here is no longer checked first, so every member can read it at once. Send yours again if that's all right."
    )
    expect thread(vi, tom).replies.is_empty()
    tab.click("Share news")
    expect read_on_sunday(bo).last() == "News from 1 March: Home."
  })
}

test "once the check is lifted, words typed under it take two presses as news, one otherwise"
    with test_tabs {
  button = each("Share news", "Send encouragement")
  play(() => {
    (ann, bo, vi) = ann_bo_and_vi()
    tom = checked(ann, vi)
    tab = bo.open_tab("/requests/{tom}")
    tab.type("Your reply", "Home")
    record(vi, tom, :full_story, news_rule: :straight_up)
    wait(3s)
    tab.type("Your reply", "Home again.")
    if button == "Share news" {
      tab.click(button)
      expect reply_numbers(vi, tom).is_empty() and tab.value("Your reply") == "Home again."
    }

    tab.click(button)
    tab.type("Your reply", "Walking well.")
    tab.click("Share news")
    expect replies_seen_by(signed_in("steward"), tom)
      == [("Home again.", none), ("Walking well.", none)]
  })
}

test "on a reopened screen, words typed under the check are shown and aren't ready to send"
    with test_tabs {
  how = each(Reopening.all)
  play(() => {
    (ann, bo, vi) = ann_bo_and_vi()
    tom = checked(ann, vi)
    first_tab = bo.open_tab("/requests/{tom}")
    first_tab.type("Your reply", "I hear it has spread.")
    record(vi, tom, :full_story, news_rule: :straight_up)
    tab = reopened(bo, first_tab, how)
    expect tab.value("Your reply") == "" and tab.screen().contains("I hear it has spread.")
    tab.click("Share news")
    expect reply_numbers(vi, tom).is_empty()
  })
}

test "news that was typed before the check came just waits" with test_tabs {
  play(() => {
    (ann, bo, vi) = ann_bo_and_vi()
    tom = checked(ann, vi)
    record(vi, tom, :full_story, news_rule: :straight_up)
    tab = bo.open_tab("/requests/{tom}")
    tab.type("Your reply", "Home again.")
    record(vi, tom, :full_story, news_rule: :check_first)
    wait(3s)
    tab.click("Share news")
    expect replies_seen_by(bo, tom) == [("Home again.", :waiting)]
  })
}
