// News that waits for the person to hear it first, or that they'd like kept private.
import calls { Seen }
import test_tabs { css }
import server/scenarios { TestClient, stored_rows, wait }
import ../share/consent { Consent, Hold }
import ./account { signed_in }
import ./board
import ./chapel {
  Reopening, reopened, ann_bo_and_vi, checked, close_request, last_sunday, read_on_sunday, record,
  reply, skip_days, thread,
}
import ./desk
import ./main { play }
import ./managing
import ./people { invited }
import ./replies

with scenarios

const toms_story: List<Text> = ["We pray for Tom Pugh.", "Goes in on Thursday for a new hip."]

fn replies_seen_by(reader: TestClient, id: Str) -> List<(Text, Hold?)> {
  thread(reader, id).replies.map(it => (it.text, it.hold))
}

// The numbers of all the replies, oldest first.
fn numbers(visitor: TestClient, id: Str) -> List<Int> {
  thread(visitor, id).replies.map(it => it.number)
}

test "under the check, news is seen only by its author, the writer and the visitors"
    with test_tabs {
  play(() => {
    ((ann, bo, vi), (cy, _)) = (ann_bo_and_vi(), invited("cy"))
    tom = checked(ann, vi)
    skip_days(16)
    writing = bo.open_tab("/requests/{tom}")
    expect writing.has_text(css("#readers"), "News waits until a visitor has checked it with Tom.")
    writing.type("Your reply", "I hear it has spread.")
    writing.click("Share news")

    for insider in [copy bo, ann, copy vi] {
      tab = insider.open_tab("/requests/{tom}")
      expect tab.texts(css(".replies :is(.badge, p)"))
        == ["Waiting to be checked", "I hear it has spread."]
      expect thread(insider, tom).request.reply_count == 1
    }

    for outsider in [copy cy, signed_in("steward")] {
      tab = outsider.open_tab("/requests/{tom}")
      expect tab.is_visible("Nobody has replied yet.")
        and not tab.received_text().contains("has spread")
      expect thread(outsider, tom).request.reply_count == 0
    }

    board = vi.open_tab("/")
    expect board.is_visible("Reply") and board.count(css(".latest-news")) == 0
    expect read_on_sunday(vi) == toms_story and last_sunday(cy, tom) == "2027-04-11"

    guess = cy.post_call(Server.replies.remove(tom, numbers(vi, tom)[0]))
    never_was = cy.post_call(Server.replies.remove(tom, 99))
    expect (guess.status(), guess.body) == (never_was.status(), never_was.body)

    reply(cy, tom, :encouragement, "Get well soon.")
    expect replies_seen_by(signed_in("steward"), tom) == [("Get well soon.", none)]
    expect replies_seen_by(bo, tom)
      == [("I hear it has spread.", :waiting), ("Get well soon.", none)]
  })
}

test "waiting news brings a request back, and still waits after a later full story" {
  play(() => {
    (ann, bo, vi) = ann_bo_and_vi()
    tom = checked(ann, vi)
    skip_days(1)
    close_request(vi, tom)
    skip_days(1)
    reply(ann, tom, :news, "Home again.")
    expect vi.send(Server.desk.errands()).to_ask.size == 1

    record(vi, tom, :full_story, news_rule: :straight_up)
    expect bo.send(Server.board.current()).stories is [story] and story.latest_news is none
    expect replies_seen_by(ann, tom) == [("Home again.", :waiting)]
    ann.send(Server.replies.remove(tom, numbers(vi, tom)[0]))
    expect thread(ann, tom).request.standing.is_closed and stored_rows("holds").is_empty()
  })
}

test "when a member removes news, the Sundays go back to news that they can't see" {
  play(() => {
    (ann, bo, vi) = ann_bo_and_vi()
    tom = checked(ann, vi)
    for author in [ann, copy bo] {
      skip_days(7)
      reply(author, tom, :news, "Home again.")
    }

    bo.send(Server.replies.remove(tom, numbers(vi, tom)[1]))
    expect replies_seen_by(bo, tom).is_empty() and last_sunday(bo, tom) == "2027-04-04"
  })
}

test "news from before the check stays on Sunday's list while later news waits" with test_tabs {
  play(() => {
    (ann, bo, vi) = ann_bo_and_vi()
    tom = checked(ann, vi)
    record(vi, tom, :full_story, news_rule: :straight_up)
    reply(bo, tom, :news, "On the ward.")
    reply(bo, tom, :encouragement, "Get well soon.")
    record(vi, tom, :full_story, news_rule: :check_first)
    skip_days(2)
    reply(vi, tom, :news, "Home again.")
    expect read_on_sunday(vi) == toms_story + ["News from 1 March: On the ward."]
    expect vi.open_tab("/").is_visible("2 replies")

    ann.send(Server.managing.delete(Seen.of(thread(ann, tom).version)))
    expect stored_rows("holds").is_empty()
  })
}

// ## Words that were typed under the check

test "words typed under the check need a second look as news once it's lifted" with test_tabs {
  set_time_limit(2m)
  (pause, is_following) = (each(3s, 11m), each(true, false))
  (typed_under, sent_under) =
    (each(Consent.full_story, :first_name), each(Consent.full_story, :first_name))
  play(() => {
    (ann, _, vi) = ann_bo_and_vi()
    tom = checked(ann, vi)
    if typed_under is :first_name { record(vi, tom, :first_name) }
    tab = ann.open_tab("/requests/{tom}")
    expect tab.has_text(css("#readers"), "waits until a visitor has checked it with Tom.")
    tab.type("Your reply", "I hear it has spread.")
    if not is_following { tab.set_network(:offline) }
    record(vi, tom, :full_story, news_rule: :straight_up)
    if sent_under is :first_name { record(vi, tom, :first_name) }
    wait(pause)
    tab.set_network(:ok)

    tab.click("Share news")
    wait(10s)
    expect numbers(vi, tom).is_empty() and tab.value("Your reply") == "I hear it has spread."
    expect not tab.has_text(css("#readers"), "waits")

    // If the readers have changed too, the page may stop a press of its own accord.
    if typed_under is :full_story and sent_under is :first_name { tab.click("Share news") }
    expect tab.has_text(css(".form-error"), "News here is no longer checked first")
    tab.click("Share news")
    expect replies_seen_by(vi, tom) == [("I hear it has spread.", none)]
  })
}

test "a member's second press shares them, and encouragement needs only one" with test_tabs {
  button = each("Share news", "Send encouragement")
  play(() => {
    (ann, bo, vi) = ann_bo_and_vi()
    tom = checked(ann, vi)
    tab = bo.open_tab("/requests/{tom}")
    tab.type("Your reply", "Home")
    record(vi, tom, :full_story, news_rule: :straight_up)
    wait(3s)
    tab.type("Your reply", "Home again.")
    if button == "Share news" {
      tab.click(button)
      expect numbers(vi, tom).is_empty() and tab.value("Your reply") == "Home again."
    }

    tab.click(button)
    tab.type("Your reply", "Walking well.")
    tab.click("Share news")
    expect replies_seen_by(signed_in("steward"), tom)
      == [("Home again.", none), ("Walking well.", none)]
  })
}

test "if the screen is opened again, they're shown and aren't ready to send" with test_tabs {
  how = each(Reopening.all)
  play(() => {
    (ann, bo, vi) = ann_bo_and_vi()
    tom = checked(ann, vi)
    first_tab = bo.open_tab("/requests/{tom}")
    first_tab.type("Your reply", "I hear it has spread.")
    record(vi, tom, :full_story, news_rule: :straight_up)
    tab = reopened(bo, first_tab, how)
    expect tab.value("Your reply") == "" and tab.screen().contains("I hear it has spread.")
    tab.click("Share news")
    expect numbers(vi, tom).is_empty()
  })
}

test "news that was typed before the check came just waits" with test_tabs {
  play(() => {
    (ann, bo, vi) = ann_bo_and_vi()
    tom = checked(ann, vi)
    record(vi, tom, :full_story, news_rule: :straight_up)
    tab = bo.open_tab("/requests/{tom}")
    tab.type("Your reply", "Home again.")
    record(vi, tom, :full_story, news_rule: :check_first)
    wait(3s)
    tab.click("Share news")
    expect replies_seen_by(bo, tom) == [("Home again.", :waiting)]
  })
}
