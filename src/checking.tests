// News that waits for the person to hear it first, or that they'd like kept private.
import calls { Seen }
import tasks
import test_tabs { css }
import server/scenarios { TestClient, stored_rows, wait }
import ../share/consent { Verdict }
import ./account { signed_in }
import ./board
import ./chapel {
  ann_bo_and_vi, checked, close_request, decide, deciding, delete_request, last_sunday,
  read_on_sunday, record, replies_seen_by, reply, reply_numbers, skip_days, thread, tick,
}
import ./desk
import ./main { play }
import ./people { invited }
import ./replies
import ./visiting

with scenarios

const toms_story: List<Text> = ["We pray for Tom Pugh.", "Has a new hip."]

fn names_to_check(visitor: TestClient) -> List<Text> {
  visitor.send(Server.desk.errands()).to_check.map(it => it.request.name)
}

test "under the check, news is seen only by its author, the writer and the visitors"
    with test_tabs {
  play(() => {
    ((ann, bo, vi), cy) = (ann_bo_and_vi(), invited("cy"))
    tom = checked(ann, vi)
    skip_days(16)
    writing = bo.open_tab("/requests/{tom}")
    expect writing.has_text(css("#readers"), "News waits until a visitor has checked it with Tom.")
    writing.type("Your reply", "I hear it has spread.")
    writing.click("Share news")

    for insider in [copy bo, ann, copy vi] {
      tab = insider.open_tab("/requests/{tom}")
      expect tab.texts(css(".replies :is(.badge, p)"))
        == ["Waiting to be checked", "I hear it has spread."]
      expect thread(insider, tom).request.reply_count == 1
    }

    for outsider in [copy cy, signed_in("steward")] {
      tab = outsider.open_tab("/requests/{tom}")
      expect tab.is_visible("Nobody has replied yet.")
        and not tab.received_text().contains("has spread")
      expect thread(outsider, tom).request.reply_count == 0
    }

    board = vi.open_tab("/")
    expect board.is_visible("Reply") and board.count(css(".latest-news")) == 0
    expect read_on_sunday(vi) == toms_story and last_sunday(cy, tom) == "2027-04-11"
    expect names_to_check(vi) == ["Tom Pugh"] and board.texts(css("nav .badge")) == ["1"]

    guess = cy.post_call(Server.replies.remove(tom, reply_numbers(vi, tom)[0]))
    never_was = cy.post_call(Server.replies.remove(tom, 99))
    expect (guess.status(), guess.body) == (never_was.status(), never_was.body)

    reply(cy, tom, :encouragement, "Get well soon.")
    expect replies_seen_by(signed_in("steward"), tom) == [("Get well soon.", none)]
    expect replies_seen_by(bo, tom)
      == [("I hear it has spread.", :waiting), ("Get well soon.", none)]
  })
}

test "waiting news brings a request back, and still waits after a later full story" {
  play(() => {
    (ann, bo, vi) = ann_bo_and_vi()
    tom = checked(ann, vi)
    skip_days(1)
    close_request(vi, tom)
    skip_days(1)
    reply(ann, tom, :news, "Home again.")
    expect vi.send(Server.desk.errands()).to_ask.size == 1 and names_to_check(vi).is_empty()

    record(vi, tom, :full_story, news_rule: :straight_up)
    expect bo.send(Server.board.current()).stories is [story] and story.latest_news is none
    expect replies_seen_by(ann, tom) == [("Home again.", :waiting)]
    _ = ann.send(Server.replies.remove(tom, reply_numbers(vi, tom)[0]))
    expect thread(ann, tom).request.standing.is_closed and stored_rows("holds").is_empty()
  })
}

test "when a member removes news, the Sundays go back to news that they can't see" {
  play(() => {
    (ann, bo, vi) = ann_bo_and_vi()
    tom = checked(ann, vi)
    for author in [ann, copy bo] {
      skip_days(7)
      reply(author, tom, :news, "Home again.")
    }

    _ = bo.send(Server.replies.remove(tom, reply_numbers(vi, tom)[1]))
    expect replies_seen_by(bo, tom).is_empty() and last_sunday(bo, tom) == "2027-04-04"
  })
}

test "news from before the check stays on Sunday's list while later news waits" with test_tabs {
  play(() => {
    (ann, bo, vi) = ann_bo_and_vi()
    tom = checked(ann, vi)
    record(vi, tom, :full_story, news_rule: :straight_up)
    reply(bo, tom, :news, "On the ward.")
    reply(bo, tom, :encouragement, "Get well soon.")
    record(vi, tom, :full_story, news_rule: :check_first)
    skip_days(2)
    reply(vi, tom, :news, "Home again.")
    expect read_on_sunday(vi) == toms_story + ["News from 1 March: On the ward."]
    expect vi.open_tab("/").is_visible("2 replies")

    delete_request(ann, tom)
    expect stored_rows("holds").is_empty()
  })
}

// ## Deciding

test "a visitor shares one piece and keeps another private, and nobody else can" with test_tabs {
  play(() => {
    (ann, bo, vi) = ann_bo_and_vi()
    tom = checked(ann, vi)
    skip_days(9)
    reply(ann, tom, :news, "Home again.")
    skip_days(7)
    reply(bo, tom, :news, "I hear it has spread.")
    for other in [ann, copy bo, signed_in("steward")] {
      expect other.open_tab("/requests/{tom}").count(css(".verdicts")) == 0
      for number in reply_numbers(vi, tom) {
        for verdict in Verdict.all {
          expect decide(other, tom, number, verdict) fails e and e.kind is :forbidden
        }
      }
    }

    tab = vi.open_tab("/requests/{tom}")
    tab.click("Share it: “Home again.”")
    expect read_on_sunday(bo) == toms_story + ["News from 10 March: Home again."]
    expect names_to_check(vi) == ["Tom Pugh"]
    tab.click("Keep it private: “I hear it has spread.”")
    expect names_to_check(vi).is_empty()
    expect tab.texts(css(".replies .badge")) == ["Kept private"]
    expect tab.texts(css(".verdicts button")) == ["Keep it private", "Share it"]
    expect tab.texts(css("#visits :is(strong, span)")) == [
      "Recorded: Keep it private", "News from bo, 17 March 2027",
      "Recorded: Share it", "News from ann, 10 March 2027",
      "Recorded: Full story", "Check news first",
    ]

    expect last_sunday(bo, tom) == "2027-04-11"
    tab.click("Remove “I hear it has spread.”")
    tab.click("Remove")
    expect last_sunday(bo, tom) == "2027-04-04"
  })
}

test "the list has the latest-written news that's shared, and no decision moves the Sundays"
    with test_tabs {
  play(() => {
    (ann, bo, vi) = ann_bo_and_vi()
    tom = checked(ann, vi)
    skip_days(2)
    reply(ann, tom, :news, "On the ward.")
    skip_days(7)
    reply(ann, tom, :news, "Home again.")
    skip_days(7)
    (stale, pieces) = (thread(vi, tom).version, reply_numbers(vi, tom))
    for number in reverse pieces {
      decide(vi, tom, number, :share)
      expect read_on_sunday(bo) == toms_story + ["News from 10 March: Home again."]
      expect last_sunday(bo, tom) == "2027-04-04"
    }

    _ = vi.send(deciding(stale, pieces[1], :keep_private))
    expect read_on_sunday(bo) == toms_story + ["News from 3 March: On the ward."]
    expect last_sunday(bo, tom) == "2027-04-04"
    skip_days(12)
    reply(vi, tom, :news, "Walking well.")
    expect replies_seen_by(vi, tom)[2] == ("Walking well.", :waiting)
    expect replies_seen_by(bo, tom) == [("On the ward.", none)]
  })
}

test "no later full story releases news, and any news can be kept private" with test_tabs {
  play(() => {
    ((ann, bo, vi), cy) = (ann_bo_and_vi(), invited("cy"))
    tom = checked(ann, vi)
    for text in ["One", "Two"] { reply(bo, tom, :news, text) }
    tab = vi.open_tab("/requests/{tom}")
    tab.click("Keep it private: “One”")
    tick(tab, :first_name)
    tab.click("Record their answer")
    expect thread(bo, tom) fails e and e.kind is :forbidden
    expect tab.texts(css(".verdicts button")) == ["Keep it private"]
      and names_to_check(vi).is_empty()
    for number in reply_numbers(vi, tom) {
      expect decide(vi, tom, number, :share) fails e and e.message.contains("only be shared while")
    }

    tick(tab, :full_story)
    tab.click("Record their answer")
    expect replies_seen_by(cy, tom).is_empty() and names_to_check(vi) == ["Tom Pugh"]
    expect replies_seen_by(bo, tom) == [("One", :kept_private), ("Two", :waiting)]
    reply(bo, tom, :news, "Three")
    expect replies_seen_by(cy, tom) == [("Three", none)]
    wait(3s)
    tab.click("Keep it private: “Three”")
    expect replies_seen_by(cy, tom).is_empty()
  })
}

test "off the board, news can be kept private and can't be shared" {
  is_closed = each(true, false)
  play(() => {
    (ann, bo, vi) = ann_bo_and_vi()
    tom = checked(ann, vi)
    reply(bo, tom, :news, "Home again.")
    reply(bo, tom, :encouragement, "Well done.")
    if is_closed { close_request(ann, tom) } else { skip_days(28) }
    (pieces, standing) = (reply_numbers(vi, tom), thread(vi, tom).request.standing)
    expect decide(vi, tom, pieces[0], :share) fails e and e.message.contains("only be shared while")
    expect decide(vi, tom, pieces[1], :keep_private) fails e and e.message.contains("not news")
    expect decide(vi, tom, 99, :keep_private) fails e and e.message.contains("removed")
    decide(vi, tom, pieces[0], :keep_private)
    expect replies_seen_by(ann, tom) == [("Home again.", :kept_private), ("Well done.", none)]
    expect thread(vi, tom).request.standing == standing
  })
}

test "if two visitors' decisions cross, the news stays private" {
  play(() => {
    ((ann, bo, vi), wyn) = (ann_bo_and_vi(), invited("wyn", :visitor))
    tom = checked(ann, vi)
    reply(ann, tom, :news, "I hear it has spread.")
    (seen, number) = (thread(vi, tom).version, reply_numbers(vi, tom)[0])
    simulate(only: [], () => {
      crossing = [
        vi.new_call(deciding(seen, number, :share)),
        wyn.new_call(deciding(seen, number, :keep_private)),
      ]

      expect tasks.map_index(2, i => crossing[i].send().status())[1] == 200
      expect replies_seen_by(bo, tom).is_empty()
    })
  })
}

test "if news crosses the lifting of the check, it either waits or is refused" {
  play(() => {
    (ann, bo, vi) = ann_bo_and_vi()
    tom = checked(ann, vi)
    shown = thread(vi, tom)
    simulate(only: [], () => {
      crossing = [
        ann.new_call(Server.replies.add(tom, Seen.of(shown.readers), :check_first, :news, "Home.")),
        vi.new_call(
          Server.visiting.record_consent(
            Seen.of(shown.version),
            :full_story,
            "",
            news_rule: :straight_up,
          )
        ),
      ]

      are_saved = tasks.map_index(2, i => crossing[i].send().status() == 200)
      expect are_saved[0] != are_saved[1] and replies_seen_by(bo, tom).is_empty()
    })
  })
}
