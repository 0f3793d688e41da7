import tasks
import test_tabs { css }
import server/scenarios { kill, start, wait }
import ./board
import ./chapel { agreed, ann_bo_and_vi, post, reply, skip_days, sundays_left, thread }
import ./main { play }

with scenarios

test "encouragement never restarts the four Sundays, whoever sends it" {
  play(() => {
    (ann, bo, vi) = ann_bo_and_vi()
    tom = agreed(ann, vi, "Tom", :full_story)
    skip_days(27)
    for author in [copy ann, copy bo, vi] { reply(author, tom, :encouragement, "Thinking of you.") }
    expect sundays_left(bo, tom) == 1
    skip_days(1)
    reply(ann, tom, :encouragement, "Still thinking of you.")
    expect sundays_left(ann, tom) == 0
  })
}

test "any member's news on the last Sunday brings four more" {
  play(() => {
    (ann, bo, vi) = ann_bo_and_vi()
    tom = agreed(ann, vi, "Tom", :full_story)
    skip_days(27)
    reply(bo, tom, :news, "He's home.")
    skip_days(28)
    expect sundays_left(bo, tom) == 1
    skip_days(1)
    late =
      Server.replies.add(tom, Seen.of(Readers.every_member), :straight_up, :news, "He's walking.")
    expect bo.send(late) fails e and e.message == "That request isn't on the board."
  })
}

test "news brings back a request that has dropped off, and the person is asked again" {
  play(() => {
    (ann, bo, vi) = ann_bo_and_vi()
    (tom, sid) = (agreed(ann, vi, "Tom", :full_story), agreed(ann, vi, "Sid", :nothing))
    skip_days(60)
    for id in [copy tom, copy sid] { reply(ann, id, :news, "He's had a fall.") }
    expect sundays_left(ann, tom) == 4 and thread(ann, tom).request.consent is :not_asked
    expect thread(ann, sid).request.consent is :nothing
    expect thread(bo, tom) fails e and e.kind is :not_found
  })
}

test "under first-name consent, only the writer and the visitor reply" {
  play(() => {
    (ann, bo, vi) = ann_bo_and_vi()
    una = agreed(ann, vi, "Una", :first_name)
    skip_days(21)
    news = Server.replies.add(
      una,
      Seen.of(Readers.writer_and_visitors),
      :straight_up,
      :news,
      "She's better.",
    )
    expect bo.send(news) fails e and e.kind is :forbidden
    _ = vi.send(news)
    skip_days(21)
    expect bo.send(Server.board.current()).names.size == 1
  })
}

test "removing the latest news goes back to the news before it, and then to the posting" {
  play(() => {
    (ann, bo, vi) = ann_bo_and_vi()
    tom = agreed(ann, vi, "Tom", :full_story)
    reply(bo, tom, :news, "The first")
    for kind in [ReplyKind.news, :encouragement, :news] {
      skip_days(7)
      reply(bo, tom, kind, "Hello")
    }

    numbers = thread(bo, tom).replies.map(it => it.number)
    expect ann.send(Server.replies.remove(tom, numbers[3])) fails e and e.kind is :forbidden
    _ = bo.send(Server.replies.remove(tom, numbers[3]))
    expect sundays_left(bo, tom) == 2
    for number in numbers[..2] { _ = vi.send(Server.replies.remove(tom, number)) }
    expect sundays_left(bo, tom) == 1
  })
}

test "removing news can't share a request again, even if older news came while the clock was fast" {
  play(() => {
    (ann, bo, vi) = ann_bo_and_vi()
    tom = agreed(ann, vi, "Tom", :full_story)
    skip_days(21)
    reply(ann, tom, :news, "He's on the ward.")
    skip_days(-21)
    reply(ann, tom, :news, "He's home.")
    skip_days(28)
    expect thread(bo, tom) fails e and e.kind is :not_found
    _ = ann.send(Server.replies.remove(tom, thread(ann, tom).replies[1].number))
    expect thread(bo, tom) fails e and e.kind is :not_found
    expect thread(ann, tom).request.consent is :not_asked
  })
}

test "replies that are sent at the same moment are all kept" {
  play(() => {
    simulate(only: [], () => {
      (ann, bo, vi) = ann_bo_and_vi()
      tom = agreed(ann, vi, "Tom", :full_story)
      authors = [ann, copy bo, vi]
      news =
        Server.replies.add(tom, Seen.of(Readers.every_member), :straight_up, :news, "He's home.")
      _ = tasks.map_index(authors.size, i => authors[i].post_call(news))
      expect thread(bo, tom).replies.map(it => it.author).sorted() == ["ann", "bo", "vi"]
    })
  })
}

test "news is saved once, even if the server crashes or its disk fails" {
  play(() => {
    (ann, bo, vi) = ann_bo_and_vi()
    tom = agreed(ann, vi, "Tom", :full_story)
    skip_days(14)
    same_call = bo.with_header("idempotency-key", "the-news")
    news = Server.replies.add(tom, Seen.of(Readers.every_member), :straight_up, :news, "He's home.")
    _ = simulate(() => same_call.post_call(news))
    _ = same_call.send(news)
    kill()
    start([])
    expect thread(ann, tom).replies.size == 1 and sundays_left(ann, tom) == 4
  })
}

// ## Through the page

test "a member encourages, brings news, and takes the news back" with test_tabs {
  play(() => {
    (ann, bo, vi) = ann_bo_and_vi()
    _ = agreed(ann, vi, "Tom", :full_story)
    reply(ann, post(ann, "Una"), :news, "This is another request's.")
    skip_days(14)
    tab = bo.open_tab("/")
    tab.click("Reply")
    tab.type("Your reply", "Get well soon.")
    tab.click("Send encouragement")
    expect tab.texts(css(".candles")) == ["2 Sundays left"]
    tab.type("Your reply", "He's home.")
    tab.click("Share news")
    expect tab.texts(css(".candles")) == ["4 Sundays left"]
    expect tab.texts(css(".replies p")) == ["Get well soon.", "He's home."]
    expect tab.texts(css(".replies .news p")) == ["He's home."]

    tab.click("Board")
    expect tab.is_visible("News from bo, 15 March")
    expect tab.texts(css(".latest-news p")) == ["He's home."]
    tab.click("2 replies")
    tab.click("Remove “He's home.”")
    expect tab.has_text(css("dialog"), "If it has been closed before, it may close again.")
    tab.click("Remove")
    expect tab.texts(css(".candles")) == ["2 Sundays left"]
  })
}

test "the form says who will read a reply, and others' replies can't be removed" with test_tabs {
  play(() => {
    (ann, _, vi) = ann_bo_and_vi()
    (tom, una) = (agreed(ann, vi, "Tom", :full_story), agreed(ann, vi, "Una", :first_name))
    reply(vi, tom, :news, "He's home.")
    tab = ann.open_tab("/requests/{tom}")
    expect tab.has_text(css("#readers"), "Every member") and tab.count(css(".replies button")) == 0
    tab.visit("/requests/{una}")
    expect tab.has_text(css("#readers"), "This stays private")
  })
}

test "a reply is added once, whatever the network does" with test_tabs {
  play(() => {
    (ann, _, _) = ann_bo_and_vi()
    tab = ann.open_tab("/requests/{post(ann, "Tom")}")
    tab.type("Your reply", "He's home.")
    tab.set_network(each(:lost_request(1), :lost_reply(1)), only: "/_calls/replies/add")
    tab.click("Share news")
    wait(45s)
    expect tab.texts(css(".replies p")) == ["He's home."] and tab.value("Your reply") == ""
  })
}
