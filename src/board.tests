import test_tabs { css }
import server/scenarios { becomes_true }
import ./account { signed_in }
import ./chapel { agreed, ann_bo_and_vi, post, record, reply, skip_days }
import ./main { play }
import ./people { account_id, invited }

with scenarios

test "the board shows everyone the same, which is what each person agreed to" with test_tabs {
  play(() => {
    (ann, bo, vi) = ann_bo_and_vi()
    _ = agreed(ann, vi, "Tom", :full_story)
    for name in ["Una", "Émile", "Zoe"] { _ = agreed(ann, vi, name, :first_name) }
    _ = (agreed(ann, vi, "Sid", :nothing), post(ann, "Wyn"))

    for reader in [ann, bo, vi, signed_in("steward")] {
      tab = reader.open_tab("/")
      expect tab.texts(css(".story-card h2")) == ["Tom Pugh"]
      expect tab.texts(css(".story-card .story")) == ["Has a new hip."]
      expect tab.texts(css(".names .name")) == ["Émile", "Una", "Zoe"]
      expect not tab.received_text().contains("Sid") and not tab.received_text().contains("Wyn")
    }
  })
}

test "the first names come before the stories, so that they're seen on a phone" with test_tabs {
  play(() => {
    (ann, bo, vi) = ann_bo_and_vi()
    _ = (agreed(ann, vi, "Tom", :full_story), agreed(ann, vi, "Una", :first_name))
    expect bo.open_tab("/").texts(css(".board h2")) == ["By name alone", "Tom Pugh"]
  })
}

test "an empty board says so" with test_tabs {
  play(() => {
    expect invited("bo").open_tab("/").has_text(css(".empty"), "Nobody is on the board just now.")
  })
}

test "stories and first names stay through the fourth Sunday, and are gone on Monday" {
  play(() => {
    (ann, bo, vi) = ann_bo_and_vi()
    _ = (agreed(ann, vi, "Tom", :full_story), agreed(ann, vi, "Una", :first_name))
    skip_days(27)
    on_sunday = bo.send(Server.board.current())
    expect "{on_sunday.sunday}" == "2027-03-28"
    expect on_sunday.stories.size == 1 and on_sunday.names.size == 1
    skip_days(1)
    on_monday = vi.send(Server.board.current())
    expect on_monday.stories.is_empty() and on_monday.names.is_empty()
  })
}

test "Sunday's list says what each person chose, even on the visitor's copy" with test_tabs {
  play(() => {
    (ann, bo, vi) = ann_bo_and_vi()
    _ = agreed(ann, vi, "Old", :full_story)
    skip_days(28)
    (tom, una) = (agreed(ann, vi, "Tom", :full_story), agreed(ann, vi, "Una", :first_name))
    _ = (agreed(ann, vi, "Di", :first_name), agreed(ann, vi, "Sid", :nothing), post(vi, "Wyn"))
    reply(ann, una, :news, "She's worse.")
    reply(ann, tom, :news, "He's on the ward.")
    reply(bo, tom, :news, "He's home.")
    reply(bo, tom, :encouragement, "Well done.")

    tab = vi.open_tab("/sunday")
    expect tab.texts(css(".sheet p")) == [
      "Sunday 4 April 2027",
      "We pray for Tom Pugh.",
      "Has a new hip.",
      "News from 29 March: He's home.",
      "We remember by name Di and Una.",
      "Please say these names only, even if you know more.",
      "We pray for all whose needs are known to God alone.",
      "Lord, in your mercy, hear our prayer.",
    ]
    expect tab.has_text(css(".sheet footer"), "As it stood on 29 March.")
  })
}

test "a list that's open in the pulpit follows a change of mind" with test_tabs {
  play(() => {
    (ann, bo, vi) = ann_bo_and_vi()
    tom = agreed(ann, vi, "Tom", :full_story)
    skip_days(6)
    tab = bo.open_tab("/sunday")
    expect tab.is_visible("Sunday 7 March 2027") and tab.has_text(css("footer"), "today's list")
    record(vi, tom, :first_name)
    expect becomes_true(5s, () => tab.is_visible("We remember by name Tom."))
    expect not tab.screen().contains("Pugh")
  })
}

test "the board leaves the screen of a member who has been disabled" with test_tabs {
  play(() => {
    ((ann, _, vi), cy) = (ann_bo_and_vi(), invited("cy"))
    _ = agreed(ann, vi, "Tom", :full_story)
    tab = cy.open_tab("/")
    expect tab.is_visible("Tom Pugh")
    vi.send(Server.people.set_disabled(account_id("cy"), true))
    expect becomes_true(5s, () => tab.is_visible("Your session has ended."))
    expect not tab.screen().contains("Pugh")
    tab.click("Start afresh")
    expect tab.is_visible("Sign in") and not tab.is_visible("Your session has ended.")
  })
}
