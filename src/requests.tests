import calls { Edit, Seen }
import json
import test_tabs { browser_only, css }
import server/scenarios { Call, stored_rows }
import ./chapel {
  about, agreed, ann_bo_and_vi, change_request, post, read_on_sunday, reply, set_words, skip_days,
  thread,
}
import ./main { play }
import ./managing
import ./people { invited }
import ./replies
import ./visiting

test "a member asks for prayer, and only they find it under their own" with scenarios, test_tabs {
  play(() => {
    tab = invited("ann").open_tab("/new")
    tab.type("Their first name", "Tom Pugh")
    tab.type("What shall we pray for?", "He has a new hip.")
    tab.click("Send to the pastoral visitor")
    expect tab.is_visible("Enter just a first name, as one word. Write Mary Ann as Mary-Ann.")
    tab.type("Their first name", "Tom")
    tab.type("Surname (optional)", "Pugh")
    tab.click("Send to the pastoral visitor")
    expect tab.is_visible("Only ann and the pastoral visitors, until Tom has been asked.")
    tab.click("Mine")
    expect tab.texts(css("#current h3")) == ["Tom Pugh"]
    expect invited("bo").send(Server.requests.mine()).is_empty()
  })
}

test "a writer sees each request's consent and Sundays, newest first" with scenarios, test_tabs {
  play(() => {
    (ann, bo, vi) = ann_bo_and_vi()
    _ = agreed(ann, vi, "Tom", :full_story)
    skip_days(7)
    _ = agreed(ann, vi, "Una", :first_name)
    skip_days(14)
    _ = (post(ann, "Wyn"), agreed(bo, vi, "Di", :full_story))
    skip_days(7)

    tab = ann.open_tab("/mine")
    expect tab.texts(css("#current h3")) == ["Wyn Pugh", "Una Pugh"]
    expect tab.texts(css("#current .badge")) == ["Not asked yet", "First name only"]
    expect tab.texts(css("#current .candles")) == ["3 Sundays left", "Drops off after 4 April"]
    expect tab.count(css("#current .lit")) == 3 + 1
    expect tab.texts(css("#past .candles")) == ["Dropped off after 28 March 2027"]
  })
}

test "the server itself refuses a first name that says more" with scenarios {
  play(() => {
    ann = invited("ann")
    for (first_name, is_accepted) in [
      ("Siân", true), (" Mary-Ann ", true), ("D’Arcy", true),
      ("Tom Pugh", false), ("Tom,cancer", false), ("Tom\u{a0}Pugh", false), (" ", false),
    ] {
      details =
        "\{\"first_name\":\"{first_name}\",\"surname\":\"\",\"story\":\"Ill\",\"contact\":\"\"}"
      answer = ann.post("/_calls/requests/post", "\{\"details\":{details}}")
      expect (answer.status() == 200) == is_accepted
    }
  })
}

test "a first name needs a letter, and can't hide a surname behind a blank filler"
    with scenarios, test_tabs {
  (first_name, is_accepted) = each(
    ("-", false),
    ("'", false),
    ("Tom\u{3164}Pugh", false),
    ("Siân", true),
    ("Mary-Ann", true),
    ("D’Arcy", true),
  )
  is_new = each(true, false)
  play(() => {
    ann = invited("ann")
    tab = ann.open_tab(if is_new { "/new" } else { "/requests/{post(ann, "Tom")}/edit" })
    tab.type("Their first name", first_name)
    tab.type("What shall we pray for?", "Has flu.")
    tab.click(if is_new { "Send to the pastoral visitor" } else { "Save" })
    expect ann.send(Server.requests.mine()).any(it => it.story == "Has flu.") == is_accepted
    expect tab.screen().contains("Enter just a first name") == not is_accepted
  })
}

test "a refused first name is explained beside its field, and none of that edit is saved"
    with scenarios, test_tabs {
  (first_name, reason) = each(
    ("Mary Ann", "Enter just a first name, as one word. Write Mary Ann as Mary-Ann."),
    ("-", "Enter just a first name, in letters and as one word."),
  )
  play(() => {
    (ann, bo, vi) = ann_bo_and_vi()
    tom = agreed(ann, vi, "Tom", :full_story)
    tab = ann.open_tab("/requests/{tom}/edit")
    tab.type("Their first name", first_name)
    tab.type("How can the visitor reach them?", "Ring Ward 4.")
    tab.click("Save")
    expect tab.has_text(css(".side-by-side > :first-child"), reason)
    expect ann.send(Server.managing.editable(tom)).details == about("Tom")
    expect read_on_sunday(bo) == ["We pray for Tom Pugh.", "Has a new hip."]
  })
}

test "a first name can't carry a megabyte of spaces into the store" with scenarios {
  play(() => {
    ann = invited("ann")
    tom = post(ann, "Tom" + " ".repeat(1_000_000))
    expect ann.send(Server.managing.editable(tom)).details.first_name.size == 3
  })
}

test "however a text is padded, no call saves more than a few pages of it" with scenarios {
  (spaces, is_in_front) = (each(" ", "\n", "\u{a0}").repeat(20_000), each(true, false))
  play(() => {
    (ann, _, vi) = ann_bo_and_vi()
    tom = post(ann, "Tom")
    (shown, wording) = (thread(vi, tom), about("Tom"))
    shared = thread(vi, agreed(ann, vi, "Una", :full_story))
    calls = [
      vi.new_call(Server.requests.post(Details { ..wording, first_name: "Word" })),
      vi.new_call(Server.requests.post(Details { ..wording, surname: "Word" })),
      vi.new_call(Server.requests.post(Details { ..wording, contact: "Word" })),
      vi.new_call(Server.requests.post(about("Tom", "Word"))),
      vi.new_call(Server.visiting.record_consent(Seen.of(shown.version), :nothing, "Word")),
      vi.new_call(Server.visiting.set_sunday_words(Seen.of(shared.version), "Word")),
      vi.new_call(Server.visiting.add_note(tom, "Word")),
      vi.new_call(Server.replies.add(tom, Seen.of(shown.readers), :straight_up, :news, "Word")),
      vi.new_call(Server.managing.change(tom, Edit.of(about("Tom"), about("Word")))),
      vi.new_call(Server.people.invite("Word", "cy@example.com", :member)),
    ]

    padded = json.encode(if is_in_front { "{spaces}Word" } else { "Word{spaces}" })
    for call in calls {
      expect call.body.contains(`"Word"`)
      expect Call { ..call, body: call.body.replace(`"Word"`, padded) }.send().status() is 200 | 400
    }

    expect stored_rows().all(row => row.value.size < 10_000)
  })
}

test "each screen says who posted a request" with scenarios, test_tabs {
  play(() => {
    (ann, _, vi) = ann_bo_and_vi()
    (_, una) = (agreed(ann, vi, "Tom", :full_story), post(ann, "Una"))
    expect ann.open_tab("/").is_visible("Posted by ann")
    expect ann.open_tab("/requests/{una}").is_visible("Posted by ann on 1 March 2027")
    expect vi.open_tab("/visiting").is_visible("Posted by ann on 1 March 2027")
    expect vi.open_tab("/visiting/register").has_text(css("thead"), "Posted by")
  })
}

test "a request's page shows a visitor who can see it, then its news, and then their forms"
    with scenarios, test_tabs {
  play(() => {
    (ann, _, vi) = ann_bo_and_vi()
    tom = agreed(ann, vi, "Tom", :full_story)
    reply(ann, tom, :news, "He's home.")
    set_words(vi, tom, "Recovering at home.")
    expect vi.open_tab("/requests/{tom}").texts(css("main h2, main legend, .replies p")) == [
      "Who can see this", "News and encouragement", "He's home.", "Has Tom had a change of mind?",
      "Words for Sunday", "Visitors' notes",
    ]
  })
}

test "a request's page is stacked on a phone, and has the forms beside the story if it's wide"
    with scenarios, test_tabs {
  browser_only()
  play(() => {
    (ann, _, vi) = ann_bo_and_vi()
    tom = post(ann, "Tom")
    change_request(ann, tom, story: "Has a new hip. ".repeat(100))
    tab = vi.open_tab("/requests/{tom}")
    parts = [css("article"), css(".audience"), css(".conversation"), css(".visitor-forms")]
    tab.resize(390, 800)
    stacked = parts.map(part => tab.bounding_box(part))
    for at in 1..4 {
      expect stacked[at].y >= stacked[at - 1].y + stacked[at - 1].height
    }

    tab.resize(1280, 800)
    [story, audience, conversation, forms] =
      parts.map(part => tab.bounding_box(part)) else panic("there are four")
    expect conversation.x == story.x and forms.x == audience.x > story.x + story.width
    expect 0.0 < forms.y - (audience.y + audience.height) < 40.0
    expect 0.0 < conversation.y - (story.y + story.height) < 40.0
  })
}
