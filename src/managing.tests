import tasks
import test_tabs { css }
import server/backend
import server/saved_state
import server/scenarios { stored_rows, wait }
import ./account { signed_in }
import ./board
import ./chapel {
  about, agreed, ann_bo_and_vi, change_request, close_request, delete_request, post, read_on_sunday,
  record, reply, set_words, skip_days, sundays_left, thread,
}
import ./main { play }
import ./namesakes
import ./prayers
import ./requests
import ./state { Request }
import ./visiting

with scenarios

test "new words take a request off the board, and don't restart its Sundays" {
  play(() => {
    (ann, bo, vi) = ann_bo_and_vi()
    tom = agreed(ann, vi, "Tom", each(:full_story, :first_name))
    skip_days(14)
    (first_name, story) = each(("Tom", "Has cancer."), ("Tim", "Has a new hip."))
    change_request(ann, tom, first_name: first_name, story: story)
    expect thread(bo, tom) fails e and e.kind is :not_found
    expect thread(ann, tom).request.consent is :not_asked and sundays_left(ann, tom) == 2
  })
}

test "a new phone number needs no new consent, and members never get it" {
  play(() => {
    (ann, bo, vi) = ann_bo_and_vi()
    tom = agreed(ann, vi, "Tom", :full_story)
    change_request(ann, tom, contact: "Ring Ward 4.")
    expect thread(vi, tom).contact == "Ring Ward 4." and thread(bo, tom).contact is none
  })
}

test "a stray space after a name doesn't take a request off the board" {
  play(() => {
    (ann, bo, vi) = ann_bo_and_vi()
    tom = agreed(ann, vi, "Tom", :full_story)
    change_request(ann, tom, first_name: "Tom ", contact: "Ring Ward 4.")
    expect thread(bo, tom).request.name == "Tom Pugh"
  })
}

test "a no-break space round a name or the story leaves the consent and the words for Sunday"
    with test_tabs {
  (field, saved) = each(
    ("Surname (optional)", "Pugh"),
    ("What shall we pray for?", "Has a new hip."),
    ("Their first name", "Tom"),
  )
  typed = each("{saved}\u{a0}", "\u{a0}{saved}")
  play(() => {
    (ann, bo, vi) = ann_bo_and_vi()
    tom = agreed(ann, vi, "Tom", :full_story)
    set_words(vi, tom, "Tom is unwell.")
    tab = ann.open_tab("/requests/{tom}/edit")
    tab.type(field, typed)
    tab.click("Save")
    expect tab.address() == "/requests/{tom}" and thread(vi, tom).request.consent is :full_story
    expect read_on_sunday(bo) == ["We pray for Tom Pugh.", "Tom is unwell."]
  })
}

// Unicode's White_Space, and the three spaces that have no width.
const spaces: List<Char> = "\t\n\u{b}\u{c}\r \u{85}\u{a0}\u{1680}\u{2000}\u{2001}\u{2002}\u{2003}\u{2004}\u{2005}\u{2006}\u{2007}\u{2008}\u{2009}\u{200a}\u{2028}\u{2029}\u{202f}\u{205f}\u{3000}\u{200b}\u{2060}\u{feff}".chars.list()

test "any kind of space round what's typed is treated as an ordinary one is" {
  set_time_limit(2m)
  consent = each(Consent.full_story, :first_name, :nothing)
  play(() => {
    (ann, _, vi) = ann_bo_and_vi()
    tom = agreed(ann, vi, "Tom", consent)
    if consent is :full_story { set_words(vi, tom, "Tom is unwell.") }
    before = thread(vi, tom)
    for space in spaces {
      for (front, back) in [("{space}", ""), ("", "{space}"), (" {space}", "{space} {space}")] {
        padded = Details {
          ..about("{front}Tom{back}", "{front}Has a new hip.{back}"),
          surname: "{front}Pugh{back}",
        }

        change_request(
          ann,
          tom,
          first_name: padded.first_name,
          surname: padded.surname,
          story: padded.story,
        )
        if consent is :full_story { set_words(vi, tom, "{front}Tom is unwell.{back}") }
        expect thread(vi, tom) == before
        hint = ann.send(Server.namesakes.of_name(padded.first_name, padded.surname))
        expect hint.listed.map(it => it.id) == [tom]

        another = ann.send(Server.requests.post(padded))
        expect ann.send(Server.managing.editable(another)).details == about("Tom")
        delete_request(ann, another)
      }
    }
  })
}

// Ann's request for someone who has answered, as an earlier release may have saved it.
fn saved_earlier(story: Story, consent: Consent) -> State {
  var db = State {}
  db.requests.insert("id", Request { writer_id: "ann", posted_at: Moment.epoch(), consent })
  db.stories.insert("id", Private("id", story))
  db.contacts.insert("id", Private("id", ""))
  db
}

fn ann_changes(edit db: State, make_edit: fn(Details) -> Details) -> Details {
  var tx = saved_state.fake_tx("ann", Moment.epoch())
  (ann, before) = (backend.fake_user("ann"), copy db)
  saved = saved_details(db, access.viewer(ann, tx.now), "id")
  changed = change(ann, edit db, edit tx, "id", Edit.of(saved, make_edit(saved)))
  saved_state.run_rules(before, db, edit tx)
  expect tx.broken_rule is none
  changed
}

test "a space that an earlier release saved makes no edit into a change" {
  consent = each(Consent.full_story, :nothing)
  var db =
    saved_earlier(Story { first_name: "Tom", surname: "Pugh\u{a0}", text: "Ill\u{a0}" }, consent)
  for surname in ["Pugh\u{a0}", "Pugh"] {
    _ = ann_changes(edit db, saved => Details { ..saved, surname, contact: "Ring Ward 4." })
    expect db.requests.get("id") is some(it) and it.consent == consent and it.revision == 0
  }
}

test "a first name that would now be refused is still shown, and its story can be changed" {
  first_name = each("-", "Tom\u{3164}Pugh")
  story = Story { first_name, surname: "", text: "Ill" }
  chapel = access.congregation(Moment.epoch())
  expect access.first_name(saved_earlier(story, :first_name), chapel, "id") == first_name

  var db = saved_earlier(story, each(Consent.first_name, :nothing))
  expect ann_changes(edit db, saved => Details { ..saved, story: "Has flu." })
    == Details { first_name, surname: "", story: "Has flu.", contact: "" }
}

test "rewording doesn't set aside a request for nothing to be shared" {
  play(() => {
    (ann, _, vi) = ann_bo_and_vi()
    sid = agreed(ann, vi, "Sid", :nothing)
    change_request(ann, sid, story: "Is a bit low.")
    expect thread(ann, sid).request.consent is :nothing
  })
}

test "if an edit and consent cross, the new words aren't shared" {
  play(() => {
    simulate(only: [], () => {
      (ann, bo, vi) = ann_bo_and_vi()
      tom = post(ann, "Tom")
      crossing = [
        vi.new_call(
          Server.visiting.record_consent(
            Seen.of(thread(vi, tom).version),
            :full_story,
            "",
            news_rule: :straight_up,
          )
        ),
        ann.new_call(
          Server.managing.change(tom, Edit.of(about("Tom"), about("Tom", "Has cancer.")))
        ),
      ]

      _ = tasks.map_index(2, i => crossing[i].send())
      expect thread(ann, tom).request.story == "Has cancer."
      expect bo.send(Server.board.current()).stories.is_empty()
    })
  })
}

test "another member or a steward can't change, close or delete a request" {
  play(() => {
    (ann, bo, vi) = ann_bo_and_vi()
    tom = agreed(ann, vi, "Tom", :full_story)
    for other in [bo, signed_in("steward")] {
      seen = Seen.of(thread(other, tom).version)
      rewording = Server.managing.change(tom, Edit.of(about("Tom"), about("Tim")))
      expect other.send(Server.managing.editable(tom)) fails e and e.kind is :forbidden
      expect other.send(rewording) fails e and e.kind is :forbidden
      expect other.send(Server.managing.close(seen)) fails e and e.kind is :forbidden
      expect other.send(Server.managing.delete(seen)) fails e and e.kind is :forbidden
    }
  })
}

test "a closed request leaves the board, and only news brings it back" {
  play(() => {
    (ann, bo, vi) = ann_bo_and_vi()
    tom = agreed(ann, vi, "Tom", :full_story)
    close_request(ann, tom)
    expect thread(bo, tom) fails e and e.kind is :not_found
    expect record(vi, tom, :full_story) fails e and e.message.contains("Share news first")
    reply(ann, tom, :encouragement, "Thank you all.")
    expect thread(ann, tom).request.standing.is_closed
    reply(ann, tom, :news, "He's back in hospital.")
    expect sundays_left(ann, tom) == 4 and thread(ann, tom).request.consent is :not_asked
  })
}

test "deleting takes the replies too, but not from a screen that hasn't shown them" {
  play(() => {
    (ann, bo, vi) = ann_bo_and_vi()
    (tom, una) = (agreed(ann, vi, "Tom", :full_story), post(ann, "Una"))
    reply(ann, una, :news, "She's better.")
    stale = Seen.of(thread(ann, tom).version)
    reply(bo, tom, :news, "He's home.")
    bo.send(Server.prayers.set_prayed(tom, true))
    expect ann.send(Server.managing.delete(stale)) fails e and e.code == "changed_elsewhere"
    delete_request(ann, tom)
    expect thread(vi, tom) fails e and e.kind is :not_found
    expect stored_rows("replies").size == 1 and thread(ann, una).replies.size == 1
  })
}

test "while a nothing stands, only a visitor can delete the request" {
  play(() => {
    (ann, bo, vi) = ann_bo_and_vi()
    tom = post(ann, "Tom")
    _ = vi.send(
      Server.visiting.record_consent(Seen.of(thread(vi, tom).version), :nothing, "Rang him.")
    )
    for step in 0..3 {
      if step == 1 { change_request(ann, tom, story: "Is a bit low.") }
      if step == 2 { close_request(ann, tom) }
      deleting = Server.managing.delete(Seen.of(thread(ann, tom).version))
      expect ann.send(deleting) fails e and e.message.contains("ask a pastoral visitor")
      for other in [copy bo, signed_in("steward")] {
        expect other.send(deleting) fails e and e.message == "That request isn't on the board."
      }
    }

    expect thread(vi, tom).request.consent is :nothing
    expect vi.send(Server.visiting.log(tom)).map(it => it.note) == ["Rang him."]
    delete_request(vi, tom)
    expect thread(vi, tom) fails e and e.kind is :not_found
    expect stored_rows("visits").is_empty() and stored_rows("stories").is_empty()
  })
}

test "a writer can delete under any other consent, and under a nothing if they're a visitor" {
  consent = each(Consent.all)
  play(() => {
    (ann, _, vi) = ann_bo_and_vi()
    writer = if consent is :nothing { vi } else { ann }
    tom = post(writer, "Tom")
    if consent is not :not_asked { record(vi, tom, consent) }
    delete_request(writer, tom)
    expect thread(vi, tom) fails e and e.kind is :not_found
  })
}

test "if a nothing and the writer's delete cross, just one of them is saved" {
  play(() => {
    (ann, _, vi) = ann_bo_and_vi()
    seen = Seen.of(thread(vi, post(ann, "Tom")).version)
    simulate(only: [], () => {
      crossing = [
        vi.new_call(Server.visiting.record_consent(seen, :nothing, "")),
        ann.new_call(Server.managing.delete(seen)),
      ]

      are_saved = tasks.map_index(2, i => crossing[i].send().status() == 200)
      expect are_saved[0] != are_saved[1]
      expect ann.send(Server.requests.mine()).size == Int(are_saved[0])
    })
  })
}

// ## Through the page

test "a writer rewords a request, closes it and deletes it" with test_tabs {
  play(() => {
    (ann, bo, vi) = ann_bo_and_vi()
    address = "/requests/{agreed(ann, vi, "Tom", :full_story)}"
    expect not bo.open_tab(address).is_visible("Manage")

    tab = ann.open_tab(address)
    expect tab.has_text(css(".contact"), "Ring the farm.")
    tab.click("Manage")
    tab.click("Change the wording")
    expect tab.has_text(css(".alert"), "Tom agreed to these words.")
    tab.type("What shall we pray for?", "Has two new hips.")
    tab.click("Save")
    expect tab.is_visible("Has two new hips.") and tab.is_visible("Not asked yet")

    tab.click("Manage")
    tab.click("Close the request")
    tab.click("Close it")
    expect tab.texts(css(".candles")) == ["Closed"] and tab.count(css(".lit")) == 0

    tab.click("Manage")
    tab.click("Delete the request")
    tab.click("Delete it")
    expect tab.address() == "/" and ann.send(Server.requests.mine()).is_empty()
  })
}

test "closing or deleting is stopped once for a reply that comes before it's confirmed"
    with test_tabs {
  (choice, confirmation) =
    each(("Close the request", "Close it"), ("Delete the request", "Delete it"))
  play(() => {
    (ann, bo, vi) = ann_bo_and_vi()
    tom = agreed(ann, vi, "Tom", :full_story)
    tab = ann.open_tab("/requests/{tom}")
    for target in ["Manage", choice] { tab.click(target) }
    reply(bo, tom, :encouragement, "Get well soon.")
    wait(3s)
    tab.click(confirmation)
    expect tab.screen().contains("changed")
    expect read_on_sunday(bo) == ["We pray for Tom Pugh.", "Has a new hip."]

    for target in ["Manage", choice, confirmation] { tab.click(target) }
    expect read_on_sunday(bo).is_empty()
    expect ann.send(Server.requests.mine()).map(it => it.standing.is_closed)
      == if choice == "Close the request" { [true] } else { [] }
  })
}

test "the writer's edit doesn't silently undo the visitor's" with test_tabs {
  play(() => {
    (ann, _, vi) = ann_bo_and_vi()
    tom = post(ann, "Tom")
    tab = ann.open_tab("/requests/{tom}/edit")
    tab.type("What shall we pray for?", "Has a new left hip.")
    change_request(vi, tom, story: "Has had an operation.")
    tab.click("Save")
    expect tab.has_text(css("body"), "while you were editing")
    expect thread(vi, tom).request.story == "Has had an operation."
  })
}

test "under a nothing, the writer is told to ask a visitor, who is offered deleting"
    with test_tabs {
  play(() => {
    (ann, _, vi) = ann_bo_and_vi()
    address = "/requests/{agreed(ann, vi, "Tom", :nothing)}"
    for (keeper, last) in [
      (ann, "To delete it, ask a pastoral visitor"),
      (vi, "Delete the request"),
    ] {
      tab = keeper.open_tab(address)
      tab.click("Manage")
      expect tab.texts(css("[role=menuitem]")) == ["Change the wording", "Close the request", last]
    }
  })
}

// ## Whose "nothing" it is

test "a writer can't give a nothing to someone else, and none of that edit is saved"
    with test_tabs {
  set_time_limit(2m)
  when = each("current", "form opened first", "dropped")
  (field, name) =
    each(("Their first name", "Una"), ("Surname (optional)", "Rees"), ("Surname (optional)", ""))
  play(() => {
    (ann, _, vi) = ann_bo_and_vi()
    tom = post(ann, "Tom")
    if when != "form opened first" { record(vi, tom, :nothing) }
    if when == "dropped" { skip_days(28) }
    tab = ann.open_tab("/requests/{tom}/edit")
    tab.type(field, name)
    tab.type("What shall we pray for?", "Has flu.")
    tab.type("How can the visitor reach them?", "Ring Ward 4.")
    if when == "form opened first" { record(vi, tom, :nothing) }
    tab.click("Save")
    expect vi.send(Server.managing.editable(tom))
      == Editable { details: about("Tom"), consent: :nothing }
    expect tab.has_text(css("form"), "ask a pastoral visitor to change the name")
  })
}

test "under a nothing, the writer can change all but the name, and a visitor can correct that" {
  play(() => {
    (ann, _, vi) = ann_bo_and_vi()
    tom = agreed(ann, vi, "Tom", :nothing)
    skip_days(each(0, 28))
    flu = Details { ..about("Tom", "Has flu."), contact: "Ring Ward 4." }
    for (editor, details) in [(ann, flu), (vi, Details { ..flu, surname: "Pughe" })] {
      change_request(editor, tom, surname: details.surname, story: flu.story, contact: flu.contact)
      expect editor.send(Server.managing.editable(tom)) == Editable { details, consent: :nothing }
    }
  })
}

test "a nothing stands under a name that has just changed, and only a visitor can change that back"
    with test_tabs {
  play(() => {
    (ann, _, vi) = ann_bo_and_vi()
    tom = post(ann, "Tom")
    tab = vi.open_tab("/requests/{tom}")
    tab.click("Nothing shared")
    change_request(ann, tom, first_name: "Una")
    wait(3s)
    tab.click("Record their answer")
    expect change_request(ann, tom, first_name: "Tom") fails e
      and e.message.contains("ask a pastoral visitor")
    expect thread(vi, tom).request.name == "Una Pugh"
      and thread(vi, tom).request.consent is :nothing

    change_request(vi, tom, first_name: "Tom")
    expect thread(vi, tom).request.name == "Tom Pugh"
      and thread(vi, tom).request.consent is :nothing
  })
}
