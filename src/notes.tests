import test_tabs { css }
import server/scenarios { wait }
import ./account { signed_in }
import ./chapel { agreed, ann_bo_and_vi, note_field, post, reply, skip_days, words_field }
import ./main { play }
import ./people { invited }
import ./visiting

with scenarios

test "visitors share their notes, which restart nothing" with test_tabs {
  play(() => {
    (ann, _, vi) = ann_bo_and_vi()
    tom = agreed(ann, vi, "Tom", :first_name)
    skip_days(21)
    tab = invited("wyn", :visitor).open_tab("/requests/{tom}")
    tab.type("Add a note", "Rang, no answer.")
    tab.click("Save the note")
    expect tab.texts(css("#visits :is(strong, p, small)"))
      == ["Rang, no answer.", "wyn, 22 March 2027", "Recorded: First name only", "vi, 1 March 2027"]
    expect tab.texts(css(".candles")) == ["Drops off after 28 March"]

    for other in [ann, signed_in("steward")] {
      expect other.send(Server.visiting.log(tom)) fails e and e.kind is :forbidden
      expect other.send(Server.visiting.add_note(tom, "Hello")) fails e and e.kind is :forbidden
    }
  })
}

test "each answer, decision, change of words and note gets one line, with the newest first"
    with test_tabs {
  play(() => {
    ((ann, bo, vi), wyn) = (ann_bo_and_vi(), invited("wyn", :visitor))
    tom = post(ann, "Tom")
    office = vi.open_tab("/requests/{tom}")
    for choice in ["Full story", "Check news first"] { office.click(choice) }
    office.type(note_field, "Rang him.")
    office.click("Record their answer")
    reply(bo, tom, :news, "Home.")
    skip_days(1)

    tab = wyn.open_tab("/requests/{tom}")
    for button in ["Keep it private: “Home.”", "Share it: “Home.”"] { tab.click(button) }
    for words in ["Tom is unwell.", "Tom is unwell.", ""] {
      tab.type(words_field, words)
      tab.click("Save the words")
      wait(3s)
    }

    tab.type("Add a note", "Ring on Friday.")
    tab.click("Save the note")
    expect tab.count(css("#visits li")) == 6
    expect tab.texts(css("#visits :is(strong, span, p, small)")) == [
      "Ring on Friday.", "wyn, 2 March 2027",
      "Cleared: Words for Sunday", "wyn, 2 March 2027",
      "Recorded: Words for Sunday", "wyn, 2 March 2027",
      "Recorded: Share it", "News from bo, 1 March 2027", "wyn, 2 March 2027",
      "Recorded: Keep it private", "News from bo, 1 March 2027", "wyn, 2 March 2027",
      "Recorded: Full story", "Check news first", "Rang him.", "vi, 1 March 2027",
    ]
  })
}
