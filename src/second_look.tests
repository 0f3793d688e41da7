// A visitor's "yes", "Share it" or words for Sunday wait for a second look once someone else has
// changed the request.
import test_tabs { BrowserTab }
import server/scenarios { TestClient, wait }
import ./chapel { ann_bo_and_vi, decide, post, read_on_sunday, record, reply, reword, thread, tick }
import ./main { play }
import ./people { invited }

with scenarios

fn ann_bo_vi_and_wyn() -> (TestClient, TestClient, TestClient, TestClient) {
  (ann, bo, vi) = ann_bo_and_vi()
  (ann, bo, vi, invited("wyn", :visitor).0)
}

fn send_reply(tab: BrowserTab, button: Str) {
  tab.type("Your reply", "Rang him.")
  tab.click(button)
}

fn save_a_note(tab: BrowserTab) {
  tab.type("Add a note", "Rang him.")
  tab.click("Save the note")
}

fn is_told_of_a_change(tab: BrowserTab) -> Bool { tab.screen().contains("has changed") }

test "her own news doesn't let a yes past a new story, however long ago that came" with test_tabs {
  (pause, is_reworded) = (each(11m, 3h), each(true, false))
  play(() => {
    (ann, bo, vi) = ann_bo_and_vi()
    tom = post(ann, "Tom")
    tab = vi.open_tab("/requests/{tom}")
    if is_reworded { reword(ann, tom, "Has cancer.") }
    wait(pause)
    send_reply(tab, "Share news")
    tick(tab, :full_story)
    tab.click("Record their answer")
    expect is_told_of_a_change(tab) == is_reworded
    if is_reworded {
      expect thread(vi, tom).request.consent is :not_asked and read_on_sunday(bo).is_empty()
      tab.click("Record their answer")
    }

    expect thread(vi, tom).request.consent is :full_story
  })
}

test "nor does her encouragement let one past a nothing or private news" with test_tabs {
  is_refused = each(true, false)
  play(() => {
    (ann, bo, vi, wyn) = ann_bo_vi_and_wyn()
    tom = post(ann, "Tom")
    tab = vi.open_tab("/requests/{tom}")
    tick(tab, :full_story)
    if is_refused { record(wyn, tom, :nothing) } else { reply(ann, tom, :news, "It's cancer.") }
    wait(11m)
    send_reply(tab, "Send encouragement")
    tab.click("Record their answer")
    expect thread(vi, tom).request.consent == if is_refused { :nothing } else { :not_asked }
    expect is_told_of_a_change(tab) and thread(bo, tom) fails _
  })
}

test "a change that she missed with no signal stops a yes, and never a nothing" with test_tabs {
  set_time_limit(2m)
  (change, errand) = (each("nothing", "news", "story"), each("note", "prayer"))
  (is_ticked_first, is_yes) = (each(true, false), each(true, false))
  play(() => {
    (ann, _, vi, wyn) = ann_bo_vi_and_wyn()
    tom = post(ann, "Tom")
    tab = vi.open_tab("/requests/{tom}")
    if is_ticked_first { tick(tab, :full_story) }
    tab.set_network(:offline)
    match change {
      "nothing" => record(wyn, tom, :nothing)
      "news" => reply(ann, tom, :news, "It's cancer.")
      else => reword(ann, tom, "Has cancer.")
    }

    wait(5s)
    if errand == "note" { save_a_note(tab) } else { tab.click("I've prayed for Tom Pugh") }
    tab.set_network(:ok)
    wait(20s)

    before = thread(vi, tom)
    if not is_ticked_first { tick(tab, :full_story) }
    if not is_yes { tick(tab, :nothing) }
    tab.click("Record their answer")
    expect is_told_of_a_change(tab) == is_yes
    after = thread(vi, tom)
    expect (after == before) == is_yes and (is_yes or after.request.consent is :nothing)
  })
}

test "a “Keep it private” that she missed with no signal stops her “Share it”" with test_tabs {
  play(() => {
    (ann, bo, vi, wyn) = ann_bo_vi_and_wyn()
    tom = post(ann, "Tom")
    record(vi, tom, :full_story, news_rule: :check_first)
    reply(bo, tom, :news, "It's cancer.")
    tab = vi.open_tab("/requests/{tom}")
    tab.set_network(:offline)
    decide(wyn, tom, thread(wyn, tom).replies[0].number, :keep_private)
    wait(5s)
    save_a_note(tab)
    tab.set_network(:ok)
    wait(20s)

    tab.click("Share it: “It's cancer.”")
    expect thread(vi, tom).replies[0].hold == :kept_private and is_told_of_a_change(tab)
    tab.click("Share it: “It's cancer.”")
    expect read_on_sunday(bo).last() == "News from 1 March: It's cancer."
  })
}
