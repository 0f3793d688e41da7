// A visitor's "yes", "Share it" or words for Sunday wait for a second look once someone else has
// changed the request.
import calls { Seen }
import test_server { NetworkMode }
import test_tabs { BrowserTab, css }
import server/scenarios { TestClient, wait }
import ../share/consent { Consent, NewsRule }
import ./chapel {
  Reopening, agreed, ann_bo_and_vi, change_request, checked, decide, note_field, post,
  read_on_sunday, record, reopened, replies_seen_by, reply, reply_numbers, set_words, setting_words,
  thread, tick, words_field, words_of,
}
import ./main { play }
import ./people { invited }
import ./revisions { changed_meanwhile }
import ./visiting

with scenarios

fn ann_bo_vi_and_wyn() -> (TestClient, TestClient, TestClient, TestClient) {
  (ann, bo, vi) = ann_bo_and_vi()
  (ann, bo, vi, invited("wyn", :visitor))
}

fn send_reply(tab: BrowserTab, button: Str) {
  tab.type("Your reply", "Rang him.")
  tab.click(button)
}

fn save_a_note(tab: BrowserTab) {
  tab.type("Add a note", "Rang him.")
  tab.click("Save the note")
}

fn is_told_of_a_change(tab: BrowserTab) -> Bool { tab.screen().contains("has changed") }

// ## Answers

test "a screen that's out of date can't share a story, but can always hide one" {
  play(() => {
    (ann, _, vi) = ann_bo_and_vi()
    tom = post(ann, "Tom")
    stale = Seen.of(thread(vi, tom).version)
    record(vi, tom, :first_name)
    expect vi.send(
      Server.visiting.record_consent(stale, :full_story, "", news_rule: :straight_up)
    ) fails e and e.message == changed_meanwhile
    _ = vi.send(Server.visiting.record_consent(stale, :nothing, ""))
    expect thread(vi, tom).request.consent is :nothing
  })
}

test "after a change that the visitor may have missed, only an answer that shares less is saved"
    with test_tabs {
  set_time_limit(2m)
  was: Consent = each(:not_asked, :full_story, :first_name, :nothing)
  (answer, is_following) = (each(Consent.full_story, :first_name, :nothing), each(true, false))
  play(() => {
    (ann, _, vi) = ann_bo_and_vi()
    tom = post(ann, "Tom")
    if was is not :not_asked { record(vi, tom, was) }
    tab = vi.open_tab("/requests/{tom}")
    if not is_following { tab.set_network(:offline) }
    reply(ann, tom, :encouragement, "Get well soon.")
    wait(3s)
    tab.set_network(:ok)
    tick(tab, answer)
    tab.click("Record their answer")
    wait(10s)

    shares_less = answer is :nothing or (was, answer) == (:full_story, :first_name)
    expect thread(vi, tom).request.consent == if shares_less { answer } else { was }
  })
}

test "a screen that's out of date can add the check to a full story, but can't lift it"
    with test_tabs {
  set_time_limit(2m)
  (was, rule) = (each(Consent.full_story, :first_name), each(NewsRule.all))
  is_following = each(true, false)
  play(() => {
    (ann, _, vi) = ann_bo_and_vi()
    tom = agreed(ann, vi, "Tom", was)
    tab = vi.open_tab("/requests/{tom}")
    if not is_following { tab.set_network(:offline) }
    reply(ann, tom, :encouragement, "Get well soon.")
    wait(3s)
    tab.set_network(:ok)
    tab.click("Full story")
    tab.click(rule.label())
    tab.click("Record their answer")
    wait(10s)

    is_accepted = was is :full_story and rule is :check_first
    expect vi.send(Server.visiting.log(tom)).size == 1 + Int(is_accepted)
    expect (thread(vi, tom).request.news_rule is :check_first) == is_accepted
  })
}

test "whatever the visitor does meanwhile, a tick for the old words needs a second look"
    with test_tabs {
  set_time_limit(5m)
  (pause, errand) = (each(3s, 11m), each("none", "prayer", "note", "reply", "new tick"))
  is_following = each(true, false)
  play(() => {
    (ann, _, vi) = ann_bo_and_vi()
    tom = post(ann, "Tom")
    tab = vi.open_tab("/requests/{tom}")
    tick(tab, :full_story)
    if not is_following { tab.set_network(:offline) }
    change_request(ann, tom, story: "Has cancer.")
    wait(pause)
    tab.set_network(:ok)
    match errand {
      "prayer" => tab.click("I've prayed for Tom Pugh")
      "note" => {
        tab.type("Add a note", "Rang him.")
        tab.click("Save the note")
      }
      "reply" => {
        tab.type("Your reply", "Get well soon.")
        tab.click("Send encouragement")
      }
      "new tick" => {
        tab.click("First name only")
        tick(tab, :full_story)
      }
      else => {}
    }

    tab.click("Record their answer")
    wait(10s)
    expect thread(vi, tom).request.consent is :not_asked and tab.is_visible("Has cancer.")
    tab.click("Record their answer")
    expect thread(vi, tom).request.consent is :full_story
  })
}

test "an old tick doesn't lift a check that another visitor has added since" with test_tabs {
  play(() => {
    (ann, _, vi) = ann_bo_and_vi()
    tom = post(ann, "Tom")
    tab = vi.open_tab("/requests/{tom}")
    tick(tab, :full_story)
    record(invited("wyn", :visitor), tom, :full_story, news_rule: :check_first)
    wait(11m)
    tab.type("Your reply", "Get well soon.")
    for _ in 0..2 { tab.click("Send encouragement") }
    tab.click("Record their answer")
    expect thread(vi, tom).request.news_rule is :check_first
    tab.click("Record their answer")
    expect thread(vi, tom).request.news_rule is :straight_up
  })
}

test "a visitor's own news doesn't let a yes past a new story, however long ago that came"
    with test_tabs {
  (pause, is_reworded) = (each(11m, 3h), each(true, false))
  play(() => {
    (ann, bo, vi) = ann_bo_and_vi()
    tom = post(ann, "Tom")
    tab = vi.open_tab("/requests/{tom}")
    if is_reworded { change_request(ann, tom, story: "Has cancer.") }
    wait(pause)
    send_reply(tab, "Share news")
    tick(tab, :full_story)
    tab.click("Record their answer")
    expect is_told_of_a_change(tab) == is_reworded
    if is_reworded {
      expect thread(vi, tom).request.consent is :not_asked and read_on_sunday(bo).is_empty()
      tab.click("Record their answer")
    }

    expect thread(vi, tom).request.consent is :full_story
  })
}

test "a visitor's own encouragement doesn't let a yes past a nothing or private news"
    with test_tabs {
  is_refused = each(true, false)
  play(() => {
    (ann, bo, vi, wyn) = ann_bo_vi_and_wyn()
    tom = post(ann, "Tom")
    tab = vi.open_tab("/requests/{tom}")
    tick(tab, :full_story)
    if is_refused { record(wyn, tom, :nothing) } else { reply(ann, tom, :news, "It's cancer.") }
    wait(11m)
    send_reply(tab, "Send encouragement")
    tab.click("Record their answer")
    expect thread(vi, tom).request.consent == if is_refused { :nothing } else { :not_asked }
    expect is_told_of_a_change(tab) and thread(bo, tom) fails _
  })
}

test "a change that a visitor missed with no signal stops a yes, and never a nothing"
    with test_tabs {
  set_time_limit(2m)
  (change, errand) = (each("nothing", "news", "story"), each("note", "prayer"))
  (is_ticked_first, is_yes) = (each(true, false), each(true, false))
  play(() => {
    (ann, _, vi, wyn) = ann_bo_vi_and_wyn()
    tom = post(ann, "Tom")
    tab = vi.open_tab("/requests/{tom}")
    if is_ticked_first { tick(tab, :full_story) }
    tab.set_network(:offline)
    match change {
      "nothing" => record(wyn, tom, :nothing)
      "news" => reply(ann, tom, :news, "It's cancer.")
      else => change_request(ann, tom, story: "Has cancer.")
    }

    wait(5s)
    if errand == "note" { save_a_note(tab) } else { tab.click("I've prayed for Tom Pugh") }
    tab.set_network(:ok)
    wait(20s)

    before = thread(vi, tom)
    if not is_ticked_first { tick(tab, :full_story) }
    if not is_yes { tick(tab, :nothing) }
    tab.click("Record their answer")
    expect is_told_of_a_change(tab) == is_yes
    after = thread(vi, tom)
    expect (after == before) == is_yes and (is_yes or after.request.consent is :nothing)
  })
}

test "a visitor's lost or late reply doesn't stop her yes, or hide a change that crosses it"
    with test_tabs {
  fault: NetworkMode = each(:lost_reply(1), :late_request(1s), :late_reply(1s))
  is_reworded = each(true, false)
  play(() => {
    (ann, _, vi) = ann_bo_and_vi()
    tom = post(ann, "Tom")
    tab = vi.open_tab("/requests/{tom}")
    tab.set_network(fault, only: "/_calls/replies/add")
    send_reply(tab, "Share news")
    if is_reworded { change_request(ann, tom, story: "Has cancer.") }
    wait(20s)
    tick(tab, :full_story)
    tab.click("Record their answer")
    expect thread(vi, tom).request.consent == if is_reworded { :not_asked } else { :full_story }
  })
}

test "a visitor's own rewording, closing and news don't stop her yes" with test_tabs {
  play(() => {
    (ann, _, vi) = ann_bo_and_vi()
    tom = post(ann, "Tom")
    tab = vi.open_tab("/requests/{tom}")
    for target in ["Manage", "Change the wording"] { tab.click(target) }
    tab.type("What shall we pray for?", "Has two new hips.")
    for target in ["Save", "Manage", "Close the request", "Close it"] { tab.click(target) }
    send_reply(tab, "Share news")
    tick(tab, :full_story)
    tab.click("Record their answer")
    expect thread(vi, tom).request.consent is :full_story
  })
}

test "a visitor's nothing from another device stops her old tick, even at a double tap"
    with test_tabs {
  play(() => {
    (ann, _, vi) = ann_bo_and_vi()
    tom = post(ann, "Tom")
    tab = vi.open_tab("/requests/{tom}")
    tick(tab, :full_story)
    record(vi, tom, :nothing)
    wait(11m)
    tab.double_click("Record their answer")
    expect thread(vi, tom).request.consent is :nothing and is_told_of_a_change(tab)
  })
}

// ## "Share it"

test "“Share it” needs a second look if the request has changed, but not after one's own decision"
    with test_tabs {
  is_following = each(true, false)
  play(() => {
    (ann, bo, vi) = ann_bo_and_vi()
    tom = checked(ann, vi)
    for text in ["One", "Two"] { reply(ann, tom, :news, text) }
    tab = vi.open_tab("/requests/{tom}")
    if not is_following { tab.set_network(:offline) }
    decide(invited("wyn", :visitor), tom, reply_numbers(vi, tom)[0], :keep_private)
    wait(3s)
    tab.set_network(:ok)
    tab.click("Share it: “One”")
    wait(10s)
    expect replies_seen_by(bo, tom).is_empty() and tab.is_visible("Kept private")
    tab.click("Share it: “One”")
    tab.click("Share it: “Two”")
    expect replies_seen_by(bo, tom) == [("One", none), ("Two", none)]
  })
}

test "a “Keep it private” that a visitor missed with no signal stops her “Share it”"
    with test_tabs {
  play(() => {
    (ann, bo, vi, wyn) = ann_bo_vi_and_wyn()
    tom = checked(ann, vi)
    reply(bo, tom, :news, "It's cancer.")
    tab = vi.open_tab("/requests/{tom}")
    tab.set_network(:offline)
    decide(wyn, tom, thread(wyn, tom).replies[0].number, :keep_private)
    wait(5s)
    save_a_note(tab)
    tab.set_network(:ok)
    wait(20s)

    tab.click("Share it: “It's cancer.”")
    expect thread(vi, tom).replies[0].hold == :kept_private and is_told_of_a_change(tab)
    tab.click("Share it: “It's cancer.”")
    expect read_on_sunday(bo).last() == "News from 1 March: It's cancer."
  })
}

// ## Words for Sunday

test "a screen that's out of date can't change or clear the words for Sunday" {
  play(() => {
    (ann, _, vi) = ann_bo_and_vi()
    tom = checked(ann, vi)
    stale = setting_words(thread(vi, tom).version, each("Home.", ""))
    set_words(invited("wyn", :visitor), tom, "Recovering at home.")
    expect vi.send(stale) fails e and e.code == "changed_elsewhere"
    expect words_of(vi, tom) == "Recovering at home."
  })
}

test "whatever the visitor does meanwhile, words for Sunday need a second look after a change"
    with test_tabs {
  set_time_limit(2m)
  (pause, is_following, has_errand) = (each(3s, 11m), each(true, false), each(true, false))
  play(() => {
    (ann, _, vi) = ann_bo_and_vi()
    tom = checked(ann, vi)
    tab = vi.open_tab("/requests/{tom}")
    tab.type(words_field, "Recovering at home.")
    if not is_following { tab.set_network(:offline) }
    set_words(invited("wyn", :visitor), tom, "Has gone home.")
    wait(pause)
    tab.set_network(:ok)
    if has_errand {
      tab.type("Your reply", "Get well soon.")
      tab.click("Send encouragement")
    }

    tab.click("Save the words")
    wait(10s)
    expect words_of(ann, tom) == "Has gone home." and tab.is_visible("Has gone home.")
    tab.click("Save the words")
    expect words_of(ann, tom) == "Recovering at home."
  })
}

test "a second look for “Share it” doesn't count as one for the words for Sunday" with test_tabs {
  play(() => {
    (ann, bo, vi) = ann_bo_and_vi()
    tom = checked(ann, vi)
    reply(bo, tom, :news, "Home.")
    tab = vi.open_tab("/requests/{tom}")
    reply(bo, tom, :encouragement, "Get well soon.")
    wait(3s)
    tab.click("Share it: “Home.”")
    expect thread(vi, tom).replies[0].hold == :waiting and is_told_of_a_change(tab)
    tab.click("Share it: “Home.”")
    expect thread(vi, tom).replies[0].hold is none

    tab.type(words_field, "Tom is unwell.")
    tab.click("Save the words")
    expect thread(vi, tom).request.sunday_words is none and is_told_of_a_change(tab)
    tab.click("Save the words")
    expect read_on_sunday(bo)
      == ["We pray for Tom Pugh.", "Tom is unwell.", "News from 1 March: Home."]
  })
}

// ## A screen that's opened again

test "a reload doesn't turn a yes to the old words into a yes to the new" with test_tabs {
  play(() => {
    (ann, bo, vi) = ann_bo_and_vi()
    tom = post(ann, "Tom")
    tab = vi.open_tab("/requests/{tom}")
    tick(tab, :full_story)
    tab.type(note_field, "Rang him at home.")
    change_request(ann, tom, story: "Has cancer.")
    tab.reload()
    expect not tab.is_checked("Full story") and tab.screen().contains("Rang him at home.")
    tab.click("Record their answer")
    expect tab.texts(css("aside .badge")) == ["Not asked yet"]
    expect thread(bo, tom) fails e and e.kind is :not_found

    tick(tab, :full_story)
    tab.click("Record their answer")
    expect thread(bo, tom).request.story == "Has cancer."
  })
}

test "however the screen is opened again, no answer is ticked, and the note can still be read"
    with test_tabs {
  set_time_limit(2m)
  (how, answer) = (each(Reopening.all), each(Consent.full_story, :first_name, :nothing))
  change = each("none", "story", "reply")
  play(() => {
    (ann, _, vi) = ann_bo_and_vi()
    tom = post(ann, "Tom")
    first_tab = vi.open_tab("/requests/{tom}")
    tick(first_tab, answer)
    first_tab.type(note_field, "Rang him at home.")
    if change == "story" { change_request(ann, tom, story: "Has cancer.") }
    if change == "reply" { reply(ann, tom, :news, "It's worse than he says.") }
    wait(3s)

    tab = reopened(vi, first_tab, how)
    expect tab.count(css("input:checked")) == 0
    tab.click("Record their answer")
    expect thread(vi, tom).request.consent is :not_asked
    expect tab.screen().contains("Rang him at home.")
  })
}

test "unsaved words for Sunday aren't put back under a later full story" with test_tabs {
  set_time_limit(2m)
  ways: List<Reopening?> = [none] + Reopening.all.map(it => some(it))
  way = each(ways)
  play(() => {
    (ann, _, vi) = ann_bo_and_vi()
    tom = checked(ann, vi)
    var tab = vi.open_tab("/requests/{tom}")
    tab.type(words_field, "Recovering at home.")
    change_request(ann, tom, story: "Has cancer.")
    wait(3s)
    record(vi, tom, :full_story)
    wait(3s)
    if way is some(how) { tab = reopened(vi, tab, how) }
    expect tab.value(words_field) == ""
    tab.click("Save the words")
    expect words_of(ann, tom) is none
  })
}

test "after a reload, unsaved words for Sunday can still be read" with test_tabs {
  play(() => {
    (ann, _, vi) = ann_bo_and_vi()
    tom = checked(ann, vi)
    set_words(vi, tom, "On the ward.")
    tab = vi.open_tab("/requests/{tom}")
    tab.type(words_field, "Recovering at home.")
    tab.reload()
    expect tab.value(words_field) == "On the ward." and tab.screen().contains("Recovering at home.")
  })
}

// ## Any run of changes, errands and presses

// What someone else does. Each is possible whatever the consent, or else is left out.
type Change = reword | nothing | full_story | news | keep_private | words

// What the visitor does on her own screen, apart from the presses that share more.
type Errand = note | prayer | reply | removal | keep_private | nothing | tick | typing

table Press | button: Str {
  yes       | "Record their answer"
  share     | "Share it: “Home.”"
  words     | "Save the words"
}

type Step =
  | change(Change)
  | missed(change: Change, is_noted: Bool)  // with no signal, in which she may save a note
  | errand(Errand)
  | pause
  | press(Press)

type Steps = List<Step> where it.size <= 8

data Scene { ann: TestClient, wyn: TestClient, tom: Text, tab: BrowserTab }

fn Scene.revision(self) -> Int { thread(@wyn, @tom).version.revision }

fn Scene.make(self, change: Change) {
  shown = thread(@wyn, @tom)
  text: Text = "Change {shown.version.revision}"
  match change {
    :reword => change_request(@ann, @tom, story: text)
    :nothing => record(@wyn, @tom, :nothing)
    :full_story => record(@wyn, @tom, :full_story, news_rule: :check_first)
    :news => reply(@ann, @tom, :news, text)
    :keep_private => decide(@wyn, @tom, shown.replies[0].number, :keep_private)
    :words => if shown.readers is :every_member { set_words(@wyn, @tom, text) }
  }
}

fn Scene.run(self, errand: Errand) {
  match errand {
    :note => save_a_note(@tab)
    :prayer => @tab.click("I've prayed for Tom Pugh")
    :reply => {
      send_reply(@tab, "Send encouragement")
      if @tab.value("Your reply") != "" { @tab.click("Send encouragement") }  // for new readers
    }
    :removal => if @tab.count("Remove “Get well soon.”") == 1 {
      @tab.click("Remove “Get well soon.”")
      @tab.click("Remove")
    }
    :keep_private => if @tab.count("Keep it private: “Home.”") == 1 {
      @tab.click("Keep it private: “Home.”")
    }
    :nothing => {
      tick(@tab, :nothing)
      @tab.click("Record their answer")
      expect thread(@wyn, @tom).request.consent is :nothing
    }
    :tick => tick(@tab, :full_story)
    :typing => if @tab.count(words_field) == 1 { @tab.type(words_field, "Recovering") }
  }
}

// Returns whether it's saved.
fn Scene.press(self, press: Press) -> Bool {
  before = @revision()
  if press is :yes { tick(@tab, :full_story) }
  if press is :words { @tab.type(words_field, "Words {before}") }
  @tab.click(press.button)
  @revision() > before
}

// Each button is stopped just if someone else has changed the request since the page was opened,
// and that button hasn't been stopped since.
fn expect_second_looks(steps: [Step]) {
  play(() => {
    (ann, bo, vi, wyn) = ann_bo_vi_and_wyn()
    tom = checked(ann, vi)
    reply(bo, tom, :news, "Home.")
    reply(bo, tom, :encouragement, "Get well soon.")
    scene = Scene { ann, wyn, tom, tab: vi.open_tab("/requests/{tom}") }
    var to_stop = List<Press>(), has_looked = true
    for step in steps {
      before = scene.revision()
      match step {
        :change(change) => scene.make(change)
        :missed(change, is_noted) => {
          scene.tab.set_network(:offline)
          scene.make(change)
          wait(5s)
          if is_noted { save_a_note(scene.tab) }
          scene.tab.set_network(:ok)
          wait(20s)
        }
        :errand(errand) => scene.run(errand)
        :pause => wait(11m)
        :press(press) => if scene.tab.count(press.button) == 1 {
          is_stopped = to_stop.has(press)
          expect scene.press(press) == not is_stopped
          expect not is_stopped or is_told_of_a_change(scene.tab)
          to_stop.retain(it => it != press)
          has_looked = has_looked or is_stopped
        }
      }

      wait(3s)
      if step is :change(_) | :missed(_, _) and scene.revision() > before {
        to_stop = Press.all
        has_looked = false
      }

      // A form that isn't there yet needs no look of its own at what she has read again.
      if has_looked and scene.tab.count(words_field) == 0 { to_stop.retain(it => it is not :words) }
    }
  })
}

const every_press_twice: List<Step> =
  [Press.share, :words, :yes].flat_map(it => [Step.press(it), :press(it)])

test "a press is stopped once for someone else's change, and never for the visitor's own" (
  steps: Steps,
) with test_tabs {
  set_time_limit(5m)
  expect_second_looks(steps + every_press_twice)
}

test "the form for words for Sunday doesn't pass over the change that brought it back"
    with test_tabs {
  expect_second_looks([Step.change(:reword), :change(:full_story)] + every_press_twice)
}

test "words for Sunday aren't stopped for a change that was read before their form appeared"
    with test_tabs {
  expect_second_looks([:change(:reword), :press(:yes), :press(:yes), :press(:words)])
}

// A generated run may not put each errand after a change, or try it with none.
test "nothing else that a visitor does on the page alters whether her press is stopped"
    with test_tabs {
  set_time_limit(5m)
  change: List<Step> = each([], [Step.change(:news), :pause], [Step.missed(:news, true)])
  errand = each(Errand.all)
  expect_second_looks([Step.errand(:typing)] + change + [Step.errand(errand)] + every_press_twice)
}
