import calls { Edit }
import tasks
import test_tabs { css }
import server/scenarios { stored_rows, wait }
import ../share/words { Details }
import ./account { signed_in }
import ./chapel {
  agreed, ann_bo_and_vi, change_request, checked, close_request, decide, delete_request,
  last_sunday, read_on_sunday, record, reply, set_words, setting_words, skip_days, thread,
  words_field, words_of,
}
import ./main { play }
import ./managing
import ./visiting

with scenarios

const story = "Has a new hip."

test "Sunday's list reads the words in place of the story, until they're left blank"
    with test_tabs {
  blank = each("", " \n")
  play(() => {
    (ann, bo, vi) = ann_bo_and_vi()
    tom = checked(ann, vi)
    skip_days(16)
    set_words(vi, tom, "Recovering at home.")
    expect read_on_sunday(bo) == ["We pray for Tom Pugh.", "Recovering at home."]
    expect bo.open_tab("/").texts(css(".story-card .story")) == [story]
    expect bo.open_tab("/requests/{tom}").texts(css(".story, .sunday-words p"))
      == [story, "Recovering at home."]
    expect last_sunday(bo, tom) == "2027-03-28" and thread(bo, tom).request.consent is :full_story

    set_words(vi, tom, blank)
    expect read_on_sunday(bo) == ["We pray for Tom Pugh.", story]
    expect vi.open_tab("/requests/{tom}").texts(css("#visits strong"))
      == ["Cleared: Words for Sunday", "Recorded: Words for Sunday", "Recorded: Full story"]
  })
}

test "the latest shared news follows the words for Sunday" with test_tabs {
  play(() => {
    (ann, bo, vi) = ann_bo_and_vi()
    tom = checked(ann, vi)
    for text in ["Walking well.", "I hear it has spread."] { reply(bo, tom, :news, text) }
    decide(vi, tom, thread(vi, tom).replies[0].number, :share)
    set_words(vi, tom, "Recovering at home.")
    expect read_on_sunday(vi)
      == ["We pray for Tom Pugh.", "Recovering at home.", "News from 1 March: Walking well."]
  })
}

const full_story_choice = css(".choice:has([value=full_story]) small")

test "“Who can see this” and the “Full story” choice say what's read on Sunday" with test_tabs {
  play(() => {
    (ann, bo, vi) = ann_bo_and_vi()
    tom = checked(ann, vi)
    set_words(vi, tom, "Tom is unwell.")
    tab = vi.open_tab("/requests/{tom}")
    expect tab.texts(full_story_choice) == [
      "Members see the name, story and replies. The agreed words and the latest news are read on Sunday.",
    ]

    for reader in [ann, bo, copy vi] {
      expect reader.open_tab("/requests/{tom}").texts(css("#audience")) == [
        "Every member. The story is on the board, and the agreed words and the latest news are read on Sunday.",
      ]
    }

    tab.type(words_field, "")
    tab.click("Save the words")
    expect tab.texts(full_story_choice)
      == ["Members see the name, story and replies. The story and latest news are read on Sunday."]
    expect tab.texts(css("#audience"))
      == ["Every member. Tom is happy for the story to be told here and on Sunday."]
  })
}

type Happening = words | no_words | news | new_story | first_name | full_story
type Happenings = List<Happening> where it.size <= 6

// This goes by the list itself, so it fails if either that or a description of it changes alone.
test "what a visitor's open page says of Sunday is what the list reads" (happenings: Happenings)
    with test_tabs {
  set_time_limit(2m)
  play(() => {
    (ann, bo, vi) = ann_bo_and_vi()
    tom = agreed(ann, vi, "Tom", :full_story)
    reply(bo, tom, :news, "Home again.")
    tab = vi.open_tab("/requests/{tom}")
    for number, happening in happenings + [Happening.words] {
      match happening {
        :words => set_words(vi, tom, "Words {number}")
        :no_words => set_words(vi, tom, "")
        :news => reply(bo, tom, :news, "News {number}")
        :new_story => change_request(ann, tom, story: "Story {number}")
        :first_name => record(vi, tom, :first_name)
        :full_story => record(vi, tom, :full_story)
      }

      // The choice has to say beforehand what will be read once she has recorded it.
      wait(3s)
      offer = tab.texts(full_story_choice).join("")
      record(vi, tom, :full_story)
      wait(3s)
      [_, spoken, news] = read_on_sunday(bo) else panic("Tom is on the list, with news")
      is_story_read = spoken == thread(bo, tom).request.story
      expect offer.contains("The story and latest news are read") == is_story_read
      for said in [offer, tab.texts(css("#audience")).join("")] {
        expect said.contains("agreed words and the latest news are read") == not is_story_read
      }

      expect news.starts_with("News from")
    }
  })
}

test "only a visitor records words for Sunday, of up to 300 characters" {
  play(() => {
    (ann, _, vi) = ann_bo_and_vi()
    tom = checked(ann, vi)
    for other in [ann, signed_in("steward")] {
      expect set_words(other, tom, "Home.") fails e and e.kind is :forbidden
    }

    for (letters, status) in [(300, 200), (301, 400)] {
      var call = vi.new_call(setting_words(thread(vi, tom).version, "Word"))
      call.body = call.body.replace("Word", "é".repeat(letters))
      expect call.send().status() == status and words_of(vi, tom) == "é".repeat(300)
    }
  })
}

test "words for Sunday outlast another full story, new contact details and being saved again" {
  play(() => {
    (ann, bo, vi) = ann_bo_and_vi()
    tom = checked(ann, vi)
    for words in ["Recovering at home.", " Recovering at home.\n"] { set_words(vi, tom, words) }
    expect vi.send(Server.visiting.log(tom)).size == 2
    record(vi, tom, :full_story)
    change_request(ann, tom, contact: "Ring Ward 4.")
    expect words_of(bo, tom) == "Recovering at home."
    delete_request(ann, tom)
    expect stored_rows("sunday_words").is_empty()
  })
}

test "words for Sunday are gone for good once the full story is set aside or gives way"
    with test_tabs {
  way = each("reworded", "first name", "nothing", "dropped", "closed")
  play(() => {
    (ann, bo, vi) = ann_bo_and_vi()
    tom = checked(ann, vi)
    set_words(vi, tom, "Recovering at home.")
    match way {
      "reworded" => change_request(ann, tom, story: "Has two new hips.")
      "first name" => record(vi, tom, :first_name)
      "nothing" => record(vi, tom, :nothing)
      "dropped" => skip_days(28)
      else => close_request(ann, tom)
    }

    if way is "dropped" | "closed" {
      expect set_words(vi, tom, "Home.") fails e and e.message.contains("only for a full story")
      reply(ann, tom, :news, "He's had a fall.")
    }

    expect words_of(bo, tom) fails _
    expect set_words(vi, tom, "Home.") fails e and e.message.contains("only for a full story")
    expect stored_rows().all(row => not row.value.contains("Recovering"))
    record(vi, tom, :full_story)
    expect read_on_sunday(bo)
      == ["We pray for Tom Pugh.", if way == "reworded" { "Has two new hips." } else { story }]
  })
}

test "if words for Sunday and a rewording cross, the words don't outlast it" {
  play(() => {
    (ann, _, vi) = ann_bo_and_vi()
    tom = checked(ann, vi)
    (saved, words) = (
      ann.send(Server.managing.editable(tom)).details,
      setting_words(thread(vi, tom).version, "Home."),
    )
    rewording = Server.managing.change(tom, Edit.of(saved, Details { ..saved, story: "Is ill." }))
    simulate(only: [], () => {
      crossing = [vi.new_call(words), ann.new_call(rewording)]
      _ = tasks.map_index(2, i => crossing[i].send())
      record(vi, tom, :full_story)
      expect words_of(vi, tom) is none
    })
  })
}

// ## Through the page

test "a visitor records, changes and clears the words for Sunday, and nobody else has the form"
    with test_tabs {
  play(() => {
    (ann, bo, vi) = ann_bo_and_vi()
    tom = checked(ann, vi)
    expect ann.open_tab("/requests/{tom}").count(words_field) == 0
    tab = vi.open_tab("/requests/{tom}")
    tab.type(words_field, "é".repeat(301))
    tab.click("Save the words")
    expect tab.is_visible("Keep these words to 300 characters.") and words_of(bo, tom) is none
    for words in ["é".repeat(300), "Recovering at home.", ""] {
      tab.type(words_field, words)
      tab.click("Save the words")
      expect (words_of(bo, tom) else "") == words and tab.value(words_field) == words
    }

    expect tab.count(css(".sunday-words")) == 0
    record(vi, tom, :first_name)
    wait(3s)
    expect tab.count(words_field) == 0
  })
}
