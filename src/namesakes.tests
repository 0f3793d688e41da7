// The hint that there's already a request for a name.
import test_tabs { BrowserTab, becomes_true, css }
import server/backend
import server/private_rows { Private }
import server/scenarios { TestClient, stored_rows, wait }
import ../share/words { Details }
import ./account { signed_in }
import ./chapel {
  agreed, ann_bo_and_vi, change_request, close_request, delete_request, last_sunday, post, record,
  reply, skip_days, thread, tick,
}
import ./desk
import ./main { play }
import ./managing
import ./people { invited }
import ./requests
import ./state { Story }

with scenarios

fn ids_for(reader: TestClient, first_name: Str, surname: Str) -> List<Text> {
  reader.send(Server.namesakes.of_name(first_name, surname)).listed.map(it => it.id)
}

// ## What's found

test "to match, first names have to be the same, and so do surnames unless one is blank" {
  play(() => {
    (ann, bo, vi) = ann_bo_and_vi()
    tom = agreed(ann, vi, "Tom", :full_story)
    for (first_name, surname) in [
      ("Tom", "Pugh"),
      (" tom ", "PUGH"),
      ("Tom", ""),
      ("Tom", " "),
      ("\u{a0}Tóm", "Pugh\u{a0}"),
    ] {
      expect ids_for(bo, first_name, surname) == [tom]
    }

    for (first_name, surname) in [
      ("Tom", "Price"), ("Thomas", "Pugh"), ("To", ""), ("", "Pugh"), ("", ""), ("Tom", "Pug"),
      ("Tom", "Pughe"), ("Tom", "Pu gh"), ("Tom Pugh", ""), ("Pugh", "Tom"), ("Tom-Pugh", ""),
    ] {
      expect bo.send(Server.namesakes.of_name(first_name, surname))
        == Namesakes { listed: [], more: 0 }
    }
  })
}

test "a request with no surname matches any, however its accents are typed" {
  blank = each("", "\u{a0}")
  play(() => {
    (ann, bo, vi) = ann_bo_and_vi()
    (_, sian) = (agreed(ann, vi, "Tom", :full_story), post(ann, "Siân", surname: blank))
    record(vi, sian, :full_story)
    for typed in ["Sian", "SIÂN", "Sia\u{302}n"] { expect ids_for(bo, typed, "Rees") == [sian] }
  })
}

test "an apostrophe matches in either shape, but can't be left out" {
  play(() => {
    (ann, _, _) = ann_bo_and_vi()
    mary_ann = post(ann, "Mary-Ann", surname: "O’Brien")
    expect ids_for(ann, "Mary-Ann", "O'Brien") == [mary_ann]
    expect ids_for(ann, "Mary-Ann", "OBrien").is_empty() and ids_for(ann, "Mary Ann", "").is_empty()
  })
}

// Such a name can't be posted any more, but an earlier release may have saved one.
test "no first name matches nothing, not even a name that's only an accent" {
  var db = State {}
  db.requests.insert("id", Request { writer_id: "ann", posted_at: Moment.epoch() })
  db.stories.insert("id", Private("id", Story {
    first_name: "\u{301}",
    surname: "Pugh",
    text: "Ill",
  }))

  ann = access.viewer(backend.fake_user("ann"), Moment.epoch())
  expect access.story(db, ann, "id") is not none and matching(db, ann, "", "").is_empty()
}

test "current requests come before past ones, each by when it was posted and not by its news" {
  play(() => {
    (ann, _, _) = ann_bo_and_vi()
    var ids = List<Text>()
    for _ in 0..6 {
      ids.push(post(ann, "Tom"))
      skip_days(7)
    }

    // It's 12 April, and the first three have dropped off.
    reply(ann, ids[1], :news, "He's back in.")
    close_request(ann, ids[5])
    found = ann.send(Server.namesakes.of_name("Tom", "Pugh"))
    expect found.listed.map(it => it.id) == [4, 3, 1, 5, 2].map(at => ids[at]) and found.more == 1
    expect found.listed.map(it => it.standing.label()) == [
      "2 Sundays left",
      "Drops off after 18 April",
      "4 Sundays left",
      "Closed",
      "Dropped off after 11 April 2027",
    ]
  })
}

test "a request that a member can't open is neither listed nor counted for them" {
  way = each("not asked", "nothing", "first name", "closed", "dropped off")
  play(() => {
    (ann, bo, vi) = ann_bo_and_vi()
    for _ in 0..6 {
      tom = post(ann, "Tom")
      match way {
        "not asked" => {}
        "nothing" => record(vi, tom, :nothing)
        "first name" => record(vi, tom, :first_name)
        else => record(vi, tom, :full_story)
      }

      if way == "closed" { close_request(ann, tom) }
    }

    if way == "dropped off" { skip_days(28) }
    for surname in ["Pugh", "Price", ""] {
      for outsider in [copy bo, signed_in("steward")] {
        expect outsider.send(Server.namesakes.of_name("Tom", surname))
          == Namesakes { listed: [], more: 0 }
      }
    }

    for keeper in [ann, vi] {
      found = keeper.send(Server.namesakes.of_name("Tom", "Pugh"))
      expect found.listed.size == 5 and found.more == 1
    }
  })
}

// ## On "Ask for prayer"

fn typing(writer: TestClient, first_name: Str, surname: Str) -> BrowserTab {
  tab = writer.open_tab("/new")
  tab.type("Their first name", first_name)
  tab.type("Surname (optional)", surname)
  tab
}

// The parts of each entry, one entry after another.
fn entries(tab: BrowserTab) -> List<Text> {
  tab.texts(css(".namesakes a, .namesakes small, .namesakes .badge, .namesakes .candles"))
}

fn has_hint(tab: BrowserTab) -> Bool { tab.count(css(".namesakes")) > 0 }

fn anns_entry(standing: Str) -> List<Text> {
  ["Tom Pugh", "Posted by ann on 1 March 2027", "Full story", standing]
}

test "typing a name points out its request, links to it, and saves nothing" with test_tabs {
  play(() => {
    (ann, bo, vi) = ann_bo_and_vi()
    tom = agreed(ann, vi, "Tom", :full_story)
    tab = bo.open_tab("/new")
    saved = stored_rows()
    expect not has_hint(tab)
    tab.type("Their first name", "Tom")
    tab.type("Surname (optional)", "Pugh")
    expect entries(tab) == anns_entry("4 Sundays left") and tab.count(css(".more")) == 0
    expect tab.has_text(css(".namesakes"), "share news there instead")
    tab.click("Tom Pugh")
    expect tab.address() == "/requests/{tom}" and stored_rows() == saved
  })
}

test "the hint follows the typing, and a name that's half typed is no error" with test_tabs {
  play(() => {
    (ann, bo, vi) = ann_bo_and_vi()
    _ = agreed(ann, vi, "Tom", :full_story)
    tab = bo.open_tab("/new")
    for (first_name, surname, is_shown) in [
      (" tom ", "PUGH", true), ("Thomas", "Pugh", false), ("Tom", "", true), ("To", "", false),
      ("", "Pugh", false), ("Tom Pugh", "", false), ("Tom", "Pugh", true), ("Tom", "Price", false),
    ] {
      tab.type("Their first name", first_name)
      tab.type("Surname (optional)", surname)
      expect entries(tab) == if is_shown { anns_entry("4 Sundays left") } else { [] }
      expect has_hint(tab) == is_shown and tab.count(css("[role=alert]")) == 0
    }
  })
}

test "in the hint, a closed request comes after a current one, even if it's newer" with test_tabs {
  play(() => {
    (ann, _, vi) = ann_bo_and_vi()
    _ = agreed(ann, vi, "Tom", :full_story)
    skip_days(1)
    close_request(ann, post(ann, "Tom"))
    closed: List<Text> = ["Tom Pugh", "Posted by ann on 2 March 2027", "Not asked yet", "Closed"]
    expect entries(typing(ann, "Tom", "Pugh")) == anns_entry("4 Sundays left") + closed
  })
}

test "the hint shows the newest five, and counts the rest" with test_tabs {
  (last_day, said) = each((5, ""), (6, "There is 1 more."), (7, "There are 2 more."))
  play(() => {
    (ann, bo, vi) = ann_bo_and_vi()
    for day in 1..=last_day {
      _ = agreed(ann, vi, "Tom", :full_story)
      if day < last_day { skip_days(1) }
    }

    tab = typing(bo, "Tom", "Pugh")
    expect tab.texts(css(".namesakes small"))
      == [0, 1, 2, 3, 4].map(ago => Text("Posted by ann on {last_day - ago} March 2027"))
    expect tab.texts(css(".more")).join("") == said
  })
}

test "a request is found by the name that it has now, until it's deleted" with test_tabs {
  play(() => {
    (ann, bo, vi) = ann_bo_and_vi()
    tom = agreed(ann, vi, "Tom", :full_story)
    (pugh, price) = (typing(bo, "Tom", "Pugh"), typing(bo, "Tom", "Price"))
    change_request(ann, tom, surname: "Price")
    record(vi, tom, :full_story)
    expect becomes_true(5s, () => entries(price).first() == "Tom Price" and not has_hint(pugh))

    delete_request(ann, tom)
    expect becomes_true(5s, () => not has_hint(price) and not has_hint(pugh))
  })
}

test "what's typed outlasts the hint's link and a reload, until it's sent" with test_tabs {
  play(() => {
    (ann, bo, vi) = ann_bo_and_vi()
    _ = agreed(ann, vi, "Tom", :full_story)
    tab = typing(bo, "Tom", "")
    tab.type("What shall we pray for?", "Has lost his job.")
    tab.click("Tom Pugh")
    tab.back()
    expect tab.value("What shall we pray for?") == "Has lost his job." and has_hint(tab)
    tab.reload()
    expect tab.value("What shall we pray for?") == "Has lost his job." and has_hint(tab)

    tab.type("How can the visitor reach them?", "Ring Ward 4.")
    tab.click("Send to the pastoral visitor")
    expect bo.send(Server.managing.editable(bo.send(Server.requests.mine())[0].id)).details
      == Details {
        first_name: "Tom",
        surname: "",
        story: "Has lost his job.",
        contact: "Ring Ward 4.",
      }

    tab.back()
    expect tab.value("What shall we pray for?") == "" and not has_hint(tab)
  })
}

test "a request is sent at the first press, even if the hint is still loading or has failed"
    with test_tabs {
  pause = each(0s, 1m)
  play(() => {
    (ann, bo, vi) = ann_bo_and_vi()
    _ = agreed(ann, vi, "Tom", :full_story)
    tab = bo.open_tab("/new")
    tab.set_network(:lost_request(1_000), only: "of_name")
    tab.type("Their first name", "Tom")
    tab.type("What shall we pray for?", "Is in hospital.")
    wait(pause)
    expect not tab.screen().contains("couldn't be brought up to date")
    tab.click("Send to the pastoral visitor")
    expect bo.send(Server.requests.mine()).size == 1
    expect tab.is_visible("Only bo and the pastoral visitors, until Tom has been asked.")
  })
}

// ## On a request's page

fn link(tab: BrowserTab) -> Text? { tab.attribute(css(".namesakes a"), "href") }

test "a second request is accepted, and each one's page points out the other" with test_tabs {
  play(() => {
    ((ann, bo, vi), cy) = (ann_bo_and_vi(), invited("cy"))
    first = agreed(ann, vi, "Tom", :full_story)
    expect not has_hint(vi.open_tab("/requests/{first}"))
    skip_days(9)
    before = thread(vi, first)
    tab = typing(bo, "Tom", "Pugh")
    tab.type("What shall we pray for?", "Is in hospital.")
    expect has_hint(tab)
    tab.click("Send to the pastoral visitor")
    [asking] = vi.send(Server.desk.errands()).to_ask else panic("one is waiting")
    second = asking.request.id
    expect tab.address() == "/requests/{second}"

    // Until Tom has been asked, nobody else can tell that there's a second.
    for other in [ann, copy cy] { expect not has_hint(other.open_tab("/requests/{first}")) }

    office = vi.open_tab("/requests/{second}")
    expect entries(office) == anns_entry("3 Sundays left")
    tick(office, :full_story)
    office.click("Record their answer")

    (on_first, on_second) = (cy.open_tab("/requests/{first}"), cy.open_tab("/requests/{second}"))
    expect entries(on_first)
      == ["Tom Pugh", "Posted by bo on 10 March 2027", "Full story", "4 Sundays left"]
    expect entries(on_second) == anns_entry("3 Sundays left")
    expect link(on_first) == "/requests/{second}" and link(on_second) == "/requests/{first}"
    expect thread(vi, first) == before and last_sunday(cy, first) == "2027-03-28"
  })
}

test "a visitor is shown an old “nothing” before ringing again" with test_tabs {
  play(() => {
    (ann, bo, vi) = ann_bo_and_vi()
    _ = agreed(ann, vi, "Tom", :nothing)
    skip_days(28)
    again = post(bo, "Tom")
    expect entries(vi.open_tab("/requests/{again}")) == [
      "Tom Pugh",
      "Posted by ann on 1 March 2027",
      "Nothing shared",
      "Dropped off after 28 March 2027",
    ]
    expect not has_hint(bo.open_tab("/requests/{again}"))
  })
}

test "the hint on a request's page neither lists nor counts that request" {
  play(() => {
    (ann, _, _) = ann_bo_and_vi()
    for id in List.filled_by(7, _ => post(ann, "Tom")) {
      found = ann.send(Server.namesakes.of_request(id))
      expect found.listed.size == 5 and found.more == 1 and found.listed.all(it => it.id != id)
    }
  })
}

test "a first name's id can't be used to find out its surname" {
  play(() => {
    (ann, bo, vi) = ann_bo_and_vi()
    (tom, _) = (agreed(ann, vi, "Tom", :first_name), post(bo, "Tom"))
    expect bo.send(Server.namesakes.of_request(tom)) fails e and e.kind == :forbidden
  })
}
