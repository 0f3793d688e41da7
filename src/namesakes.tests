// The hint that there's already a request for a name.
import server/scenarios { TestClient }
import ../share/words { Details }
import ./account { signed_in }
import ./chapel { about, agreed, ann_bo_and_vi, close_request, post, record, reply, skip_days }
import ./main { play }
import ./requests

with scenarios

fn ids_for(reader: TestClient, first_name: Str, surname: Str) -> List<Text> {
  reader.send(Server.namesakes.of_name(first_name, surname)).listed.map(it => it.id)
}

fn post_for(writer: TestClient, first_name: Str, surname: Str) -> Text {
  writer.send(Server.requests.post(Details { ..about(first_name), surname }))
}

test "first names have to be the same, and so do surnames unless one is blank" {
  play(() => {
    (ann, bo, vi) = ann_bo_and_vi()
    tom = agreed(ann, vi, "Tom", :full_story)
    for (first_name, surname) in [
      ("Tom", "Pugh"),
      (" tom ", "PUGH"),
      ("Tom", ""),
      ("Tom", " "),
      ("\u{a0}Tóm", "Pugh\u{a0}"),
    ] {
      expect ids_for(bo, first_name, surname) == [tom]
    }

    for (first_name, surname) in [
      ("Tom", "Price"), ("Thomas", "Pugh"), ("To", ""), ("", "Pugh"), ("", ""), ("Tom", "Pug"),
      ("Tom", "Pughe"), ("Tom", "Pu gh"), ("Tom Pugh", ""), ("Pugh", "Tom"), ("Tom-Pugh", ""),
    ] {
      expect bo.send(Server.namesakes.of_name(first_name, surname))
        == Namesakes { listed: [], more: 0 }
    }
  })
}

test "a request with no surname matches any, however its accents are typed" {
  blank = each("", "\u{a0}")
  play(() => {
    (ann, bo, vi) = ann_bo_and_vi()
    (_, sian) = (agreed(ann, vi, "Tom", :full_story), post_for(ann, "Siân", blank))
    record(vi, sian, :full_story)
    for typed in ["Sian", "SIÂN", "Sia\u{302}n"] { expect ids_for(bo, typed, "Rees") == [sian] }
  })
}

test "an apostrophe matches in either shape, but can't be left out" {
  play(() => {
    (ann, _, _) = ann_bo_and_vi()
    mary_ann = post_for(ann, "Mary-Ann", "O’Brien")
    expect ids_for(ann, "Mary-Ann", "O'Brien") == [mary_ann]
    expect ids_for(ann, "Mary-Ann", "OBrien").is_empty() and ids_for(ann, "Mary Ann", "").is_empty()
  })
}

test "no first name matches nothing, not even a name that's only an accent" {
  play(() => {
    (ann, _, _) = ann_bo_and_vi()
    _ = post(ann, "\u{301}")
    expect ids_for(ann, "", "").is_empty()
  })
}

test "current requests come before past ones, each by when it was posted and not by its news" {
  play(() => {
    (ann, _, _) = ann_bo_and_vi()
    var ids = List<Text>()
    for _ in 0..6 {
      ids.push(post(ann, "Tom"))
      skip_days(7)
    }

    // It's 12 April, and the first three have dropped off.
    reply(ann, ids[1], :news, "He's back in.")
    close_request(ann, ids[5])
    found = ann.send(Server.namesakes.of_name("Tom", "Pugh"))
    expect found.listed.map(it => it.id) == [4, 3, 1, 5, 2].map(at => ids[at]) and found.more == 1
    expect found.listed.map(it => it.standing.label()) == [
      "2 Sundays left",
      "Drops off after 18 April",
      "4 Sundays left",
      "Closed",
      "Dropped off after 11 April 2027",
    ]
  })
}

test "a request that a member can't open is neither listed nor counted for them" {
  way = each("not asked", "nothing", "first name", "closed", "dropped off")
  play(() => {
    (ann, bo, vi) = ann_bo_and_vi()
    for _ in 0..6 {
      tom = post(ann, "Tom")
      match way {
        "not asked" => {}
        "nothing" => record(vi, tom, :nothing)
        "first name" => record(vi, tom, :first_name)
        else => record(vi, tom, :full_story)
      }

      if way == "closed" { close_request(ann, tom) }
    }

    if way == "dropped off" { skip_days(28) }
    for surname in ["Pugh", "Price", ""] {
      for outsider in [copy bo, signed_in("steward")] {
        expect outsider.send(Server.namesakes.of_name("Tom", surname))
          == Namesakes { listed: [], more: 0 }
      }
    }

    for keeper in [ann, vi] {
      found = keeper.send(Server.namesakes.of_name("Tom", "Pugh"))
      expect found.listed.size == 5 and found.more == 1
    }
  })
}
