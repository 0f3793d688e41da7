import test_tabs { css }
import server/scenarios
import ./chapel { agreed, ann_bo_and_vi, post, skip_days, sundays_left, thread }
import ./main { play }

with scenarios

test "a member says that they've prayed, and can take it back" with test_tabs {
  play(() => {
    (ann, bo, vi) = ann_bo_and_vi()
    (tom, una) = (agreed(ann, vi, "Tom", :full_story), agreed(ann, vi, "Una", :first_name))
    ann.send(Server.prayers.set_prayed(tom, true))
    tab = bo.open_tab("/")
    tab.click("I've prayed for Tom Pugh")
    tab.click("I've prayed for Una")
    expect tab.count(css("[aria-pressed=true]")) == 2
    expect tab.texts(css(".prayed-count")) == ["2 prayed this week"]
    expect ann.open_tab("/requests/{una}").is_visible("1 prayed this week")

    tab.click("I've prayed for Tom Pugh")
    expect tab.attribute("I've prayed for Tom Pugh", "aria-pressed") == "false"
    expect tab.texts(css(".prayed-count")) == ["1 prayed this week"]
  })
}

test "a prayer counts once and for one week, and doesn't restart the four Sundays" {
  play(() => {
    (ann, bo, vi) = ann_bo_and_vi()
    tom = agreed(ann, vi, "Tom", :full_story)
    skip_days(7)
    for _ in 0..2 { bo.send(Server.prayers.set_prayed(tom, true)) }
    skip_days(6)
    expect thread(ann, tom).request.prayed_count == 1 and sundays_left(ann, tom) == 3
    skip_days(1)
    expect thread(ann, tom).request.prayed_count == 0 and bo.send(Server.prayers.mine()).is_empty()
  })
}

test "a request that's hidden can't be found by praying for it" {
  play(() => {
    (ann, bo, _) = ann_bo_and_vi()
    expect bo.send(Server.prayers.set_prayed(post(ann, "Tom"), true)) fails e
      and e.kind is :not_found
  })
}
