import test_tabs { css }
import server/scenarios
import ./account { joined, signed_in }
import ./chapel { agreed, ann_bo_and_vi, post, skip_days }
import ./main { play }

with scenarios

test "the board shows everyone the same, which is what each person agreed to" with test_tabs {
  play(() => {
    (ann, bo, vi) = ann_bo_and_vi()
    _ = agreed(ann, vi, "Tom", :full_story)
    for name in ["Una", "Émile", "Zoe"] { _ = agreed(ann, vi, name, :first_name) }
    _ = (agreed(ann, vi, "Sid", :nothing), post(ann, "Wyn"))

    for reader in [ann, bo, vi, signed_in("steward")] {
      tab = reader.open_tab("/")
      expect tab.texts(css(".story-card h2")) == ["Tom Pugh"]
      expect tab.texts(css(".story-card .story")) == ["Has a new hip."]
      expect tab.texts(css(".names .name")) == ["Émile", "Una", "Zoe"]
      expect not tab.received_text().contains("Sid") and not tab.received_text().contains("Wyn")
    }
  })
}

test "an empty board says so" with test_tabs {
  play(() => {
    expect joined("bo").open_tab("/").has_text(css(".empty"), "Nobody is on the board just now.")
  })
}

test "stories and first names stay through the fourth Sunday, and are gone on Monday" {
  play(() => {
    (ann, bo, vi) = ann_bo_and_vi()
    _ = (agreed(ann, vi, "Tom", :full_story), agreed(ann, vi, "Una", :first_name))
    skip_days(27)
    on_sunday = bo.send(Server.board.current())
    expect "{on_sunday.sunday}" == "2027-03-28"
    expect on_sunday.stories.size == 1 and on_sunday.names.size == 1
    skip_days(1)
    on_monday = vi.send(Server.board.current())
    expect on_monday.stories.is_empty() and on_monday.names.is_empty()
  })
}
