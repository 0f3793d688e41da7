// A closing stands unless some news that was shared since is still there.
import server/scenarios { TestClient, checkpoint, wait }
import ./board
import ./chapel { agreed, ann_bo_and_vi, close_request, post, record, reply, skip_days, thread }
import ./desk
import ./main { play }
import ./replies

with scenarios

fn unsay(remover: TestClient, id: Str, text: Str) {
  said = thread(remover, id).replies.filter(it => it.text == text)
  _ = remover.send(Server.replies.remove(id, said[0].number))
}

// How many are to ask, about to drop off, and just dropped off.
fn desk_sizes(visitor: TestClient) -> (Int, Int, Int) {
  errands = visitor.send(Server.desk.errands())
  (errands.to_ask.size, errands.about_to_drop.size, errands.just_dropped.size)
}

test "a request closes again when the last of the news since its closing is removed" {
  play(() => {
    (ann, bo, vi) = ann_bo_and_vi()
    tom = agreed(ann, vi, "Tom", :full_story)
    skip_days(1)
    close_request(vi, tom)
    skip_days(1)
    wait(1m)
    reply(ann, tom, :news, "The funeral is on Friday.")
    reply(ann, tom, :news, "It's at noon.")
    expect desk_sizes(vi) == (1, 0, 0)
    unsay(ann, tom, "The funeral is on Friday.")
    expect desk_sizes(vi) == (1, 0, 0)

    unsay(ann, tom, "It's at noon.")
    expect desk_sizes(vi) == (0, 0, 0) and vi.send(Server.desk.count()) == 0
    request = thread(ann, tom).request
    expect request.standing.is_closed and request.consent is :not_asked
    expect bo.send(Server.board.current()).stories.is_empty()

    since = checkpoint()
    skip_days(1)
    wait(1m)
    expect since.outgoing_calls("MAIL").is_empty()
  })
}

test "the old closing stands whoever removes the news, and older news doesn't count" {
  is_by_its_author = each(true, false)
  play(() => {
    (ann, bo, vi) = ann_bo_and_vi()
    tom = post(ann, "Tom")
    skip_days(1)
    reply(ann, tom, :news, "He's home.")
    skip_days(1)
    close_request(vi, tom)
    skip_days(61)
    reply(ann, tom, :news, "He's had a fall.")
    record(vi, tom, :full_story)
    reply(bo, tom, :news, "He's on the ward.")
    unsay(ann, tom, "He's had a fall.")
    expect bo.send(Server.board.current()).stories.size == 1

    unsay(if is_by_its_author { bo } else { vi }, tom, "He's on the ward.")
    request = thread(ann, tom).request
    expect request.standing.is_closed and request.latest_news?.text == "He's home."
    expect desk_sizes(vi) == (0, 0, 0)
    expect thread(bo, tom) fails e and e.kind is :not_found
  })
}
