import tasks
import server/scenarios { Reply, TestClient, checkpoint, set_disk_fault, wait }
import ./helpers {
  copy_follows, copy_suggestion, draft_of, list_all, log_in, play_anns_day, post_link, refusal,
  sign_up, with_server,
}

// A scene's work takes no time, so it's a slow disk that keeps these copies under way.
fn while_copying(reader: TestClient, count: Int, meanwhile: concurrent fn()) -> List<Reply> {
  set_disk_fault(:slow(2s), optional: true)
  (replies, _) = tasks.all(
    () => tasks.map_index(count, _ => copy_suggestion(reader)),
    () => {
      wait(100ms)
      meanwhile()
    },
  )

  set_disk_fault(:ok)
  replies
}

test "a member's fifth request for advice is refused, and nothing else is" with scenarios {
  with_server(() => {
    (ann, bo, bo_again) = (play_anns_day(), log_in("Bo"), log_in("Bo"))
    for _ in 0..2 {
      copies = while_copying(bo, 4, () => {
        expect bo.get("/redundancy").status() == 429 and copy_suggestion(bo_again).status() == 429
        expect bo.get("/timeline").status() == 200 and ann.get("/suggestion").status() == 200
        expect post_link(bo, "{checkpoint().at}").status() == 201
      })

      expect copies.all(reply => reply.status() == 204)
    }
  })
}

test "a bad query or body gets 400, even with no place free" with scenarios {
  with_server(() => {
    ann = sign_up("Ann")
    _ = while_copying(ann, 4, () => {
      expect refusal(ann.get("/suggestion")) == "429 too_much_advice"
      expect ann.get("/comparison?outcome=sometimes").status() == 400
      expect ann.put("/draft", `{}`).status() == 400
    })
  })
}

const advice_paths: List<Text> = [
  "/suggestion", "/comparison", "/comparison?list=draft", "/redundancy", "/redundancy?list=draft",
  "/draft",
]

test "every kind of advice shares the four places, and gives its own back" with scenarios {
  (path, under_way) = (each(advice_paths), each(3, 4))
  with_server(() => {
    ann = play_anns_day()
    copies = while_copying(ann, under_way, () => {
      for _ in 0..5 {
        expect ann.get(path).status() == if under_way < 4 { 200 } else { 429 }
      }
    })

    expect copies.all(reply => reply.status() == 204)
  })
}

test "a copy that's refused changes nothing, and other edits of the draft take no place"
    with scenarios {
  with_server(() => {
    ann = play_anns_day()
    _ = while_copying(ann, 4, () => {
      statuses = tasks.map_index(3, i => match i {
        0 => copy_follows(ann).status()
        1 => list_all(ann, "Bo Cy").status()
        else => {
          wait(100ms)
          copy_suggestion(ann).status()
        }
      })

      expect statuses == [204, 204, 429]
    })

    expect draft_of(ann) == "Bo Cy Pat"
  })
}

fn expect_four_places(reader: TestClient) {
  statuses = while_copying(reader, 6, () => {}).map(reply => reply.status())
  expect statuses.sorted() == [204, 204, 204, 204, 429, 429]
}

test "a place is freed whether its request is answered, fails or is hung up on" with scenarios {
  ending = each("answered", "failed", "hung up")
  with_server(() => {
    ann = play_anns_day()
    match ending {
      "answered" => expect_four_places(ann)
      "failed" => {
        set_disk_fault(:error)
        expect tasks.map_index(4, _ => copy_suggestion(ann).status()).all(status => status >= 500)
        set_disk_fault(:ok)
      }
      else => {
        replies = while_copying(ann.with_timeout(50ms), 4, () => {})
        expect replies.all(reply => reply.end is :gave_up)
      }
    }

    wait(1m)
    expect_four_places(ann)
  })
}
