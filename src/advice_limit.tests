import tasks
import server/scenarios { Reply, TestClient, checkpoint, set_disk_fault, wait }
import ./helpers { draft_of, log_in, play_anns_day, post_link, with_server }

fn copy_suggestion(reader: TestClient) -> Reply { reader.put("/draft", `{"from":"suggestion"}`) }

// A scene's work takes no time, so it's a slow disk that keeps these copies under way.
fn while_copying(reader: TestClient, count: Int, meanwhile: concurrent fn()) -> List<Reply> {
  set_disk_fault(:slow(2s), optional: true)
  (replies, _) = tasks.all(
    () => tasks.map_index(count, _ => copy_suggestion(reader)),
    () => {
      wait(100ms)
      meanwhile()
    },
  )

  set_disk_fault(:ok)
  replies
}

test "a member's fifth request for advice is refused, and nothing else is" with scenarios {
  with_server(() => {
    (ann, bo, bo_again) = (play_anns_day(), log_in("Bo"), log_in("Bo"))
    for _ in 0..2 {
      copies = while_copying(bo, 4, () => {
        expect bo.get("/redundancy").status() == 429 and copy_suggestion(bo_again).status() == 429
        expect bo.get("/timeline").status() == 200 and ann.get("/suggestion").status() == 200
        expect post_link(bo, "{checkpoint().at}").status() == 201
      })

      expect copies.all(reply => reply.status() == 204)
    }
  })
}
