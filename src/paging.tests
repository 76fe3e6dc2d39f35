import server/scenarios
import ./helpers { sign_up, with_server }

test "a page's limit is 1 to 200" with scenarios {
  with_server(() => {
    ann = sign_up("Ann")
    for route in ["/timeline", "/comparison", "/accounts/Ann/posts"] {
      for (limit, status) in [(0, 400), (1, 200), (200, 200), (201, 400)] {
        expect ann.get("{route}?limit={limit}").status() == status
      }
    }
  })
}
