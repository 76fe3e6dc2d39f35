import server/scenarios { Reply }
import ./helpers { list_all, refusal, sign_up, with_server }

fn not_found_message(reply: Reply) -> Text {
  expect refusal(reply) == "404 not_found"
  reply.text_at("message")
}

test "only the draft's routes say which name is unknown" with scenarios {
  with_server(() => {
    (ann, _) = (sign_up("Ann"), sign_up("Bo"))
    for reply in [
      ann.put("/follows/Nobody", `{"pinned":false}`),
      ann.delete("/follows/Nobody"),
      ann.put("/exclusions/Nobody", ""),
      ann.delete("/exclusions/Nobody"),
      ann.get("/accounts/Nobody/posts"),
    ] {
      expect not_found_message(reply) == "it wasn't found"
    }

    expect not_found_message(list_all(ann, "Bo Nobody")) == "No account is named Nobody."
    expect not_found_message(ann.delete("/draft/Bo")) == "That isn't on your draft."
  })
}
