import server/scenarios
import ./advice_helpers { redundant_follows, set_up_office }
import ./helpers { log_in, with_server }

test "only a follow that adds nothing on any topic is redundant" with scenarios {
  with_server(() => {
    report = set_up_office().get("/redundancy")
    expect report.json_at("follows.0")
      == `{"account":"echo","pinned":false,"redundant":true,"lost":0,"delayed":0,"on_topic":0}`
    expect report.json_at("follows.1")
      == `{"account":"gossip","pinned":false,"redundant":false,"lost":1,"delayed":0,"on_topic":0}`
    expect report.json_at("follows.2")
      == `{"account":"slow","pinned":false,"redundant":false,"lost":1,"delayed":1,"on_topic":2}`
  })
}

test "an account that has left no longer makes another redundant" with scenarios {
  with_server(() => {
    ann = set_up_office()
    expect log_in("slow").delete("/me").status() == 204
    expect redundant_follows(ann) == []
  })
}
