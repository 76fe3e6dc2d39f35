import server/scenarios
import ./helpers { set_preferences, sign_up, with_server }

test "a daily limit is saved only if it's in range" with scenarios {
  with_server(() => {
    ann = sign_up("ann")
    for body in [
      `{"topics":[]}`,
      `{"topics":[],"daily_limit":0}`,
      `{"topics":[],"daily_limit":10001}`,
    ] {
      expect ann.put("/preferences", body).status() == 400
    }

    expect ann.get("/preferences").int_at("daily_limit") == 20
    expect set_preferences(ann, [], daily_limit: 10_000).status() == 204
    expect ann.get("/preferences").int_at("daily_limit") == 10_000
  })
}

test "topics are saved in one spelling, and a blank or unprintable one is refused" with scenarios {
  with_server(() => {
    ann = sign_up("ann")
    expect set_preferences(ann, ["Tax ", "law", "LAW"], daily_limit: 5).status() == 204
    for topic in ["", " ", "a\nb", "a".repeat(51)] {
      expect set_preferences(ann, [topic], daily_limit: 5).status() == 400
    }

    expect ann.get("/preferences").json_at("topics") == `["law","tax"]`
  })
}

test "a reader can save the preferences that they were sent" with scenarios {
  with_server(() => {
    ann = sign_up("ann")
    topic = "Maßnahmen zur Straßenreinigung in großen Gemeinden"  // 50 characters, saved as 53
    for (typed, status) in [(topic, 400), (topic.trim_suffix("den"), 204)] {
      expect set_preferences(ann, [typed], daily_limit: 5).status() == status
      expect ann.put("/preferences", ann.get("/preferences").body).status() == 204
    }
  })
}

test "a reader may have 100 topics" with scenarios {
  with_server(() => {
    ann = sign_up("Ann")
    for (count, status) in [(100, 204), (101, 400)] {
      typed = List.filled_by(count, i => "topic {i}")
      expect set_preferences(ann, typed, daily_limit: 20).status() == status
    }
  })
}
