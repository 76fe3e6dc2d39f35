import tasks
import server/scenarios { day, move_clock, stored_rows, wait }
import ./helpers { post_link, refusal, repost_story, sign_up, with_old_data, with_server }

test "a link is one story, whoever posts or reposts it and however it's spelled" with scenarios {
  with_server(() => {
    (ann, bo, cy) = (sign_up("ann"), sign_up("bo"), sign_up("cy"))
    first = ann.post("/posts", `{"link":"https://Example.com/a#top","topics":["Law"]}`)
    expect first.status() == 201 and first.text_at("link") == "https://example.com/a"
    expect first.json_at("topics") == `["law"]`

    story = first.text_at("story")
    expect post_link(bo, "a?utm_source=x").text_at("story") == story
    expect repost_story(cy, story).status() == 201
    expect ann.get("/accounts/CY/posts").text_at("posts.0.story") == story
    expect post_link(bo, "b").text_at("story") != story
  })
}

test "posting a story again doesn't move the time that it was first carried" with scenarios {
  with_server(() => {
    ann = sign_up("ann")
    first = post_link(ann, "a")
    wait(1m)
    expect post_link(ann, "a").text_at("error") == "already_posted"
    expect repost_story(ann, first.text_at("story")).status() == 409
    expect ann.get("/accounts/ann/posts").json_at("posts") == "[{first.body}]"
  })
}

test "a bad link, an unknown story and an unknown account are refused" with scenarios {
  with_server(() => {
    ann = sign_up("ann")
    refused = ann.post("/posts", `{"link":"javascript:alert(1)"}`)
    expect refused.status() == 400 and refused.text_at("field") == "link"
    expect repost_story(ann, "nothing").status() == 404
    expect ann.get("/accounts/nobody/posts").status() == 404
  })
}

test "a post may have ten topics, counting repeats, and a body of 64 KiB" with scenarios {
  with_server(() => {
    ann = sign_up("Ann")
    eleven = "a b c d e f g h i j k".words().list()
    expect post_link(ann, "a", eleven[..10]).status() == 201
    for typed in [eleven, eleven.map(_ => "a")] {
      refused = post_link(ann, "b", typed)
      expect refused.status() == 400 and refused.text_at("field") == "topics"
    }

    for (size, status) in [(70_000, 413), (65_536, 201)] {
      expect ann.post("/posts", `{"link":"https://example.com/c"}`.pad_end(size)).status() == status
    }
  })
}

test "an account may post 200 times in 24 hours, and its posts come in pages" with scenarios {
  with_server(() => {
    ann = sign_up("ann")
    for i in 0..200 { expect post_link(ann, "{i}").status() == 201 }
    expect post_link(ann, "last").status() == 429
    expect stored_rows("stories").size == 200
    wait(day)
    expect post_link(ann, "last").status() == 201

    page = ann.get("/accounts/ann/posts?limit=200")
    expect page.text_at("posts.0.link") == "https://example.com/last"
    rest = ann.get("/accounts/ann/posts?from={page.text_at("next")}")
    expect rest.int_at("posts.size") == 1 and rest.json_at("next") == "null"
  })
}

test "a post that's dated ahead of the clock counts until 24 hours after its time" with scenarios {
  with_server(() => {
    bo = sign_up("Bo")
    for i in 0..200 { expect post_link(bo, "{i}").status() == 201 }
    move_clock(-2h)
    move_clock(25h)
    expect refusal(post_link(bo, "last")) == "429 too_many_posts"
    move_clock(1h + 1m)
    expect post_link(bo, "last").text_at("at").starts_with("2027-03-02T09:01:")
  })
}

test "members who post a new link at the same time share one story" with scenarios {
  with_server(() => {
    people = [sign_up("ann"), sign_up("bo")]
    replies = simulate(only: [], () => tasks.map_index(3, i => post_link(people[i % 2], "a")))
    expect replies.map(reply => reply.status()).sorted() == [201, 201, 409]
    expect stored_rows("stories").size == 1
  })
}

test "a member's posts go when they leave" with scenarios {
  with_server(() => {
    (ann, bo) = (sign_up("ann"), sign_up("bo"))
    for person in [ann, bo] { expect post_link(person, "a").status() == 201 }
    expect ann.delete("/me").status() == 204
    wait(1m)
    expect stored_rows("posts").size == 1
    expect bo.get("/accounts/bo/posts").int_at("posts.size") == 1
  })
}

test "an account whose name has an @ can be found" with scenarios {
  with_server(() => {
    expect sign_up("ann@work").get("/accounts/ann@work/posts").status() == 200
  })
}

// A different member posts each spelling, and all get one story, whose link ends in `page`.
fn expect_one_story(page: Str, spellings: [Str]) {
  replies = spellings.map(typed => post_link(sign_up("m{stored_rows("posts").size}"), typed))
  for reply in replies {
    expect reply.text_at("link") == "https://example.com/{page}"
    expect reply.text_at("story") == replies[0].text_at("story")
  }
}

test "a page is one story, however its escapes are spelled" with scenarios {
  with_server(() => {
    expect_one_story("wiki/Z%C3%BCrich", ["wiki/Z%c3%bcrich", "wiki/Zürich", "wiki/Z%C3%BCrich"])
    expect_one_story("~x", ["%7ex", "%7Ex", "~x"])
    expect_one_story("a%2Fb", ["a%2fb", "a%2Fb"])
    expect_one_story("a/b", ["a/b"])
    expect_one_story("q", ["q?%75tm_source=x", "q"])
    expect stored_rows("stories").size == 5

    ann = sign_up("ann")
    expect post_link(ann, "~x").status() == 201 and post_link(ann, "%7Ex").status() == 409
  })
}

test "a link to highlighted words is the story of their page" with scenarios {
  with_server(() => {
    expect_one_story("r", ["r#:~:text=and/or", "r"])
    expect_one_story("app#/inbox", ["app#/inbox:~:text=x", "app#/inbox"])
    expect_one_story("app", ["app"])
    expect_one_story("s", ["s#gid=1", "s#gid=2"])
    expect stored_rows("stories").size == 4
  })
}

test "a parameter that has a semicolon keeps its page apart" with scenarios {
  with_server(() => {
    bo = sign_up("bo")
    for page in ["a?utm_source=x;id=2", "a?utm_source=x;id=3"] {
      expect post_link(bo, page).text_at("link") == "https://example.com/{page}"
    }

    expect stored_rows("stories").size == 2
  })
}

test "escaped parentheses and quotes, and tracking in a fragment, make no second story"
    with scenarios {
  with_server(() => {
    expect_one_story("wiki/A_(b)", ["wiki/A_%28b%29", "wiki/A_(b)"])
    expect_one_story("s?q=O'Neil", ["s?q=O%27Neil", "s?q=O'Neil"])
    expect_one_story("app#/p", ["app#/p?utm_source=x", "app#/p"])
    expect_one_story("app#/p?id=2", ["app#/p?id=2&fbclid=y", "app#/p?id=2"])
    expect_one_story("app", ["app#top?utm_source=a/b", "app"])
    expect stored_rows("stories").size == 5
  })
}

fn story_and_link(reply: scenarios.Reply, at: Str = "") -> Text {
  "{reply.text_at("{at}story")} {reply.text_at("{at}link").trim_prefix("https://example.com")}"
}

// Bo posted one spelling of a page and then Cy another, and each became a story with that id.
fn expect_two_old_stories(bos: (Str, Str), cys: (Str, Str)) {
  ((bo_story, bo_page), (cy_story, cy_page)) = (bos, cys)
  di = sign_up("di")
  expect story_and_link(post_link(di, cy_page)) == "{bo_story} /{bo_page}"
  expect story_and_link(di.get("/accounts/bo/posts"), "posts.0.") == "{bo_story} /{bo_page}"
  expect story_and_link(di.get("/accounts/cy/posts"), "posts.0.") == "{cy_story} /{cy_page}"

  expect story_and_link(repost_story(di, cy_story)) == "{cy_story} /{cy_page}"
  expect stored_rows("stories").size == 2
}

// Each was saved by a release that told its two spellings apart.
const two_spellings = embed "../test/two_spellings/"
const two_parentheses = embed "../test/two_parentheses/"

test "two stored stories of one page stay apart, and a new link joins the older" with scenarios {
  with_old_data(
    two_spellings,
    () => expect_two_old_stories(
      ("0664a2a61c48d858af0986f1b0190e90", "%7ex"),
      ("0664a2a61d4aa80386a8180b5df63980", "~x"),
    ),
  )
}

test "a new link joins the older of two stored stories with parentheses" with scenarios {
  with_old_data(
    two_parentheses,
    () => expect_two_old_stories(
      ("0668a13e0934b02cb031cac548cdff98", "wiki/A_%28b%29"),
      ("0668a13e096f483cbbc01f1d195fd070", "wiki/A_(b)"),
    ),
  )
}
