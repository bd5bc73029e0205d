import server/scenarios
import ./scenes { click, post_search, reader, with_server }
import ./searches

with scenarios

fn expect_to_look_up(id: Str) {
  expect post_search(id, ["a"]).status() == 201
  expect click(id, "a").status() == 201
  joined = reader().get("/searches?id={id.percent_encode()}")
  expect joined.status() == 200
  expect joined.json_at("search.results.0.clicked") == "true"
}

test "a search can be looked up even if its id can't be in a path" {
  with_server(() => {
    for id in [".", "..", "eu/../1", `..\1`, "visit\t1", "a\0b"] { expect_to_look_up(id) }
    expect reader().get("/searches?id=other").status() == 404
  })
}

test "a search can be looked up by any id that it can be saved under" (id: searches.Id) {
  with_server(() => expect_to_look_up(id))
}
