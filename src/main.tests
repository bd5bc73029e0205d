// These tests run the real server on a simulated network, disk and clock.
import json
import server/scenarios { Reply, anonymous, power_loss, start }

with scenarios

fn with_server(scene: fn()) { scenarios.run(main, scene) }

fn search_body(id: Str, results: [Text]) -> json.Writer {
  json.object()
    .put("id", id)
    .put("query", "rome")
    .put("device", "mobile")
    .put("ranker", "v1")
    .put("results", results)
}

fn post_search(id: Str, results: [Text]) -> Reply {
  anonymous().post("/searches", search_body(id, results).finish())
}

test "a search outlasts a power failure, and can be extended but not changed" {
  with_server(() => {
    expect post_search("s1", ["a", "b"]).status() == 201
    power_loss()
    start([])
    expect post_search("s1", ["a", "b", "c"]).status() == 200
    expect post_search("s1", ["b", "a"]).text_at("error") == "different_search"
  })
}

test "a search that makes no sense is refused" {
  with_server(() => {
    expect post_search("s1", ["a", "b", "a"]).status() == 400
    expect post_search("s1", ["a", ""]).status() == 400
    expect post_search("", ["a"]).status() == 400
    expect post_search("s1", List.filled_by(501, n => "h{n}")).status() == 400

    stray = search_body("s1", ["a"]).put("displayed", ["b"]).finish()
    expect anonymous().post("/searches", stray).text_at("field") == "displayed"
    expect anonymous().post("/searches", stray.replace(`["b"]`, "null")).status() == 400

    expect post_search("s1", List.filled_by(500, n => "h{n}")).status() == 201
  })
}
