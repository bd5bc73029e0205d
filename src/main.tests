// These tests run the real server on a simulated network, disk and clock.
import server/scenarios { anonymous, power_loss, start }
import ./scenes { post_search, reader, search_body, site, with_server }

with scenarios

test "a search outlasts a power failure, and can be extended but not changed" {
  with_server(() => {
    expect post_search("s1", ["a", "b"]).status() == 201
    power_loss()
    start([])
    expect post_search("s1", ["a", "b", "c"]).status() == 200
    expect post_search("s1", ["b", "a"]).text_at("error") == "different_search"
  })
}

test "a search that makes no sense is refused" {
  with_server(() => {
    expect post_search("s1", ["a", "b", "a"]).status() == 400
    expect post_search("s1", ["a", ""]).status() == 400
    expect post_search("", ["a"]).status() == 400
    expect post_search("s1", List.filled_by(501, n => "h{n}")).status() == 400

    stray = search_body("s1", ["a"]).put("displayed", ["b"]).finish()
    expect site().post("/searches", stray).text_at("field") == "displayed"
    expect site().post("/searches", stray.replace(`["b"]`, "null")).status() == 400

    expect post_search("s1", List.filled_by(500, n => "h{n}")).status() == 201
  })
}

test "only the site can post" {
  with_server(() => {
    body = search_body("s1", ["a"]).finish()
    stranger = anonymous().with_header("authorization", "Bearer [REDACTED]")
    expect anonymous().post("/searches", body).status() == 401
    expect stranger.post("/searches", body).status() == 401
    expect reader().post("/searches", body).status() == 403
    expect site().post("/searches", body).status() == 201
  })
}
