// Adding volumes, and the lists of hosts and volumes.
import json
import server/scenarios { TestClient, anonymous }
import /src/main { with_server }
import ./helpers/requests { add_host, add_volume, log_in }

with main

// Returns the ids on each page of a list.
fn pages_of(ann: TestClient, list: Str) -> List<List<Int>> {
  var pages = List<List<Int>>(), page = ann.get(list)
  loop {
    pages.push(List.filled_by(page.int_at("items.size"), at => page.int_at("items.{at}.id")))
    next = json.parse(page.body).at("next").opt_text() else return pages
    expect pages.size < 5
    page = ann.get("{list}?after={next.percent_encode()}")
  }
}

test "a new volume starts on its first path, with nothing queued" {
  with_server(() => {
    ann = log_in("ann")
    id = add_volume(ann, "data", [add_host(ann, "db1")], ["b", "a"]).int_at("id")
    expect ann.get("/volumes/{id}").body
      == `{"id":1,"active_path":"b","pinned_path":null,"draining_to":null,"name":"data",`
        + `"host_ids":[1],"paths":[{"name":"a","score":0,"state":"up","down_for":[]},`
        + `{"name":"b","score":0,"state":"up","down_for":[]}],"commands":[]}`
    expect ann.get("/volumes").text_at("items.0.active_path") == "b"
    expect ann.get("/volumes/{id + 1}").status() == 404
    expect anonymous().get("/volumes/{id}").status() == 401
  })
}

test "a volume needs a free name, distinct paths and known hosts" {
  with_server(() => {
    ann = log_in("ann")
    host_id = add_host(ann, "db1")
    expect add_volume(ann, "data", [host_id], []).status() == 400
    expect add_volume(ann, "data", [host_id], ["a", "a"]).status() == 400
    expect add_volume(ann, "data", []).status() == 400
    expect add_volume(ann, "data", [host_id, host_id + 1]).status() == 400
    expect add_volume(ann, "data", [host_id]).status() == 201
    expect add_volume(ann, "data", [host_id]).status() == 409
  })
}

test "the pages of a list have each host or volume once, 100 at a time" {
  count = each(0, 100, 101, 201)
  with_server(() => {
    ann = log_in("ann")

    // The names sort in another order than the ids.
    for n in 0..count { _ = add_volume(ann, "data{n}", [add_host(ann, "db{n}")]) }

    for list in ["/hosts", "/volumes"] {
      pages = pages_of(ann, list)
      expect pages.flat_map(ids => copy ids) == List.filled_by(count, at => at + 1)
      expect pages.size == max(count.ceil_div(100), 1) and pages[0].size == min(count, 100)
      expect ann.get("{list}?after=nonsense").status() == 400
    }
  })
}
