// Reads replies, and what the server has saved, into values that are easy to compare.
import json
import server/scenarios { Reply, TestClient }
import server/test_db
import /src/model

// ## What a reply says

pub fn read_at<T: json.Json + Owned>(reply: Reply, field: Str) -> T {
  json.decode<T>(reply.json_at(field))
}

pub fn is_refused(reply: Reply, status: Int, code: Str) -> Bool {
  reply.status() == status and reply.contains(code)
}

pub fn names_in(admins: Reply) -> List<Text> {
  List.filled_by(admins.int_at("items.size"), at => admins.text_at("items.{at}.name"))
}

pub fn ids_in(reply: Reply) -> List<Int> {
  List.filled_by(reply.int_at("commands.size"), at => reply.int_at("commands.{at}.id"))
}

// As in "1 in_flight, 2 queued".
pub fn states_in(reply: Reply, list: Str = "commands") -> Text {
  read_at<List<model.Command>>(reply, list)
    .map(command => "{command.id} {command.state.name}")
    .join(", ")
}

// As in "a up 0, b disabled 50000".
pub fn paths_in(reply: Reply) -> Text {
  List
    .filled_by(reply.int_at("paths.size"), at => {
      ["name", "state", "score"].map(field => reply.text_at("paths.{at}.{field}")).join(" ")
    })
    .join(", ")
}

// ## What volume 1 shows

// The active path, and the one that the volume is draining to.
pub fn routing_of(admin: TestClient) -> (Text, Text?) {
  routing = json.decode<model.Routing>(admin.get("/volumes/1").body)
  (routing.active_path, routing.draining_to)
}

pub fn paths_up(admin: TestClient) -> Int { admin.get("/volumes").int_at("items.0.paths_up") }

// Which hosts have marked each path.
pub fn marks_on(admin: TestClient) -> List<List<Int>> {
  shown = admin.get("/volumes/1")
  List.filled_by(shown.int_at("paths.size"), at => read_at<List<Int>>(shown, "paths.{at}.down_for"))
}

pub fn score_of_a(admin: TestClient) -> Int { admin.get("/volumes/1").int_at("paths.0.score") }

// ## What the database holds

// Everything that a caller could have changed, but for sessions and scores.
pub fn saved_rows() -> List<List<Text?>> {
  test_db.rows("""
    select volume::text from (select id, active_path, pinned_path, last_command_id from volume) volume
    union all select path::text from (select volume_id, controller, is_disabled, marks from path) path
    union all select command::text from command
    union all select host::text from host
    union all select id from st_key
    union all select id from st_member
    order by 1
    """)
}
