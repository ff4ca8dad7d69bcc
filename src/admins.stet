// Storage administrators and their sessions. They're all peers, and nobody else has an account.
import server/http { Anyone, NoLimit, Request, Response }
import server/members
import server/members_sql
import server/verbs { Verbs }

pub const role = 1

pub const accounts = members_sql.Accounts {
  options: members.Options { lifetime: 168h, idle_timeout: 12h },
}

pub fn add_routes(edit router: http.Router<Text>) {
  router.with(members.slow, group => group.write("POST /login", log_in))
}

fn log_in(_: Anyone<NoLimit>, request: Request) -> Response {
  members.log_in_by_name(request, accounts)
}
