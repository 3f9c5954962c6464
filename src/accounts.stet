// Signing up, logging in, and appointing reviewers.
import error
import server/http { Anyone, NoLimit, Request, Response, SignedIn, Staff }
import server/members
import server/verbs { Verbs }
import ./access
import ./state { database }

pub fn add_routes(edit router: http.Router<Text>) {
  router.write("POST /logout", log_out)
  router.write("PUT /reviewers/:name", appoint)
  router.write("DELETE /reviewers/:name", dismiss)

  // These hash a password, so they get a longer time limit.
  router.with(members.slow, group => {
    group.write("POST /join", join)
    group.write("POST /login", log_in)
  })
}

// server/members limits the rate of these two itself.
fn join(_: Anyone<NoLimit>, request: Request) -> Response {
  members.sign_up_by_name(request, database)
}

fn log_in(_: Anyone<NoLimit>, request: Request) -> Response {
  members.log_in_by_name(request, database)
}

fn log_out(caller: SignedIn<Text>, request: Request) -> Response {
  members.log_out(request, caller, database)
}

fn appoint(staff: Staff<Text>, request: Request, name: Str) -> Response {
  set_role(staff, request, name, access.reviewer_role)
}

fn dismiss(staff: Staff<Text>, request: Request, name: Str) -> Response {
  set_role(staff, request, name, access.shopper_role)
}

fn set_role(staff: Staff<Text>, request: Request, name: Str, role: Int) -> Response {
  access.check_is_organizer(staff)
  database.write(request, staff, (_, tx) => {
    member = error.found(tx.members.by_name(name))
    members.set_role(edit tx, member.id, role, members.as_staff(staff), database)
    http.empty(204)
  })
}
