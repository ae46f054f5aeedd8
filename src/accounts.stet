// Signing up, logging in and out, changing a password, and letting people in.
import error
import json { Json }
import server/account
import server/http { Anyone, NoLimit, Request, Response, SignedIn }
import server/members
import server/verbs { Verbs }
import ./access { Planner, Role }
import ./state { database }

pub fn add_routes(edit router: http.Router<Text>) {
  router.write("POST /logout", log_out)
  router.read("GET /members", list)
  router.write("PUT /members/:id/role", set_role)

  // These hash a password, so they get a longer time limit.
  router.with(members.slow, group => {
    group.write("POST /join", join)
    group.write("POST /login", log_in)
    group.write("POST /password", change_password)
  })
}

// server/members limits the rate of these two itself.
fn join(_: Anyone<NoLimit>, request: Request) -> Response {
  members.sign_up_by_name(request, database)
}

fn log_in(_: Anyone<NoLimit>, request: Request) -> Response {
  members.log_in_by_name(request, database)
}

fn log_out(caller: SignedIn<Text>, request: Request) -> Response {
  members.log_out(request, caller, database)
}

// The library ends all of the account's sessions, and adds a new one's token to the reply.
fn change_password(caller: SignedIn<Text>, request: Request) -> Response {
  old_password = account.password_in(request, "old_password")
  new_password = account.password_in(request, "new_password")
  members.new_password(request, caller, old_password, new_password, database, (_, member) => {
    member.to_response()
  })
}

data MemberView { id: Text, name: Text, role: Role }
data MemberPage is Json { members: List<MemberView>, next: Text? }
data Paging is http.Query { from: Text = "" }

fn list(_: Planner, paging: Paging) -> MemberPage {
  page = database.members().list(paging.from, 200)
  views = page.items.map(member => MemberView {
    id: member.id,
    name: member.name,
    role: Role.all[member.role],
  })

  MemberPage { members: views, next: page.next }
}

data NewRole is Json { role: Role }

// The library only changes a role that's below the caller's. So it takes an admin to set a planner
// back, and nobody can change an admin. But it would let an admin make another.
fn set_role(planner: Planner, request: Request, id: Str, new: NewRole) -> Response {
  database.write(request, planner, (_, tx) => {
    if new.role == :admin {
      fail error.forbidden("only the server's settings can add an admin", code: "outranked")
    }

    members.set_role(edit tx, id, Int(new.role), members.as_staff(planner), database)
    http.empty(204)
  })
}
