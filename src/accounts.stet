// Signing up, logging in and out, changing a password, and letting people in.
import error
import json { Json }
import unicode
import server/account
import server/http { Anyone, NoLimit, Request, Response, SignedIn }
import server/members
import server/verbs { Verbs }
import ./access { Planner, Role }
import ./state { database }

pub fn add_routes(edit router: http.Router<Text>) {
  router.write("POST /logout", log_out)
  router.read("GET /members", list)
  router.write("PUT /members/:id/role", set_role)

  // These hash a password, so they get a longer time limit.
  router.with(members.slow, group => {
    group.write("POST /join", join)
    group.write("POST /login", log_in)
    group.write("POST /password", change_password)
  })
}

// server/members limits the rate of these two itself.
fn join(_: Anyone<NoLimit>, request: Request) -> Response {
  members.sign_up_by_name(request, database)
}

fn log_in(_: Anyone<NoLimit>, request: Request) -> Response {
  members.log_in_by_name(request, database)
}

fn log_out(caller: SignedIn<Text>, request: Request) -> Response {
  members.log_out(request, caller, database)
}

// The library ends all of the account's sessions, and adds a new one's token to the reply.
fn change_password(caller: SignedIn<Text>, request: Request) -> Response {
  old_password = account.password_in(request, "old_password")
  new_password = account.password_in(request, "new_password")
  if is_new_password_own_name(caller, request) {
    fail error.bad_request(
      "the password can't be the name that you sign in with",
      code: "bad_password",
    )
  }

  members.new_password(request, caller, old_password, new_password, database, (_, member) => {
    member.to_response()
  })
}

// Joining refuses this too, but `members.new_password` doesn't. A Password can't be compared, so
// the field is read again as text. That fails if it has a NUL, which a password may have but no
// name does.
fn is_new_password_own_name(caller: SignedIn<Text>, request: Request) -> Bool {
  typed = account.text_in(request, "new_password") catch error.Error { status: 400, .. } {
    return false
  }

  loose_spelling(typed) == loose_spelling(error.found(database.members().get(caller.id)).name)
}

// Joining compares them like this. Unlike `unicode.name_key`, it takes Turkish ı and İ for i.
fn loose_spelling(text: Str) -> Text {
  folded = unicode.fold_simple(unicode.nfc(unicode.trim(text)))
  folded.replace("ß", "ss").replace("ı", "i").replace("İ", "i")
}

data MemberView { id: Text, name: Text, role: Role }
data MemberPage is Json { members: List<MemberView>, next: Text? }
data Paging is http.Query { from: Text = "" }

fn list(_: Planner, paging: Paging) -> MemberPage {
  page = database.members().list(paging.from, 200)
  views = page.items.map(member => MemberView {
    id: member.id,
    name: member.name,
    role: Role.all[member.role],
  })

  MemberPage { members: views, next: page.next }
}

data NewRole is Json { role: Role }

// The library only changes a role that's below the caller's. So it takes an admin to set a planner
// back, and nobody can change an admin. But it would let an admin or a planner make another.
fn set_role(planner: Planner, request: Request, id: Str, new: NewRole) -> Response {
  claim before members.set_role(_, _, role, _, _) {
    role < access.planner_role
      or (role == access.planner_role and planner.role >= access.admin_role)
  }

  database.write(request, planner, (_, tx) => {
    if new.role == :admin {
      fail error.forbidden("only the server's settings can add an admin", code: "outranked")
    }

    if new.role == :planner and planner.role < access.admin_role {
      fail error.forbidden("only an admin can make a planner", code: "outranked")
    }

    members.set_role(edit tx, id, Int(new.role), members.as_staff(planner), database)
    http.empty(204)
  })
}
