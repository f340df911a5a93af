// Signing up, logging in, leaving, and giving people their roles.
import error
import json { Json }
import server/account
import server/http { Anyone, Later, NoLimit, Request, Response, SignedIn, Staff }
import server/members
import server/saved_state { Tx }
import server/verbs { Verbs }
import ./paging { Page, Wanted }
import ./roles { Role }
import ./state { database }
import ./storage

pub fn add_routes(edit router: http.Router<Text>) {
  router.write("POST /logout", log_out)
  router.read("GET /roles", list_roles)
  router.write("PUT /roles", set_role)

  // These hash a password, so they get a longer time limit.
  router.with(members.slow, group => {
    group.write("POST /join", join)
    group.write("POST /login", log_in)
    group.write("DELETE /me", leave)
  })

  // `leave` has already begun the withdrawal, and erasure.stet finishes it, so this finds little or
  // nothing to do. It's here because it also clears the member's stored responses.
  members.on_removed(edit router, database, (state, tx, _) => state.withdraw(tx.user_id))
}

// server/members limits the rate of these two itself.
fn join(_: Anyone<NoLimit>, request: Request) -> Response {
  members.sign_up_by_name(request, database)
}

fn log_in(_: Anyone<NoLimit>, request: Request) -> Response {
  members.log_in_by_name(request, database)
}

fn log_out(caller: SignedIn<Text>, request: Request) -> Response {
  members.log_out(request, caller, database)
}

// The change that removes the account also begins a withdrawal, since nobody could ask for one
// afterward. Ten minutes after logging in, a member has to send their password to do this.
fn leave(caller: SignedIn<Text>, request: Request) -> Response {
  members.confirm_caller(request, caller, account.password_if_sent(request), database, grace: 600s)
  storage.remove(request, caller, :own_account, (state, tx) => {
    // This goes by the stored role, since they may have been promoted while their request waited.
    if tx.members.get(tx.user_id)?.role == Role.admin.rank and not roles.has_other_admin(tx) {
      fail error.conflict("You're the last admin. Appoint another first.", code: "last_admin")
    }

    state.withdraw(tx.user_id)
    members.remove_account(edit tx, caller.id, members.as_self(), database)
  })
}

data MemberRole is Json { name: Text, role: Role }

// `Staff` is the library's word for an admin here.
fn set_role(admin: Staff<Text>, request: Request, body: MemberRole) -> Response {
  database.write(request, admin, (_, tx) => {
    roles.permit(tx, :admin)

    // No name is verified here, so `by_name` would never find one that's an email address.
    member = error.found(tx.members.any_by_name(body.name))
    if member.id == tx.user_id {
      fail error.forbidden("You can't change your own role. Ask another admin.", code: "outranked")
    }

    assign_role(edit tx, member.id, body.role)
    http.empty(204)
  })
}

// main.stet claims that no role is set except here.
pub fn assign_role(edit tx: Tx, id: Str, role: Role) {
  proved require roles.acts_as(tx, :admin) and id != tx.user_id

  // `as_staff` would refuse to change another admin.
  members.set_role(edit tx, id, role.rank, members.allowed_by_app(), database)
}

fn list_roles(_: Staff<Text>, request: Request, query: Later<Wanted>) -> Page<MemberRole> {
  wanted = paging.read_query(request, query)
  accounts = database.members()
  request.compute(() => find_staff(accounts, wanted))
}

// Members have no index by role, so this passes over the contributors, `batch_size` at a time.
fn find_staff(
  accounts: members.Members,
  wanted: Wanted,
  batch_size: Int = 1_000,
) -> Page<MemberRole> {
  var items = List<MemberRole>(), from = copy wanted.from, next: Text? = none
  loop {
    batch = accounts.list(from, batch_size)
    for at, member in batch.items {
      role = roles.with_rank(member.role)
      if role is :contributor { continue }
      if items.size == wanted.limit { return Page { items, next } }
      items.push(MemberRole { name: member.name, role })

      // A cursor shows its member's id, so it's never a contributor's.
      if items.size == wanted.limit { next = accounts.list(from, at + 1).next }
    }

    from = batch.next else return Page { items, next: none }
  }
}
