// Who is calling, and which rows they may reach. A statement takes each table from one of these
// functions, and the library adds the owner's condition, so a handler can't forget it.

import error
import json { Json }
import keys
import sql { Row }
import server/auth
import server/http { MaybeStaff, SignedIn, Staff }
import server/row_ids { Id }
import server/tables
import server/verbs
import ./pieces { PartIds }

// ## Callers

// The library knows a role by its number, and counts support and those after it as Staff.
pub type Role = customer | editor | support | admin
pub Role is Json
pub Role is Row

// The first migration adds this account, which is an admin.
pub const admin_id = 1

data TokenOwner is Row { id: Int, role: Role }

// The admin's token is a setting. Every other is stored, as its hash.
pub fn sign_in(request: http.SignInRequest, admin_token: keys.Key) -> auth.SignIn<Text> {
  proof = auth.verify_key("ADMIN_TOKEN", request.bearer(), admin_token) catch e {
    return auth.key_unavailable(e)
  }

  if proof is not none {
    return auth.by_proof_lookup(proof, _ => :found("{admin_id}", Int(Role.admin)))
  }

  auth.by_hash(request.bearer(), hash => {
    owner = Accounts.whole().find_by_token<TokenOwner>("token_hash", hash) else return :unknown

    // An earlier version may have stored one for it, which would outlast a change of the setting.
    if owner.id == admin_id { return :unknown }
    :found("{owner.id}", Int(owner.role))
  })
}

// An editor or an admin. It's not a matter of rank, since support staff may not edit the catalog.
pub check Editor {}

pub Editor is verbs.Caller<Text> {
  checks = ["editor"]
  role = Int(Role.editor)

  fn admit(take by: SignedIn<Text>, _given: (), edit _tx: verbs.NoDatabase) -> Editor {
    if by.role == Int(Role.support) { fail error.forbidden() }
    Editor {}
  }
}

pub check Admin {}

pub Admin is verbs.Caller<Text> {
  checks = ["admin"]
  role = Int(Role.admin)

  fn admit(take _by: SignedIn<Text>, _given: (), edit _tx: verbs.NoDatabase) -> Admin { Admin {} }
}

// ## Accounts

pub type Accounts {}

Accounts is tables.OfMember {
  name = "account"
  member_column = "id"
}

pub fn accounts_for_admin(_: Admin) -> sql.Writable<Accounts, sql.Everyone> {
  Accounts.whole().shared()
}

// ## The catalog

pub type Parts {}
Parts is tables.Shared { name = "part" }

pub Parts is row_ids.Table {
  Key = Int
  fn column() -> row_ids.Column { Parts.whole().ids_in("id") }
}

pub fn parts() -> sql.Rows<Parts> { Parts.rows().read_only() }

pub fn parts_for_editor(_: Editor) -> sql.Writable<Parts, sql.Everyone> { Parts.rows() }

// ## Checklists

pub type Checklists {}
Checklists is tables.Shared { name = "checklist" }

pub Checklists is row_ids.Table {
  Key = Int
  fn column() -> row_ids.Column { Checklists.whole().ids_in("id") }
}

pub fn checklists() -> sql.Rows<Checklists> { Checklists.rows().read_only() }

pub fn checklists_for_editor(_: Editor) -> sql.Writable<Checklists, sql.Everyone> {
  Checklists.rows()
}

// ## Builds

pub type Builds {}

Builds is tables.OfMember {
  name = "build"
  member_column = "customer_id"
}

pub Builds is row_ids.Table {
  Key = Int
  fn column() -> row_ids.Column { Builds.whole().ids_in("id") }
}

pub type Pieces {}

Pieces is tables.OfParent {
  Parent = Builds
  name = "piece"
  parent_column = "build_id"
}

pub fn own_builds(customer: SignedIn<Text>) -> sql.Writable<Builds> {
  Builds.writable(customer.owner())
}

pub fn own_pieces(customer: SignedIn<Text>) -> sql.Writable<Pieces, sql.Children> {
  Pieces.under(own_builds(customer).as_parents()).writable()
}

pub fn builds_for_staff(staff: Staff<Text>) -> sql.Rows<Builds> {
  Builds.whole().for_staff(staff).read_only()
}

// Support staff see everyone's builds, and others only their own.
pub fn visible_builds(user: MaybeStaff<Text>) -> sql.Rows<Builds> {
  if user.staff is some(staff) { return builds_for_staff(staff) }
  Builds.readable(user.caller.owner())
}

pub data Build is Row {
  id: Id<Builds>,
  customer_id: Int,
  name: Text,
  parts: PartIds,
  checklist_id: Int? = none,
}

pub Build is Json { writes_null = true }

// Whoever may see a build may see its parts.
pub fn with_parts(builds: sql.Rows<Builds>) -> sql.Rows<Build> {
  pieces = Pieces.whole(Builds.whole()).shared()
  """
    select id, customer_id, name, checklist_id,
      array(select part_id from {pieces} where build_id = build.id order by part_id) as parts
    from {builds}
    """
}
