// Who is calling, and which rows they may reach. A statement takes each table from one of these
// functions, and the library adds the owner's condition, so a handler can't forget it.

import error
import json { Json }
import keys
import sql { Row }
import server/auth
import server/db { Tx }
import server/http { MaybeStaff, SignedIn, Staff }
import server/owned
import server/row_ids
import server/tables
import server/verbs
import ./reasons { CodedSession }

// ## Callers
// A handler takes a `Manager`, a `Researcher`, or a `User`, who is either. The library's `Staff` is
// a lab manager.

// In order of rank, since the library knows a role by its number.
pub type Role = researcher | manager
pub Role is Json
pub Role is Row

// The first migration adds this account.
pub const first_manager_id = 1

// How a request signed in. There's no hash for MANAGER_TOKEN, which lasts as long as the server.
pub type Login { account_id: Int, token_hash: [u8; 32]? }
  // MANAGER_TOKEN signs in as the first manager, and nothing else does.
  claim (@account_id == first_manager_id) == (@token_hash is none)

fn Login.account(self) -> Text { "{@account_id}" }

data TokenOwner is Row { id: Int, role: Role }

// The first manager's token is a setting. Every other is stored, as its hash.
pub fn sign_in(request: http.SignInRequest, manager_token: keys.Key) -> auth.SignIn<Login> {
  proof = auth.verify_key("MANAGER_TOKEN", request.bearer(), manager_token) catch e {
    return auth.key_unavailable(e)
  }

  if proof is not none {
    first = Login { account_id: first_manager_id, token_hash: none }
    return auth.by_proof_lookup_with_id(
      proof,
      _ => :found(first, Int(Role.manager)),
      login => login.account(),
    )
  }

  auth.by_hash_with_id(
    request.bearer(),
    hash => {
      owner = Accounts.whole().find_by_token<TokenOwner>("token_hash", hash) else return :unknown
      if owner.id == first_manager_id { return :unknown }
      :found(Login { account_id: owner.id, token_hash: hash }, Int(owner.role))
    },
    login => login.account(),
  )
}

// A token can be ended after a request has signed in with it. So each caller's `admit` calls this,
// which for a change is in the change's own transaction, each time that it's tried.
fn check_token(caller: SignedIn<Login>, edit tx: Tx) {
  hash = caller.id.token_hash else return
  own = Accounts.readable(caller.owner())
  if tx.one<Int>("select id from {own} where token_hash = {hash}") is none {
    fail error.new(401, "That token has been replaced.")
  }
}

pub check Manager { staff: Staff<Login> }

pub Manager is verbs.Caller<Login> {
  checks = ["token"]
  fn admit(take by: Staff<Login>, _given: (), edit tx: Tx) -> Manager {
    check_token(http.caller_of_staff(by), edit tx)
    Manager { staff: by }
  }
}

// Someone who may have studies. A manager may not, since they see the codes in all of them.
pub check Researcher { owner: auth.Owner }

pub Researcher is verbs.Caller<Login> {
  checks = ["token", "researcher"]
  fn admit(take by: MaybeStaff<Login>, _given: (), edit tx: Tx) -> Researcher {
    check_token(by.caller, edit tx)
    if by.staff is not none { fail error.forbidden() }
    Researcher { owner: by.caller.owner() }
  }
}

pub check User { caller: SignedIn<Login>, staff: Staff<Login>? }

pub User is verbs.Caller<Login> {
  checks = ["token"]
  fn admit(take by: MaybeStaff<Login>, _given: (), edit tx: Tx) -> User {
    check_token(by.caller, edit tx)
    User { caller: by.caller, staff: by.staff }
  }
}

// ## Tables
// Each has a line that says whose its rows are.

pub type Accounts {}

Accounts is tables.OfMember {
  name = "account"
  member_column = "id"
}

pub fn accounts(manager: Manager) -> sql.Writable<Accounts, sql.Everyone> {
  Accounts.whole().for_staff(manager.staff)
}

pub type PictureSets {}
pub data PictureSet is Json, Row { id: Int, name: Text }

PictureSets is tables.Unowned {
  name = "picture_set"
  Public = PictureSet
}

pub fn picture_sets() -> sql.Rows<PictureSet> { PictureSets.readable() }

pub fn picture_sets_to_edit(manager: Manager) -> sql.Writable<PictureSets, sql.Everyone> {
  PictureSets.whole().for_staff(manager.staff)
}

pub type Studies {}

Studies is tables.OfMember {
  name = "study"
  member_column = "researcher_id"
}

pub type StudySets {}

StudySets is tables.OfParent {
  Parent = Studies
  name = "study_set"
  parent_column = "study_id"
}

pub type TaskOrders {}

TaskOrders is tables.OfParent {
  Parent = Studies
  name = "task_order"
  parent_column = "study_id"
}

pub fn Researcher.studies(self) -> sql.Writable<Studies> { Studies.writable(@owner) }

pub fn Researcher.study_sets(self, study_id: Int) -> sql.Writable<StudySets> {
  StudySets.under(@studies().as_parents()).writable().under_parent(study_id)
}

pub fn Researcher.task_orders(self, study_id: Int) -> sql.Writable<TaskOrders> {
  TaskOrders.under(@studies().as_parents()).writable().under_parent(study_id)
}

pub fn studies(manager: Manager) -> sql.Rows<Studies> {
  Studies.whole().for_staff(manager.staff).read_only()
}

pub fn study_sets(manager: Manager) -> sql.Rows<StudySets> {
  StudySets.whole(Studies.whole()).for_staff(manager.staff).read_only()
}

// A manager sees every study, and a researcher only their own.
pub fn visible_studies(user: User) -> sql.Rows<Studies> {
  if user.staff is some(staff) { return Studies.whole().for_staff(staff).read_only() }
  Studies.readable(user.caller.owner())
}

fn visible_parents(user: User) -> sql.Parents<Studies> {
  if user.staff is some(staff) { return Studies.whole().for_staff(staff).as_parents() }
  Studies.as_parents(user.caller.owner())
}

pub fn visible_study_sets(user: User) -> sql.Rows<StudySets> {
  StudySets.under(visible_parents(user)).readable()
}

pub fn visible_task_orders(user: User) -> sql.Rows<TaskOrders> {
  TaskOrders.under(visible_parents(user)).readable()
}

pub type Volunteers {}
Volunteers is tables.Unowned { name = "volunteer" }

pub type SignUps {}
SignUps is tables.Unowned { name = "sign_up" }

pub type FormerIds {}
FormerIds is tables.Unowned { name = "former_id" }

pub fn volunteers(manager: Manager) -> sql.Writable<Volunteers, sql.Everyone> {
  Volunteers.whole().for_staff(manager.staff)
}

pub fn sign_ups(manager: Manager) -> sql.Writable<SignUps, sql.Everyone> {
  SignUps.whole().for_staff(manager.staff)
}

pub fn former_ids(manager: Manager) -> sql.Writable<FormerIds, sql.Everyone> {
  FormerIds.whole().for_staff(manager.staff)
}

pub type Exposures {}
Exposures is tables.Unowned { name = "exposure" }

// A reply that has an exposure's `Id` isn't repeated to a retry once that has been deleted.
pub Exposures is row_ids.Table {
  Key = Int
  fn column() -> row_ids.Column { Exposures.whole().ids_in("id") }
}

pub fn exposures(manager: Manager) -> sql.Writable<Exposures, sql.Everyone> {
  Exposures.whole().for_staff(manager.staff)
}

pub type Sessions {}

Sessions is tables.OfParent {
  Parent = Studies
  name = "session"
  parent_column = "study_id"
  fixed = ["study_id", "task_order", "code"]
}

// A reply that has a session's `Id` isn't repeated to a retry once that session has been deleted.
pub Sessions is row_ids.Table {
  Key = Int
  fn column() -> row_ids.Column { Sessions.whole(Studies.whole()).ids_in("id") }
}

pub fn sessions(manager: Manager) -> sql.Writable<Sessions, sql.Everyone> {
  Sessions.whole(Studies.whole()).for_staff(manager.staff)
}

// These have volunteers' ids and times, so handlers only get tallies and codes made from them.
fn visible_sessions(user: User) -> sql.Rows<Sessions> {
  Sessions.under(visible_parents(user)).readable()
}

// How many sessions a task order has, and how many of those are excluded or spares.
pub data Tally is Row {
  study_id: Int,
  task_order: Text,
  position: Int,
  sessions: Size,
  excluded: Size,
  spares: Size,
}

fn tally(orders: sql.Rows<TaskOrders>, counted: sql.Rows<Sessions>) -> sql.Rows<Tally> {
  """
    select study_id, name as task_order, position, sessions, excluded, spares
    from {orders}, lateral (
      select count(*) as sessions, count(*) filter (where session.excluded) as excluded,
        count(*) filter (where session.spare) as spares
      from {counted}
      where session.study_id = task_order.study_id and session.task_order = task_order.name) counts
    """
}

pub fn tallies(manager: Manager) -> sql.Rows<Tally> {
  orders = TaskOrders.whole(Studies.whole()).for_staff(manager.staff).read_only()
  tally(orders, sessions(manager).read_only())
}

pub fn visible_tallies(user: User) -> sql.Rows<Tally> {
  tally(visible_task_orders(user), visible_sessions(user))
}

pub type WithdrawnCodes {}

WithdrawnCodes is tables.OfParent {
  Parent = Studies
  name = "withdrawn_code"
  parent_column = "study_id"
}

pub fn withdrawn_codes(manager: Manager) -> sql.Writable<WithdrawnCodes, sql.Everyone> {
  WithdrawnCodes.whole(Studies.whole()).for_staff(manager.staff)
}

// ## The rows behind a study's list of codes

data AttendedSession is Row { id: Int, volunteer_id: Int, study_id: Int, starts_at: Moment }
data ShownSet is Row { study_id: Int, picture_set_id: Int }
data ExposedSet is Row { volunteer_id: Int, picture_set_id: Int, seen_at: Moment }

// One time that a volunteer saw a picture set, in an attended session or by an exposure. An
// exposure has no `session_id`.
pub data Viewing is Row {
  volunteer_id: Int,
  picture_set_id: Int,
  seen_at: Moment,
  session_id: Int?,
}

// A session can be spoiled by anyone's study, so these are the whole lab's, whoever is calling.
// Keep codes out of the records above, so that a code can only come from the caller's own rows.
fn viewings() -> sql.Rows<Viewing> {
  attended = Sessions.whole(Studies.whole()).any_owner_read<AttendedSession>("attended")
  shown = StudySets.whole(Studies.whole()).any_owner_read<ShownSet>("true")
  exposed = Exposures.whole().any_owner_read<ExposedSet>("true")
  """
    select volunteer_id, picture_set_id, starts_at as seen_at, id as session_id
    from {attended} join {shown} using (study_id)
    union all
    select volunteer_id, picture_set_id, seen_at, null from {exposed}
    """
}

spec fn is_caller(owner: auth.Owner, user: User) -> Bool {
  any SignedIn<Login>.owner(caller) returned me {
    identical(caller, user.caller) and identical(owner, me)
  }
}

// Chooses the rows from which reasons.stet makes the caller's list of a study's codes.
pub fn coded_sessions(user: User, study_id: Int) -> sql.Rows<CodedSession> {
  // For a researcher, it takes no whole table but `viewings`, and the studies of nobody else.
  claim if user.staff is none { owned.Whole.for_staff never called }
  claim never uses owned.Whole.any_owner_read except [viewings]
  claim before tables.OfMember.as_parents<Studies>(owner, _) { is_caller(owner, user) }

  reasons.explain_sessions(
    study_id,
    sessions: visible_sessions(user),
    withdrawn: WithdrawnCodes.under(visible_parents(user)).readable(),
    study_sets: visible_study_sets(user),
    viewings: viewings(),
  )
}
