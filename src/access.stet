// Who is calling, and which rows they may reach.

import error
import json { Json }
import keys
import sql { Row }
import server/auth
import server/db { Tx }
import server/http { MaybeStaff, SignedIn, Staff }
import server/row_ids
import server/tables
import server/verbs

// ## Callers

// In order of rank, since the library knows a role by its number.
pub type Role = engineer | lead
pub Role is Json
pub Role is Row

// The first migration adds this account, which is a lead.
pub const admin_id = 1

data TokenOwner is Row { id: Int, role: Role }

// Who signed in, and with which stored token. The admin's is a setting, so it has no hash.
pub data Bearer { account: Int, token_hash: [u8; 32]? }

fn Bearer.name(self) -> Text { "{@account}" }

pub fn sign_in(request: http.SignInRequest, admin_token: keys.Key) -> auth.SignIn<Bearer> {
  proof = auth.verify_key("ADMIN_TOKEN", request.bearer(), admin_token) catch e {
    return auth.key_unavailable(e)
  }

  if proof is not none {
    admin = Bearer { account: admin_id, token_hash: none }
    return auth.by_proof_lookup_with_id(proof, _ => :found(admin, Int(Role.lead)), it => it.name())
  }

  auth.by_hash_with_id(
    request.bearer(),
    hash => {
      owner = Accounts.whole().find_by_token<TokenOwner>("token_hash", hash) else return :unknown
      :found(Bearer { account: owner.id, token_hash: hash }, Int(owner.role))
    },
    it => it.name(),
  )
}

// A request signs in before its body arrives, and its token may have ended since.
fn check_token(edit tx: Tx, caller: SignedIn<Bearer>) {
  hash = caller.id.token_hash else return
  own = Accounts.readable(caller.owner())
  owner = tx.one<Int>("select id from {own} where token_hash = {hash}")
  if owner is none { fail error.new(401, "That token has ended.") }
}

// Anyone on the team, whose token still works as the route's transaction sees it.
pub check Member { pub readonly account: Int, pub readonly is_lead: Bool }

pub Member is verbs.Caller<Bearer> {
  checks = ["current token"]

  fn admit(take by: MaybeStaff<Bearer>, _: (), edit tx: Tx) -> Member {
    check_token(edit tx, by.caller)
    Member { account: by.caller.id.account, is_lead: by.staff is not none }
  }
}

// The same, for a route that's only for leads.
pub check Lead { pub readonly account: Int, staff: Staff<Bearer> }

pub Lead is verbs.Caller<Bearer> {
  checks = ["current token"]

  fn admit(take by: Staff<Bearer>, _: (), edit tx: Tx) -> Lead {
    caller = http.caller_of_staff(by)
    check_token(edit tx, caller)
    Lead { account: caller.id.account, staff: by }
  }
}

// ## Tables

pub type Accounts {}

Accounts is tables.OfMember {
  name = "account"
  member_column = "id"
}

pub fn accounts(lead: Lead) -> sql.Writable<Accounts, sql.Everyone> {
  Accounts.whole().for_staff(lead.staff)
}

// The rest are the whole team's, so anyone who is signed in reaches every row.

pub type Wordings {}

Wordings is tables.Shared {
  name = "wording"
  fixed = ["text", "low", "high", "unit"]
}

pub Wordings is row_ids.Table {
  Key = Int
  fn column() -> row_ids.Column { Wordings.whole().ids_in("id") }
}

pub fn wordings() -> sql.Writable<Wordings, sql.Everyone> { Wordings.rows() }

pub type Requirements {}

Requirements is tables.Shared {
  name = "requirement"
  fixed = ["number"]
}

pub Requirements is row_ids.Table {
  Key = Int
  fn column() -> row_ids.Column { Requirements.whole().ids_in("number") }
}

pub fn requirements() -> sql.Writable<Requirements, sql.Everyone> { Requirements.rows() }

pub type Conditions {}

Conditions is tables.Shared {
  name = "condition"
  fixed = ["requirement"]
}

pub fn conditions() -> sql.Writable<Conditions, sql.Everyone> { Conditions.rows() }

pub type Rewordings {}

Rewordings is tables.Shared {
  name = "rewording"
  fixed = ["condition_id", "former_wording_id", "kind"]
}

pub fn rewordings() -> sql.Writable<Rewordings, sql.Everyone> { Rewordings.rows() }

pub type Results {}

Results is tables.Shared {
  name = "result"
  fixed = ["test", "condition_id", "wording_id", "outcome"]
}

pub Results is row_ids.Table {
  Key = Int
  fn column() -> row_ids.Column { Results.whole().ids_in("id") }
}

pub fn results() -> sql.Writable<Results, sql.Everyone> { Results.rows() }

pub type Links {}

Links is tables.Shared {
  name = "link"
  fixed = ["condition_id", "test"]
}

pub fn links() -> sql.Writable<Links, sql.Everyone> { Links.rows() }

pub type Reviews {}

Reviews is tables.Shared {
  name = "review"
  fixed = ["verdict", "reviewed_by"]
}

pub Reviews is row_ids.Table {
  Key = Int
  fn column() -> row_ids.Column { Reviews.whole().ids_in("id") }
}

pub fn reviews() -> sql.Writable<Reviews, sql.Everyone> { Reviews.rows() }

pub type ReviewLinks {}

ReviewLinks is tables.Shared {
  name = "review_link"
  fixed = ["condition_id", "review_id"]
}

pub fn review_links() -> sql.Writable<ReviewLinks, sql.Everyone> { ReviewLinks.rows() }

pub type Baselines {}
Baselines is tables.Shared { name = "baseline" }

pub fn baselines() -> sql.Writable<Baselines, sql.Everyone> { Baselines.rows() }

pub type BaselineRequirements {}
BaselineRequirements is tables.Shared { name = "baseline_requirement" }

pub fn baseline_requirements() -> sql.Writable<BaselineRequirements, sql.Everyone> {
  BaselineRequirements.rows()
}

pub type BaselineConditions {}
BaselineConditions is tables.Shared { name = "baseline_condition" }

pub fn baseline_conditions() -> sql.Writable<BaselineConditions, sql.Everyone> {
  BaselineConditions.rows()
}

pub type BaselineLinks {}
BaselineLinks is tables.Shared { name = "baseline_link" }

pub fn baseline_links() -> sql.Writable<BaselineLinks, sql.Everyone> { BaselineLinks.rows() }
