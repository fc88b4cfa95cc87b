// Who is calling, and which rows they may reach.

import json { Json }
import keys
import sql { Row }
import server/auth
import server/http { MaybeStaff, SignedIn, Staff }
import server/row_ids
import server/tables

// ## Callers

// In order of rank, since the library knows a role by its number.
pub type Role = engineer | lead
pub Role is Json
pub Role is Row

// The first migration adds this account, which is a lead.
pub const admin_id = 1

data TokenOwner is Row { id: Int, role: Role }

// The admin's token is a setting. Every other is stored, as its hash.
pub fn sign_in(request: http.SignInRequest, admin_token: keys.Key) -> auth.SignIn<Text> {
  proof = auth.verify_key("ADMIN_TOKEN", request.bearer(), admin_token) catch e {
    return auth.key_unavailable(e)
  }

  if proof is not none {
    return auth.by_proof_lookup(proof, _ => :found("{admin_id}", Int(Role.lead)))
  }

  auth.by_hash(request.bearer(), hash => {
    owner = Accounts.whole().find_by_token<TokenOwner>("token_hash", hash) else return :unknown
    :found("{owner.id}", Int(owner.role))
  })
}

pub fn account_id(caller: SignedIn<Text>) -> Int {
  caller.id.to_int() else panic("sign_in gives each caller the number of their account")
}

// ## Tables

pub type Accounts {}

Accounts is tables.OfMember {
  name = "account"
  member_column = "id"
}

pub fn accounts(lead: Staff<Text>) -> sql.Writable<Accounts, sql.Everyone> {
  Accounts.whole().for_staff(lead)
}

// The rest are the whole team's, so anyone who is signed in reaches every row.

pub type Wordings {}

Wordings is tables.Shared {
  name = "wording"
  fixed = ["text", "low", "high", "unit"]
}

pub Wordings is row_ids.Table {
  Key = Int
  fn column() -> row_ids.Column { Wordings.whole().ids_in("id") }
}

pub fn wordings() -> sql.Writable<Wordings, sql.Everyone> { Wordings.rows() }

pub type Requirements {}

Requirements is tables.Shared {
  name = "requirement"
  fixed = ["number"]
}

pub Requirements is row_ids.Table {
  Key = Int
  fn column() -> row_ids.Column { Requirements.whole().ids_in("number") }
}

pub fn requirements() -> sql.Writable<Requirements, sql.Everyone> { Requirements.rows() }

pub type Conditions {}

Conditions is tables.Shared {
  name = "condition"
  fixed = ["requirement"]
}

pub fn conditions() -> sql.Writable<Conditions, sql.Everyone> { Conditions.rows() }

pub type Results {}

Results is tables.Shared {
  name = "result"
  fixed = ["test", "condition_id", "wording_id", "outcome"]
}

pub Results is row_ids.Table {
  Key = Int
  fn column() -> row_ids.Column { Results.whole().ids_in("id") }
}

pub fn results() -> sql.Writable<Results, sql.Everyone> { Results.rows() }

pub type Links {}

Links is tables.Shared {
  name = "link"
  fixed = ["condition_id", "test"]
}

pub fn links() -> sql.Writable<Links, sql.Everyone> { Links.rows() }

pub type Reviews {}

Reviews is tables.Shared {
  name = "review"
  fixed = ["verdict", "reviewed_by"]
}

pub Reviews is row_ids.Table {
  Key = Int
  fn column() -> row_ids.Column { Reviews.whole().ids_in("id") }
}

pub fn reviews() -> sql.Writable<Reviews, sql.Everyone> { Reviews.rows() }

pub type ReviewLinks {}

ReviewLinks is tables.Shared {
  name = "review_link"
  fixed = ["condition_id", "review_id"]
}

pub fn review_links() -> sql.Writable<ReviewLinks, sql.Everyone> { ReviewLinks.rows() }
