// Who is calling, and which rows they may reach. A statement takes each table from one of these
// functions. Anyone may read the catalog, but it takes a cataloger's turn to get rows that can be
// changed.

import keys
import sql { Row }
import server/auth
import server/http { SignedIn, Staff }
import server/tables
import ./turns { Turn }

// ## Callers

// Only those who keep the catalog sign in.
pub type Cataloger = SignedIn<Text>

// The admin is a cataloger who also hands out the others' tokens.
pub type Admin = Staff<Text>

// In order of rank, since the library knows a role by its number.
pub type Role = cataloger | admin

data TokenOwner is Row { key: Text }

// The admin's token is a setting. Every other is stored, as its hash.
pub fn sign_in(request: http.SignInRequest, admin_token: keys.Key) -> auth.SignIn<Text> {
  proof = auth.verify_key("ADMIN_TOKEN", request.bearer(), admin_token) catch e {
    return auth.key_unavailable(e)
  }

  if proof is not none {
    return auth.by_proof_lookup(proof, _ => :found("admin", Int(Role.admin)))
  }

  auth.by_hash(request.bearer(), hash => {
    owner = Catalogers.whole().find_by_token<TokenOwner>("token_hash", hash) else return :unknown
    :found("cataloger:{owner.key}", Int(Role.cataloger))
  })
}

// ## Tables

pub type Editable<T> = sql.Writable<T, sql.Everyone>

pub type Catalogers {}
Catalogers is tables.Shared { name = "cataloger" }

pub fn catalogers_to_edit(_: Admin) -> Editable<Catalogers> { Catalogers.rows() }

pub type Works {}
Works is tables.Shared { name = "work" }

pub fn works() -> sql.Rows<Works> { Works.rows().read_only() }
pub fn works_to_edit(_: Turn) -> Editable<Works> { Works.rows() }

pub type Texts {}
Texts is tables.Shared { name = "work_text" }

pub fn texts() -> sql.Rows<Texts> { Texts.rows().read_only() }
pub fn texts_to_edit(_: Turn) -> Editable<Texts> { Texts.rows() }

pub type Editions {}
Editions is tables.Shared { name = "edition" }

pub fn editions() -> sql.Rows<Editions> { Editions.rows().read_only() }
pub fn editions_to_edit(_: Turn) -> Editable<Editions> { Editions.rows() }

pub type Numberings {}
Numberings is tables.Shared { name = "numbering" }

pub fn numberings_to_edit(_: Turn) -> Editable<Numberings> { Numberings.rows() }

pub type Runs {}
Runs is tables.Shared { name = "run" }

pub fn runs() -> sql.Rows<Runs> { Runs.rows().read_only() }
pub fn runs_to_edit(_: Turn) -> Editable<Runs> { Runs.rows() }

pub type Volumes {}
Volumes is tables.Shared { name = "volume" }

pub fn volumes() -> sql.Rows<Volumes> { Volumes.rows().read_only() }
pub fn volumes_to_edit(_: Turn) -> Editable<Volumes> { Volumes.rows() }

pub type Stretches {}
Stretches is tables.Shared { name = "stretch" }

pub fn stretches() -> sql.Rows<Stretches> { Stretches.rows().read_only() }
pub fn stretches_to_edit(_: Turn) -> Editable<Stretches> { Stretches.rows() }

pub type MissingPages {}
MissingPages is tables.Shared { name = "missing_page" }

pub fn missing_pages() -> sql.Rows<MissingPages> { MissingPages.rows().read_only() }
pub fn missing_pages_to_edit(_: Turn) -> Editable<MissingPages> { MissingPages.rows() }
