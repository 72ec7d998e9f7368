// Who is calling, and which rows they may reach. A statement takes each table from one of these
// functions. Anyone may read the catalog, but it takes a cataloger to get rows that can be changed.

import keys
import sql
import server/auth
import server/http { SignedIn }
import server/tables

// ## Callers

// Only those who keep the catalog sign in.
pub type Cataloger = SignedIn<Text>

// The admin's token is a setting.
pub fn sign_in(request: http.SignInRequest, admin_token: keys.Key) -> auth.SignIn<Text> {
  proof = auth.verify_key("ADMIN_TOKEN", request.bearer(), admin_token) catch e {
    return auth.key_unavailable(e)
  }

  auth.by_proof_lookup(proof, _ => :found("admin", 0))
}

// ## Tables

pub type Editable<T> = sql.Writable<T, sql.Everyone>

pub type Works {}
Works is tables.Shared { name = "work" }

pub fn works() -> sql.Rows<Works> { Works.rows().read_only() }
pub fn works_to_edit(_: Cataloger) -> Editable<Works> { Works.rows() }

pub type Texts {}
Texts is tables.Shared { name = "work_text" }

pub fn texts() -> sql.Rows<Texts> { Texts.rows().read_only() }
pub fn texts_to_edit(_: Cataloger) -> Editable<Texts> { Texts.rows() }

pub type Editions {}
Editions is tables.Shared { name = "edition" }

pub fn editions() -> sql.Rows<Editions> { Editions.rows().read_only() }
pub fn editions_to_edit(_: Cataloger) -> Editable<Editions> { Editions.rows() }
