// Who is calling, and which rows they may reach. A statement takes each table from one of these
// functions, and the ones that can write ask for a caller who has the right role.

import error
import json { Json }
import keys
import sql { Row }
import server/auth
import server/http { SignedIn, Staff }
import server/row_ids
import server/tables
import server/verbs

// ## Callers

// The library knows a role by its position, and takes the last as its Staff.
pub type Role = collector | milker | veterinarian | manager
pub Role is Json
pub Role is Row

pub type Manager = Staff<Text>

// Anyone but a collector, who only reads.
pub check Worker {}

pub Worker is verbs.Caller<Text> {
  checks = ["not a collector"]

  fn admit(take by: SignedIn<Text>, _given: (), edit _tx: verbs.NoDatabase) -> Worker {
    claim succeeds == (by.role != Int(Role.collector))

    if by.role == Int(Role.collector) { fail error.forbidden("A collector can only read.") }
    Worker {}
  }
}

pub check Veterinarian { pub readonly id: Int }

pub Veterinarian is verbs.Caller<Text> {
  checks = ["veterinarian"]

  fn admit(take by: SignedIn<Text>, _given: (), edit _tx: verbs.NoDatabase) -> Veterinarian {
    claim succeeds == (by.role == Int(Role.veterinarian))
    claim if succeeds { by.id.to_int() == result.id }

    if by.role != Int(Role.veterinarian) { fail error.forbidden("That's for veterinarians.") }
    Veterinarian { id: account_id(by) }
  }
}

pub check Milker { pub readonly id: Int }

pub Milker is verbs.Caller<Text> {
  checks = ["milker"]

  fn admit(take by: SignedIn<Text>, _given: (), edit _tx: verbs.NoDatabase) -> Milker {
    claim succeeds == (by.role == Int(Role.milker))
    claim if succeeds { by.id.to_int() == result.id }

    if by.role != Int(Role.milker) { fail error.forbidden("That's for milkers.") }
    Milker { id: account_id(by) }
  }
}

fn account_id(caller: SignedIn<Text>) -> Int {
  caller.id.to_int() else panic("sign_in names each caller by their account's id")
}

// The first migration adds this account, which is a manager.
const admin_id: Str = "1"

data TokenOwner is Row { id: Int, role: Role }

// The admin's token is a setting. Every other is stored, as its hash.
pub fn sign_in(request: http.SignInRequest, admin_token: keys.Key) -> auth.SignIn<Text> {
  proof = auth.verify_key("ADMIN_TOKEN", request.bearer(), admin_token) catch e {
    return auth.key_unavailable(e)
  }

  if proof is not none {
    return auth.by_proof_lookup(proof, _ => :found(copy admin_id, Int(Role.manager)))
  }

  auth.by_hash(request.bearer(), hash => {
    owner = Accounts.whole().find_by_token<TokenOwner>("token_hash", hash) else return :unknown
    :found("{owner.id}", Int(owner.role))
  })
}

// ## Tables

pub type Editable<T> = sql.Writable<T, sql.Everyone>

pub type Accounts {}

Accounts is tables.OfMember {
  name = "account"
  member_column = "id"
}

pub fn accounts_for(manager: Manager) -> Editable<Accounts> { Accounts.whole().for_staff(manager) }

pub type Cows {}
Cows is tables.Shared { name = "cow" }

pub Cows is row_ids.Table {
  Key = Int
  fn column() -> row_ids.Column { Cows.whole().ids_in("id") }
}

pub fn cows() -> sql.Rows<Cows> { Cows.rows().read_only() }
pub fn cows_for(_: Worker) -> Editable<Cows> { Cows.rows() }
pub fn cows_to_rename(_: Manager) -> Editable<Cows> { Cows.rows() }

pub type Tanks {}
Tanks is tables.Shared { name = "tank" }

pub Tanks is row_ids.Table {
  Key = Int
  fn column() -> row_ids.Column { Tanks.whole().ids_in("id") }
}

pub fn tanks() -> sql.Rows<Tanks> { Tanks.rows().read_only() }
pub fn tanks_for(_: Worker) -> Editable<Tanks> { Tanks.rows() }
pub fn tanks_to_rename(_: Manager) -> Editable<Tanks> { Tanks.rows() }

// ## Entries
// A standing entry is one that hasn't been voided. Only those may decide anything.

pub type Treatments {}
Treatments is tables.Shared { name = "treatment" }

pub Treatments is row_ids.Table {
  Key = Int
  fn column() -> row_ids.Column { Treatments.whole().ids_in("id") }
}

pub fn treatments() -> sql.Rows<Treatments> { Treatments.rows().read_only() }
pub fn standing_treatments() -> sql.Rows<Treatments> { treatments().where("voided_at is null") }
pub fn treatments_for(_: Veterinarian) -> Editable<Treatments> { Treatments.rows() }

pub type Milkings {}
Milkings is tables.Shared { name = "milking" }

pub Milkings is row_ids.Table {
  Key = Int
  fn column() -> row_ids.Column { Milkings.whole().ids_in("id") }
}

pub fn milkings() -> sql.Rows<Milkings> { Milkings.rows().read_only() }
pub fn standing_milkings() -> sql.Rows<Milkings> { milkings().where("voided_at is null") }
pub fn milkings_for(_: Milker) -> Editable<Milkings> { Milkings.rows() }

pub type Cleanouts {}
Cleanouts is tables.Shared { name = "cleanout" }

pub Cleanouts is row_ids.Table {
  Key = Int
  fn column() -> row_ids.Column { Cleanouts.whole().ids_in("id") }
}

pub fn cleanouts() -> sql.Rows<Cleanouts> { Cleanouts.rows().read_only() }
pub fn standing_cleanouts() -> sql.Rows<Cleanouts> { cleanouts().where("voided_at is null") }
pub fn cleanouts_for(_: Milker) -> Editable<Cleanouts> { Cleanouts.rows() }

pub type Transfers {}
Transfers is tables.Shared { name = "transfer" }

pub Transfers is row_ids.Table {
  Key = Int
  fn column() -> row_ids.Column { Transfers.whole().ids_in("id") }
}

pub fn transfers() -> sql.Rows<Transfers> { Transfers.rows().read_only() }
pub fn standing_transfers() -> sql.Rows<Transfers> { transfers().where("voided_at is null") }
pub fn transfers_for(_: Milker) -> Editable<Transfers> { Transfers.rows() }
