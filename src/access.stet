// Who is calling, and which rows they may reach. A statement takes each table from one of these
// functions, and the ones that can write ask for a caller who has the right role, and hold their
// token.

import error
import json { Json }
import keys
import sql { Row }
import server/auth
import server/db { Tx }
import server/http { SignedIn, Staff }
import server/row
import server/row_ids
import server/tables
import server/verbs

// ## Callers

// The library knows a role by its position, and takes the last as its Staff.
pub type Role = collector | milker | veterinarian | manager
pub Role is Json
pub Role is Row

// Who signed in. There's no hash for the admin's token, which is a setting.
pub type Identity { pub readonly account_id: Int, token_hash: [u8; 32]? }
  // Each account has one way in, so ending that shuts it.
  claim (@account_id == admin_id) == (@token_hash is none)

pub type Reader = SignedIn<Identity>
pub type Manager = Staff<Identity>

// Anyone but a collector, who only writes collections.
pub check Worker { by: SignedIn<Identity> }

pub Worker is verbs.Caller<Identity> {
  checks = ["not a collector"]

  fn admit(take by: SignedIn<Identity>, _given: (), edit _tx: verbs.NoDatabase) -> Worker {
    claim succeeds == (by.role != Int(Role.collector))

    if by.role == Int(Role.collector) { fail error.forbidden("That isn't for collectors.") }
    Worker { by }
  }
}

pub check Veterinarian { pub readonly id: Int, by: SignedIn<Identity> }

pub Veterinarian is verbs.Caller<Identity> {
  checks = ["veterinarian"]

  fn admit(take by: SignedIn<Identity>, _given: (), edit _tx: verbs.NoDatabase) -> Veterinarian {
    claim succeeds == (by.role == Int(Role.veterinarian))
    claim if succeeds { by.id.account_id == result.id }

    if by.role != Int(Role.veterinarian) { fail error.forbidden("That's for veterinarians.") }
    Veterinarian { id: by.id.account_id, by }
  }
}

pub check Milker { pub readonly id: Int, by: SignedIn<Identity> }

pub Milker is verbs.Caller<Identity> {
  checks = ["milker"]

  fn admit(take by: SignedIn<Identity>, _given: (), edit _tx: verbs.NoDatabase) -> Milker {
    claim succeeds == (by.role == Int(Role.milker))
    claim if succeeds { by.id.account_id == result.id }

    if by.role != Int(Role.milker) { fail error.forbidden("That's for milkers.") }
    Milker { id: by.id.account_id, by }
  }
}

pub check Collector { pub readonly id: Int, by: SignedIn<Identity> }

pub Collector is verbs.Caller<Identity> {
  checks = ["collector"]

  fn admit(take by: SignedIn<Identity>, _given: (), edit _tx: verbs.NoDatabase) -> Collector {
    claim succeeds == (by.role == Int(Role.collector))
    claim if succeeds { by.id.account_id == result.id }

    if by.role != Int(Role.collector) { fail error.forbidden("That's for collectors.") }
    Collector { id: by.id.account_id, by }
  }
}

// The first migration adds this account, which is a manager. Only ADMIN_TOKEN signs in as it.
const admin_id = 1

// A manager who may end the token of the account in the path. This is checked before the handler,
// so that even a retry isn't sent an older version's 204 for account 1.
pub check TokenKeeper { pub readonly manager: Manager, pub readonly account_id: Int }

pub data OfAccount { id: Int }

pub TokenKeeper is verbs.Caller<Identity> {
  checks = ["not account 1's token"]

  fn admit(take by: Manager, given: OfAccount, edit _tx: verbs.NoDatabase) -> TokenKeeper {
    claim succeeds == (given.id != admin_id)
    claim if succeeds { result.account_id == given.id }

    if given.id == admin_id {
      fail error.conflict(
        "Account 1 only signs in by ADMIN_TOKEN. Change the ADMIN_TOKEN setting instead.",
        code: "admin_token",
      )
    }

    TokenKeeper { manager: by, account_id: given.id }
  }
}

data TokenOwner is Row { id: Int, role: Role }

// The admin's token is a setting. Every other is stored, as its hash.
pub fn sign_in(request: http.SignInRequest, admin_token: keys.Key) -> auth.SignIn<Identity> {
  proof = auth.verify_key("ADMIN_TOKEN", request.bearer(), admin_token) catch e {
    return auth.key_unavailable(e)
  }

  if proof is not none {
    admin = Identity { account_id: admin_id, token_hash: none }
    return auth.by_proof_lookup_with_id(proof, _ => :found(admin, Int(Role.manager)), library_id)
  }

  auth.by_hash_with_id(request.bearer(), find_token_owner, library_id)
}

fn find_token_owner(take hash: [u8; 32]) -> auth.LookupResult<Identity> {
  owner = Accounts.whole().find_by_token<TokenOwner>("token_hash", hash) else return :unknown
  if owner.id == admin_id { return :unknown }  // An older version issued this token.
  :found(Identity { account_id: owner.id, token_hash: hash }, Int(owner.role))
}

// The library goes by this for an account's own row, and for its idempotency keys.
fn library_id(identity: Identity) -> Text { "{identity.account_id}" }

data CurrentToken is Row { id: Int, token_hash: [u8; 32]? }

// A token can end between sign-in and a write. So this looks at it again, and locks its account
// until the commit. Either the write gets 401, or whoever is ending the token waits for it.
pub fn hold_token(edit tx: Tx, by: SignedIn<Identity>) {
  claim if succeeds and by.id.token_hash is not none {
    any Tx.find_for_update<CurrentToken>(_, _, _) returned found {
      found is some(current) and current.token_hash == by.id.token_hash
    }
  }

  if by.id.token_hash is none { return }
  own_account = Accounts.writable(by.owner())
  current = row.required(tx.find_for_update<CurrentToken>(own_account, by.id.account_id))
  if current.token_hash != by.id.token_hash { fail error.new(401, code: "token_ended") }
}

// ## Tables

pub type Editable<T> = sql.Writable<T, sql.Everyone>

pub type Accounts {}

Accounts is tables.OfMember {
  name = "account"
  member_column = "id"
}

pub fn accounts(manager: Manager) -> sql.Rows<Accounts> {
  Accounts.whole().for_staff(manager).read_only()
}

pub fn accounts_for(edit tx: Tx, manager: Manager) -> Editable<Accounts> {
  hold_token(edit tx, http.caller_of_staff(manager))
  Accounts.whole().for_staff(manager)
}

pub type Cows {}
Cows is tables.Shared { name = "cow" }

pub Cows is row_ids.Table {
  Key = Int
  fn column() -> row_ids.Column { Cows.whole().ids_in("id") }
}

pub fn cows() -> sql.Rows<Cows> { Cows.rows().read_only() }

pub fn cows_for(edit tx: Tx, worker: Worker) -> Editable<Cows> {
  hold_token(edit tx, worker.by)
  Cows.rows()
}

pub fn cows_to_rename(edit tx: Tx, manager: Manager) -> Editable<Cows> {
  hold_token(edit tx, http.caller_of_staff(manager))
  Cows.rows()
}

pub type Tanks {}
Tanks is tables.Shared { name = "tank" }

pub Tanks is row_ids.Table {
  Key = Int
  fn column() -> row_ids.Column { Tanks.whole().ids_in("id") }
}

pub fn tanks() -> sql.Rows<Tanks> { Tanks.rows().read_only() }

pub fn tanks_for(edit tx: Tx, worker: Worker) -> Editable<Tanks> {
  hold_token(edit tx, worker.by)
  Tanks.rows()
}

pub fn tanks_to_rename(edit tx: Tx, manager: Manager) -> Editable<Tanks> {
  hold_token(edit tx, http.caller_of_staff(manager))
  Tanks.rows()
}

pub type Changes {}
Changes is tables.Shared { name = "change" }

pub fn changes(_manager: Manager) -> sql.Rows<Changes> { Changes.rows().read_only() }

// The change that's being recorded has held the token already, and may have just ended it.
pub fn changes_for(_manager: Manager) -> Editable<Changes> { Changes.rows() }

// ## Entries
// A standing entry is one that hasn't been voided. Only those may decide anything.

pub type Treatments {}
Treatments is tables.Shared { name = "treatment" }

pub Treatments is row_ids.Table {
  Key = Int
  fn column() -> row_ids.Column { Treatments.whole().ids_in("id") }
}

pub fn treatments() -> sql.Rows<Treatments> { Treatments.rows().read_only() }
pub fn standing_treatments() -> sql.Rows<Treatments> { treatments().where("voided_at is null") }

pub fn treatments_for(edit tx: Tx, vet: Veterinarian) -> Editable<Treatments> {
  hold_token(edit tx, vet.by)
  Treatments.rows()
}

pub type Milkings {}
Milkings is tables.Shared { name = "milking" }

pub Milkings is row_ids.Table {
  Key = Int
  fn column() -> row_ids.Column { Milkings.whole().ids_in("id") }
}

pub fn milkings() -> sql.Rows<Milkings> { Milkings.rows().read_only() }
pub fn standing_milkings() -> sql.Rows<Milkings> { milkings().where("voided_at is null") }

pub fn milkings_for(edit tx: Tx, milker: Milker) -> Editable<Milkings> {
  hold_token(edit tx, milker.by)
  Milkings.rows()
}

pub type Cleanouts {}
Cleanouts is tables.Shared { name = "cleanout" }

pub Cleanouts is row_ids.Table {
  Key = Int
  fn column() -> row_ids.Column { Cleanouts.whole().ids_in("id") }
}

pub fn cleanouts() -> sql.Rows<Cleanouts> { Cleanouts.rows().read_only() }
pub fn standing_cleanouts() -> sql.Rows<Cleanouts> { cleanouts().where("voided_at is null") }

pub fn cleanouts_for(edit tx: Tx, milker: Milker) -> Editable<Cleanouts> {
  hold_token(edit tx, milker.by)
  Cleanouts.rows()
}

pub type Transfers {}
Transfers is tables.Shared { name = "transfer" }

pub Transfers is row_ids.Table {
  Key = Int
  fn column() -> row_ids.Column { Transfers.whole().ids_in("id") }
}

pub fn transfers() -> sql.Rows<Transfers> { Transfers.rows().read_only() }
pub fn standing_transfers() -> sql.Rows<Transfers> { transfers().where("voided_at is null") }

pub fn transfers_for(edit tx: Tx, milker: Milker) -> Editable<Transfers> {
  hold_token(edit tx, milker.by)
  Transfers.rows()
}

pub type Collections {}
Collections is tables.Shared { name = "collection" }

pub Collections is row_ids.Table {
  Key = Int
  fn column() -> row_ids.Column { Collections.whole().ids_in("id") }
}

pub fn collections() -> sql.Rows<Collections> { Collections.rows().read_only() }
pub fn standing_collections() -> sql.Rows<Collections> { collections().where("voided_at is null") }

pub fn collections_for(edit tx: Tx, collector: Collector) -> Editable<Collections> {
  hold_token(edit tx, collector.by)
  Collections.rows()
}

pub type Notices {}
Notices is tables.Shared { name = "notice" }

pub Notices is row_ids.Table {
  Key = Int
  fn column() -> row_ids.Column { Notices.whole().ids_in("id") }
}

pub fn notices() -> sql.Rows<Notices> { Notices.rows().read_only() }

pub fn notices_for(edit tx: Tx, manager: Manager) -> Editable<Notices> {
  hold_token(edit tx, http.caller_of_staff(manager))
  Notices.rows()
}
