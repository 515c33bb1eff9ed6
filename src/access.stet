// Who is calling, and which rows they may reach. A statement takes each table from one of these
// functions, so a handler can't forget whose rows it may touch.

import error
import json { Json }
import keys
import sql { Row }
import server/auth
import server/db { Tx }
import server/http { SignedIn, Staff }
import server/row_ids
import server/tables
import server/verbs
import ./floor_plan { Floor }

// ## Callers
// The library's Staff is the admin.

// In order of rank, since the library knows a role by its number.
pub type Role = agent | manager | admin
pub Role is Json
pub Role is Row

// A migration adds this account, whose token is ADMIN_TOKEN.
pub const first_admin_id = 1

// Only a manager has a hotel.
data Account is Row { id: Int, role: Role, hotel_id: Int? }

// Who a request's token stood for when it began. ADMIN_TOKEN has no hash.
pub type Login { account_id: Text, token_hash: [u8; 32]? }

// The first admin's token is a setting. Every other is stored, as its hash.
pub fn sign_in(request: http.SignInRequest, admin_token: keys.Key) -> auth.SignIn<Login> {
  proof = auth.verify_key("ADMIN_TOKEN", request.bearer(), admin_token) catch e {
    return auth.key_unavailable(e)
  }

  if proof is not none {
    return auth.by_proof_lookup_with_id(
      proof,
      _ => :found(Login { account_id: "{first_admin_id}", token_hash: none }, Int(Role.admin)),
      login => login.account_id,
    )
  }

  auth.by_hash_with_id(request.bearer(), find_login, login => login.account_id)
}

fn find_login(take hash: [u8; 32]) -> auth.LookupResult<Login> {
  account = Accounts.whole().find_by_token<Account>("token_hash", hash) else return :unknown
  :found(Login { account_id: "{account.id}", token_hash: hash }, Int(account.role))
}

// Fails with 401 if the token has been revoked or replaced since the request began. Each caller
// below is admitted through this, in the same transaction as a route's change.
fn account_of(edit tx: Tx, caller: SignedIn<Login>) -> Account {
  var rows = Accounts.readable(caller.owner())
  if caller.id.token_hash is some(hash) { rows = rows.where("token_hash = {hash}") }
  tx.one<Account>("select * from {rows}") else fail error.new(401, code: "token_revoked")
}

pub check Admin { staff: Staff<Login> }

pub Admin is verbs.Caller<Login> {
  checks = ["is an admin"]

  fn admit(take by: Staff<Login>, _given: (), edit tx: Tx) -> Admin {
    _ = account_of(edit tx, http.caller_of_staff(by))
    Admin { staff: by }
  }
}

// Someone who may change the hotel in the path: one of its managers, or an admin.
pub check Manager { pub readonly hotel_id: Int }

data AtHotel { hotel_id: Int }

pub Manager is verbs.Caller<Login> {
  checks = ["manages the hotel"]

  fn admit(take by: SignedIn<Login>, given: AtHotel, edit tx: Tx) -> Manager {
    account = account_of(edit tx, by)
    if account.role != :admin and account.hotel_id != given.hotel_id { fail error.forbidden() }
    hotel_id = error.found(tx.one<Int>("select id from {hotels()} where id = {given.hotel_id}"))
    Manager { hotel_id }
  }
}

// Someone who may search and book: an agent, or an admin.
pub check Agent { pub readonly id: Int }

pub Agent is verbs.Caller<Login> {
  checks = ["books rooms"]

  fn admit(take by: SignedIn<Login>, _given: (), edit tx: Tx) -> Agent {
    account = account_of(edit tx, by)
    if account.role is not :agent | :admin { fail error.forbidden() }
    Agent { id: account.id }
  }
}

// Anyone who's signed in. `hotel_id` is the one hotel whose bookings they may see, if they're
// limited.
pub check Employee { hotel_id: Int? }

pub Employee is verbs.Caller<Login> {
  checks = []

  fn admit(take by: SignedIn<Login>, _given: (), edit tx: Tx) -> Employee {
    Employee { hotel_id: account_of(edit tx, by).hotel_id }
  }
}

// ## Tables
// A change to a hotel, a room or a door could break a booking. So only src/promises may call the
// functions that end in `_to_change` (package.stet). Those that begin with `new_` reach no row
// that's there already, and so can only add one.

pub type Accounts {}

Accounts is tables.OfMember {
  name = "account"
  member_column = "id"
}

pub fn Admin.accounts(self) -> sql.Writable<Accounts, sql.Everyone> {
  Accounts.whole().for_staff(@staff)
}

pub type Hotels {}
Hotels is tables.Shared { name = "hotel" }

pub Hotels is row_ids.Table {
  Key = Int
  fn column() -> row_ids.Column { Hotels.whole().ids_in("id") }
}

// Everyone who works for the chain may see its hotels.
pub fn hotels() -> sql.Rows<Hotels> { Hotels.rows().read_only() }

pub fn Admin.new_hotels(self) -> sql.Writable<Hotels, sql.Everyone> {
  Hotels.rows().restrict_to("false", after_write: "true")
}

// A change has to leave these floors free of steps.
pub fn Manager.hotel_to_change(self, floors: [Floor]) -> sql.Writable<Hotels, sql.Everyone> {
  Hotels.rows().restrict_to(
    "id = {@hotel_id}",
    after_write: "id = {@hotel_id} and step_free_floors @> {floors}::int8[]",
  )
}

pub type Rooms {}

Rooms is tables.Shared {
  name = "room"
  fixed = ["hotel_id", "number"]
}

pub fn rooms() -> sql.Rows<Rooms> { Rooms.rows().read_only() }

pub fn Manager.rooms(self) -> sql.Rows<Rooms> { rooms().where("hotel_id = {@hotel_id}") }

pub fn Manager.new_rooms(self) -> sql.Writable<Rooms, sql.Everyone> {
  Rooms.rows().restrict_to("false", after_write: "hotel_id = {@hotel_id}")
}

pub fn Manager.rooms_to_change(self, numbers: [Text]) -> sql.Writable<Rooms, sql.Everyone> {
  Rooms.rows().restrict_to("hotel_id = {@hotel_id} and number = any({numbers})")
}

pub type Doors {}

Doors is tables.Shared {
  name = "door"
  fixed = ["hotel_id"]
}

pub fn doors() -> sql.Rows<Doors> { Doors.rows().read_only() }

pub fn Manager.new_doors(self) -> sql.Writable<Doors, sql.Everyone> {
  Doors.rows().restrict_to("false", after_write: "hotel_id = {@hotel_id}")
}

pub fn Manager.doors_to_change(self, numbers: [Text]) -> sql.Writable<Doors, sql.Everyone> {
  Doors.rows()
    .restrict_to("hotel_id = {@hotel_id} and low = any({numbers}) and high = any({numbers})")
}

pub type Holds {}
Holds is tables.Shared { name = "hold" }

pub fn holds() -> sql.Rows<Holds> { Holds.rows().read_only() }

pub fn Manager.holds(self) -> sql.Writable<Holds, sql.Everyone> {
  Holds.rows().restrict_to("room_id in (select room.id from {@rooms()})")
}

pub fn Agent.holds(self) -> sql.Writable<Holds, sql.Everyone> {
  Holds.rows().restrict_to("booking_id is not null")
}

pub type Bookings {}

Bookings is tables.Shared {
  name = "booking"
  fixed = ["hotel_id", "agent_id"]
}

pub Bookings is row_ids.Table {
  Key = Int
  fn column() -> row_ids.Column { Bookings.whole().ids_in("id") }
}

// There's one booking office, so any agent may look after any booking.
pub fn Agent.bookings(self) -> sql.Writable<Bookings, sql.Everyone> { Bookings.rows() }

pub fn Employee.bookings(self) -> sql.Rows<Bookings> {
  hotel_id = @hotel_id else return Bookings.rows().read_only()
  Bookings.rows().where("hotel_id = {hotel_id}").read_only()
}

pub fn Manager.bookings(self) -> sql.Rows<Bookings> {
  Bookings.rows().where("hotel_id = {@hotel_id}").read_only()
}
