// No route should be able to break the database's rules, so these send it statements of their own.
import error
import keys { KeyChecks }
import sql
import server/scenarios { day, kill, start, wait }
import server/test_db
import ./scenes { beach_hotel, new_agent, offered_booking, test_keys, with_server }

with scenarios
with Keys, KeyChecks = test_keys()

// Booking 1 holds the rooms whose ids are 1 to 3, from July 10 to 17. Room 4 is free, and rooms 5
// to 8 are another hotel's, with the same numbers.
fn with_booking(scene: fn()) {
  with_server(() => {
    (_, _, ana) = (beach_hotel(), beach_hotel("Sierra"), new_agent("ana"))
    expect ana.post("/bookings", offered_booking(ana)).status() == 201
    scene()
  })
}

// Runs the statements in one transaction, and returns the name of the rule that refuses it.
fn refusal(statements: [sql.Statement]) -> Text? {
  with db.Pool = db.new_pool(), db.Db = test_db.of_scene() {
    db.transaction(tx => {
      for statement in statements { tx.execute(statement) }
    }) catch error.Error(e) {
      return "{e}".trim_prefix("it broke the rule ")
    }
  }

  none
}

// The library has no name for `hold_matches_its_booking`, which isn't one of its rules.
const by_the_trigger: Str = "it failed"

// Adds booking 9, which is booking 1 with other dates.
const add_booking: Sql = """
  insert into booking (id, hotel_id, agent_id, check_in, check_out, party, arrangement)
  select 9, hotel_id, agent_id, '2027-08-10', '2027-08-17', party, arrangement
  from booking where id = 1
  """

fn add_holds(room_ids: [Int], from_day: Int = 10, to_day: Int = 17) -> sql.Statement {
  """
    insert into hold (room_id, booking_id, check_in, check_out)
    select unnest({room_ids}::int8[]), 9, make_date(2027, 8, {from_day}::int),
      make_date(2027, 8, {to_day}::int)
    """
}

test "a booking is only saved with a hold on each of its own rooms, for exactly its nights" {
  with_booking(() => {
    expect refusal(["{add_booking}"]) == "booking_holds_its_rooms"
    expect refusal(["{add_booking}", add_holds([1, 2])]) == "booking_holds_its_rooms"
    for wrong in [
      add_holds([1, 2, 3], from_day: 11),
      add_holds([1, 2, 3], to_day: 16),
      add_holds([1, 2, 3, 4]),
      add_holds([1, 2, 7]),
    ] {
      expect refusal(["{add_booking}", wrong]) == by_the_trigger
    }

    expect refusal(["{add_booking}", add_holds([1, 2, 3])]) is none
  })
}

test "a confirmed booking can't lose a room or a night" {
  with_booking(() => {
    expect refusal(["delete from hold where room_id = 3"]) == "hold_lasts_for_the_stay"
    expect refusal(["delete from room where id = 3"]) == "hold_lasts_for_the_stay"
    expect refusal(["delete from hold", "delete from booking"]) == "hold_lasts_for_the_stay"
    expect refusal(["update hold set check_out = '2027-07-16'"]) == "booked_hold_never_changes"
    expect refusal(["update hold set room_id = 4 where room_id = 3"]) == "booked_hold_never_changes"
    expect refusal(["update hold set booking_id = null"]) == "booked_hold_never_changes"
    expect refusal(["update room set number = '102' where id = 1"]) == "room_keeps_its_number"
  })
}

test "a booking's only change is to be canceled, which frees all of its rooms and no others" {
  with_booking(() => {
    expect refusal(["{add_booking}", add_holds([1, 2, 3])]) is none
    cancel: sql.Statement = "update booking set status = 'canceled' where id = 1"
    free: sql.Statement = "delete from hold where booking_id = 1"
    reprice: sql.Statement =
      "update booking set arrangement = arrangement || jsonb_build_object('total', 1) where id = 1"
    revive: sql.Statement = "update booking set status = 'confirmed' where id = 1"

    expect refusal([cancel, "delete from hold"]) == "hold_lasts_for_the_stay"
    expect refusal([cancel]) == "booking_is_only_canceled"
    expect refusal([reprice]) == "booking_is_only_canceled"
    expect refusal([cancel, free, reprice]) == "booking_is_only_canceled"
    expect refusal([cancel, free]) is none
    expect refusal([revive]) == "booking_is_only_canceled"
    expect refusal([
      "insert into hold (room_id, booking_id, check_in, check_out) values (1, 1, '2027-07-10', '2027-07-17')",
    ]) == by_the_trigger
  })
}

// The clock starts at 01:00 at UTC-8.
test "a booking's holds stay until its last night has passed" {
  with_booking(() => {
    kill()
    wait(day * 138 - 2h)
    start([])
    expect refusal(["delete from hold"]) == "hold_lasts_for_the_stay"
    wait(1h)
    expect refusal(["delete from hold"]) is none
  })
}
