// No route should be able to break the database's rules, so these send it statements of their own.
import error
import json { AsText }
import keys { KeyChecks }
import sql
import server/scenarios { day, kill, start, wait }
import ./arrangement { Arrangement }
import ./party { Party }
import ./scenes { admin, beach_hotel, new_agent, run_sql, test_keys, with_server }
import ./trips { offered_booking }

with scenarios
with Keys, KeyChecks = test_keys()

// Booking 1 holds the rooms whose ids are 1 to 3, from July 10 to 17. Room 4 is free, and rooms 5
// to 8 are another hotel's, with the same numbers.
fn with_booking(scene: fn()) {
  with_server(() => {
    (_, _, ana) = (beach_hotel(), beach_hotel("Sierra"), new_agent("ana"))
    expect ana.post("/bookings", offered_booking(ana)).status() == 201
    scene()
  })
}

// Runs the statements in one transaction, and returns the name of the rule that refuses it.
fn refusal(statements: [sql.Statement]) -> Text? {
  _ = run_sql(statements) catch error.Error(e) { return "{e}".trim_prefix("it broke the rule ") }

  none
}

// The library has no name for a plain trigger, which isn't one of its rules.
const by_the_trigger: Str = "it failed"

// Adds booking 9, which is booking 1 with other dates.
const add_booking: Sql = """
  insert into booking (id, hotel_id, agent_id, check_in, check_out, party, arrangement)
  select 9, hotel_id, agent_id, '2027-08-10', '2027-08-17', party, arrangement
  from booking where id = 1
  """

fn add_holds(room_ids: [Int], from_day: Int = 10, to_day: Int = 17) -> sql.Statement {
  """
    insert into hold (room_id, booking_id, check_in, check_out)
    select unnest({room_ids}::int8[]), 9, make_date(2027, 8, {from_day}::int),
      make_date(2027, 8, {to_day}::int)
    """
}

test "a booking is only saved with a hold on each of its own rooms, for exactly its nights" {
  with_booking(() => {
    expect refusal(["{add_booking}"]) == "booking_holds_its_rooms"
    expect refusal(["{add_booking}", add_holds([1, 2])]) == "booking_holds_its_rooms"
    for wrong in [
      add_holds([1, 2, 3], from_day: 11),
      add_holds([1, 2, 3], to_day: 16),
      add_holds([1, 2, 3, 4]),
      add_holds([1, 2, 7]),
    ] {
      expect refusal(["{add_booking}", wrong]) == by_the_trigger
    }

    expect refusal(["{add_booking}", add_holds([1, 2, 3])]) is none
  })
}

test "a confirmed booking can't lose a room or a night" {
  with_booking(() => {
    expect refusal(["delete from hold where room_id = 3"]) == "hold_lasts_while_it_is_needed"
    expect refusal(["delete from room where id = 3"]) == "hold_lasts_while_it_is_needed"
    expect refusal(["delete from hold", "delete from booking"]) == "hold_lasts_while_it_is_needed"
    expect refusal(["update hold set check_out = '2027-07-16'"]) == "booked_hold_never_changes"
    expect refusal(["update hold set room_id = 4 where room_id = 3"]) == "booked_hold_never_changes"
    expect refusal(["update hold set booking_id = null"]) == "booked_hold_never_changes"
    expect refusal(["update room set number = '102' where id = 1"]) == "room_keeps_its_number"
  })
}

test "a cancel is final, changes nothing else, and frees all of the booking's rooms and no others" {
  with_booking(() => {
    expect refusal(["{add_booking}", add_holds([1, 2, 3])]) is none
    cancel: sql.Statement = "update booking set status = 'canceled' where id = 1"
    free: sql.Statement = "delete from hold where booking_id = 1"
    reprice: sql.Statement =
      "update booking set arrangement = arrangement || jsonb_build_object('total', 1) where id = 1"
    revive: sql.Statement = "update booking set status = 'confirmed' where id = 1"

    expect refusal([cancel, "delete from hold"]) == "hold_lasts_while_it_is_needed"
    expect refusal([cancel]) == "booking_is_canceled_or_loses_a_guest"
    expect refusal([reprice]) == "booking_is_canceled_or_loses_a_guest"
    expect refusal([cancel, free, reprice]) == "booking_is_canceled_or_loses_a_guest"
    expect refusal([cancel, free]) is none
    expect refusal([revive]) == "booking_is_canceled_or_loses_a_guest"
    expect refusal([
      "insert into hold (room_id, booking_id, check_in, check_out) values (1, 1, '2027-07-10', '2027-07-17')",
    ]) == by_the_trigger
  })
}

// Booking 1, in which Cris is alone in the room whose id is 3.
fn as_booked() -> (Party, Arrangement) {
  reply = admin().get("/bookings/1")
  (
    json.decode<Party>(reply.json_at("party")),
    json.decode<Arrangement>(reply.json_at("arrangement")),
  )
}

fn without(name: Str, party: Party) -> Party { party.without(name) else panic("others are left") }

fn rewrite(party: Party, arranged: Arrangement) -> sql.Statement {
  "update booking set party = {AsText(party)}, arrangement = {AsText(arranged)} where id = 1"
}

fn free_room(id: Int) -> sql.Statement { "delete from hold where room_id = {id}" }

test "a guest who drops out frees the room that they leave empty, and no other" {
  with_booking(() => {
    (party, arranged) = as_booked()
    cris_leaves = rewrite(without("Cris", party), arranged.without("Cris"))
    dani_leaves = rewrite(without("Dani", party), arranged.without("Dani"))

    expect refusal([cris_leaves]) == by_the_trigger
    expect refusal([cris_leaves, free_room(2)]) == by_the_trigger
    expect refusal([cris_leaves, free_room(2), free_room(3)]) == "hold_lasts_while_it_is_needed"
    expect refusal([dani_leaves, free_room(1)]) == "hold_lasts_while_it_is_needed"
    expect refusal([cris_leaves, free_room(3)]) is none
    expect refusal([rewrite(party, arranged)]) == "booking_is_canceled_or_loses_a_guest"
  })
}

test "nothing else about the party changes when a guest drops out" {
  with_booking(() => {
    (party, arranged) = as_booked()
    (rest, kept) = (without("Beto", party), arranged.without("Beto"))
    var older = copy rest
    older.guests[0].age += 1
    for wrong in [
      older,
      Party { ..copy rest, must_share: [] },
      Party { ..copy rest, must_share: party.must_share },
      Party { ..copy rest, households: [["Ana"]] },
    ] {
      expect refusal([rewrite(wrong, kept)]) == "only_the_guest_leaves_the_party"
    }

    expect refusal([rewrite(without("Dani", rest), kept.without("Dani"))])
      == "booking_is_canceled_or_loses_a_guest"
    expect refusal([rewrite(rest, kept)]) is none
  })
}

test "those who stay keep their beds and their prices, and don't pay for an empty room" {
  with_booking(() => {
    (party, arranged) = as_booked()
    (rest, kept) = (without("Cris", party), arranged.without("Cris"))
    var moved = copy kept, repriced = copy kept
    moved.places[0].bed_number = 2
    repriced.rooms[0].price += 1
    repriced.total += 1
    for wrong in [
      moved,
      repriced,
      kept.without("Dani"),
      Arrangement { ..copy kept, total: arranged.total },
      Arrangement { ..copy arranged, places: kept.places },
    ] {
      expect refusal([rewrite(rest, wrong), free_room(3)]) == "the_rest_keep_their_beds_and_prices"
    }
  })
}

test "a guest can't drop out along with a change of hotel or dates, or once it's canceled" {
  with_booking(() => {
    (party, arranged) = as_booked()
    (rest, kept) = (without("Dani", party), arranged.without("Dani"))
    changes: List<sql.Fragment<Party>> = [
      "hotel_id = 2",
      "check_in = '2027-07-11'",
      "check_out = '2027-07-16'",
    ]

    for change in changes {
      expect refusal([
        "update booking set party = {AsText(rest)}, arrangement = {AsText(kept)}, {change} where id = 1",
      ]) == "booking_is_canceled_or_loses_a_guest"
    }

    expect admin().post("/bookings/1/cancel", "").status() == 200
    expect refusal([rewrite(rest, kept)]) == "booking_is_canceled_or_loses_a_guest"
    expect refusal([
      "update booking set party = {AsText(rest)}, arrangement = {AsText(kept)}, status = 'confirmed' where id = 1",
    ]) == "booking_is_canceled_or_loses_a_guest"
  })
}

// The clock starts at 01:00 at UTC-8.
test "a booking's holds stay until its last night has passed" {
  with_booking(() => {
    kill()
    wait(day * 138 - 2h)
    start([])
    expect refusal(["delete from hold"]) == "hold_lasts_while_it_is_needed"
    wait(1h)
    expect refusal(["delete from hold"]) is none
  })
}
