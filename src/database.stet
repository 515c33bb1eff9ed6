// The tables. Every statement in the program is checked against them when it's tested.
//
// These are the rules that stand today, besides keys and simple checks. The database keeps them on
// every write, and each name leads to its SQL below.
//
// A confirmed booking has a hold on each of its rooms for its whole stay, and a canceled one has
// none. That isn't one `always`, since that can't read the date, and a room may be removed, along
// with its holds, once its stays are over.
// - held_once: no two holds share a room and a night.
// - hold_matches_its_booking: a booking's new hold is on one of its rooms, for exactly its dates,
//   and the booking is confirmed.
// - booking_holds_its_rooms: a new booking has a hold on each of its rooms.
// - booked_hold_never_changes: a booking's hold is never updated.
// - hold_lasts_while_it_is_needed: it's only deleted once the last night has passed, the booking is
//   canceled, or the booking has given up the room.
// - booking_frees_the_room_it_gave_up: and a room that's given up does lose its hold.
// - room_keeps_its_number: a room stays in its hotel, under the number that bookings know it by.
//
// A booking only changes by being canceled, or as one guest drops out.
// - booking_is_canceled_or_loses_a_guest: its hotel and dates never change. A cancel changes
//   nothing else, leaves no hold and is final. Any other change takes one guest, who isn't the
//   last.
// - only_the_guest_leaves_the_party: the others keep their details, households and requests.
// - the_rest_keep_their_beds_and_prices: only a room that's left empty goes, with its price.
//
// And of accounts:
// - manager_has_hotel: a manager has a hotel, and nobody else does.
// - first_admin_has_no_stored_token: account 1's only token is ADMIN_TOKEN.
import server/db
import server/db_rules
import server/idempotency_sql

pub type Migrations {}

// At startup the server runs any of these that it hasn't run before. To change a table, add a step
// at the end, and never edit one that has run. If it adds or drops a rule, update the list above.
pub Migrations is db.Schema {
  steps = [
    db.app_id("5c612c55ebdc0e6a"),
    idempotency_sql.create_table,
    db.step(
      "create_hotel",
      """
        create table hotel (
          id bigserial primary key,
          name text not null unique,
          city text not null,
          step_free_floors bigint[] not null)
        """,
    ),
    db.step(
      "create_account",
      """
        create table account (
          id bigserial primary key,
          name text not null,
          role text not null,
          hotel_id bigint references hotel,
          token_hash bytea unique,
          constraint manager_has_hotel check ((role = 'manager') = (hotel_id is not null)));
        insert into account (name, role) values ('admin', 'admin')
        """,
    ),
    db.step(
      "create_room",
      """
        create table room (
          id bigserial primary key,
          hotel_id bigint not null references hotel,
          number text collate "C" not null,
          floor bigint not null,
          max_guests bigint not null,
          beds text[] not null,
          nightly_rate numeric(10, 2) not null,
          unique (hotel_id, number))
        """,
    ),
    db.step(
      "create_door",
      """
        alter table room add unique (hotel_id, number, floor);
        create table door (
          hotel_id bigint not null,
          floor bigint not null,
          low text collate "C" not null,
          high text collate "C" not null,
          primary key (hotel_id, low, high),
          check (low < high),
          foreign key (hotel_id, low, floor)
            references room (hotel_id, number, floor) on delete cascade,
          foreign key (hotel_id, high, floor)
            references room (hotel_id, number, floor) on delete cascade);
        create index door_by_high on door (hotel_id, high)
        """,
    ),
    // The room's id is made a range so that the constraint needs no extension.
    db.step(
      "create_hold",
      """
        create table hold (
          id bigserial primary key,
          room_id bigint not null references room on delete cascade,
          check_in date not null,
          check_out date not null,
          check (check_in < check_out),
          constraint held_once exclude using gist (
            int8range(room_id, room_id, '[]') with &&,
            daterange(check_in, check_out) with &&));
        create index hold_by_room on hold (room_id, check_out)
        """,
    ),
    db.step(
      "create_booking",
      """
        create table booking (
          id bigserial primary key,
          hotel_id bigint not null references hotel,
          agent_id bigint not null references account,
          check_in date not null,
          check_out date not null,
          party jsonb not null,
          arrangement jsonb not null);
        create index booking_by_hotel on booking (hotel_id, id);
        alter table hold add booking_id bigint references booking;
        create index hold_by_booking on hold (booking_id)
        """,
    ),
    db.step(
      "add_booking_status",
      "alter table booking add status text not null default 'confirmed'",
    ),
    // This is a plain trigger, since a rule that read both tables would have all of the chain's
    // bookings take turns to commit.
    db.step(
      "hold_matches_its_booking",
      """
        create function check_booked_hold() returns trigger language plpgsql as $$
        begin
          if not exists (
            select 1 from booking, room
            where booking.id = new.booking_id and room.id = new.room_id
              and booking.status = 'confirmed' and booking.hotel_id = room.hotel_id
              and booking.check_in = new.check_in and booking.check_out = new.check_out
              and booking.arrangement -> 'places'
                @> jsonb_build_array(jsonb_build_object('room', room.number))
          ) then
            raise 'the hold does not match its booking';
          end if;
          return null;
        end $$;
        create trigger hold_matches_its_booking after insert on hold
          for each row when (new.booking_id is not null) execute function check_booked_hold()
        """,
    ),
    // Counting is enough, as each hold is on one of the booking's rooms, and no room is held twice.
    db_rules.on_insert(
      "booking_holds_its_rooms",
      "booking",
      """
        (select count(*) from hold where hold.booking_id = new.id) = (
          select count(distinct place.value ->> 'room')
          from jsonb_array_elements(new.arrangement -> 'places') place)
        """,
    ),
    // Dropped below, and replaced by `booking_is_canceled_or_loses_a_guest`.
    db_rules.on_update(
      "booking_is_only_canceled",
      "booking",
      """
        new.status = 'canceled'
          and not exists (select 1 from hold where hold.booking_id = new.id)
          and (new.id, new.hotel_id, new.check_in, new.check_out, new.party, new.arrangement)
            = (old.id, old.hotel_id, old.check_in, old.check_out, old.party, old.arrangement)
        """,
    ),
    // Dropped below, and replaced by `hold_lasts_while_it_is_needed`.
    db_rules.on_delete(
      "hold_lasts_for_the_stay",
      "hold",
      """
        old.booking_id is null
          or old.check_out <= (now() at time zone 'UTC' - interval '8 hours')::date
          or exists (
            select 1 from booking where booking.id = old.booking_id and booking.status = 'canceled')
        """,
    ),
    db_rules.on_update(
      "booked_hold_never_changes",
      "hold",
      "old.booking_id is null and new.booking_id is null",
    ),
    db_rules.on_update(
      "room_keeps_its_number",
      "room",
      "new.hotel_id = old.hotel_id and new.number = old.number",
    ),
    // A stored token would outlast a change of ADMIN_TOKEN, and no route would revoke it.
    db.step(
      "first_admin_has_no_stored_token",
      """
        update account set token_hash = null where id = 1;
        alter table account add constraint first_admin_has_no_stored_token
          check (id <> 1 or token_hash is null)
        """,
    ),
    db_rules.on_update(
      "booking_is_canceled_or_loses_a_guest",
      "booking",
      """
        (new.id, new.hotel_id, new.check_in, new.check_out)
            = (old.id, old.hotel_id, old.check_in, old.check_out)
          and case when new.status = 'canceled' then
            (new.party, new.arrangement) = (old.party, old.arrangement)
              and not exists (select 1 from hold where hold.booking_id = new.id)
          else
            (old.status, new.status) = ('confirmed', 'confirmed')
              and jsonb_array_length(new.party -> 'guests') > 0
              and jsonb_array_length(new.party -> 'guests')
                = jsonb_array_length(old.party -> 'guests') - 1
          end
        """,
    ),
    // The guests are compared by containment, since a party that was saved before there were
    // households gains the newer fields when it's saved again.
    db_rules.on_update(
      "only_the_guest_leaves_the_party",
      "booking",
      """
        new.party = old.party or exists (
          select 1 from jsonb_array_elements(old.party -> 'guests') gone
          where new.party -> 'guests' @> (
              select jsonb_agg(guest.value) from jsonb_array_elements(old.party -> 'guests') guest
              where guest.value <> gone.value)
            and new.party -> 'households' = (
              select coalesce(jsonb_agg(list.names order by list.at), '[]') from (
                select item.value - (gone.value ->> 'name') as names, item.ordinality as at
                from jsonb_array_elements(old.party -> 'households') with ordinality item) list
              where list.names <> '[]')
            and new.party -> 'must_share' = (
              select coalesce(jsonb_agg(list.names order by list.at), '[]') from (
                select item.value - (gone.value ->> 'name') as names, item.ordinality as at
                from jsonb_array_elements(old.party -> 'must_share') with ordinality item) list
              where list.names - (list.names ->> 0) <> '[]'))
        """,
    ),
    db_rules.on_update(
      "the_rest_keep_their_beds_and_prices",
      "booking",
      """
        new.status = 'canceled' or (
          new.arrangement -> 'places' = (
              select jsonb_agg(place.value order by place.ordinality)
              from jsonb_array_elements(old.arrangement -> 'places') with ordinality place
              where new.party -> 'guests'
                @> jsonb_build_array(jsonb_build_object('name', place.value -> 'guest')))
            and (new.arrangement -> 'rooms', new.arrangement -> 'total') = (
              select jsonb_agg(priced.value order by priced.ordinality),
                to_jsonb(sum((priced.value ->> 'price')::numeric))
              from jsonb_array_elements(old.arrangement -> 'rooms') with ordinality priced
              where new.arrangement -> 'places'
                @> jsonb_build_array(jsonb_build_object('room', priced.value -> 'number'))))
        """,
    ),
    // This is a plain trigger for the same reason as `hold_matches_its_booking`.
    db.step(
      "booking_frees_the_room_it_gave_up",
      """
        create function check_room_is_freed() returns trigger language plpgsql as $$
        begin
          if exists (
            select 1 from hold join room on room.id = hold.room_id
            where hold.booking_id = new.id and not new.arrangement -> 'places'
              @> jsonb_build_array(jsonb_build_object('room', room.number))
          ) then
            raise 'the booking holds a room that it gave up';
          end if;
          return null;
        end $$;
        create constraint trigger booking_frees_the_room_it_gave_up
          after update of arrangement on booking deferrable initially deferred
          for each row execute function check_room_is_freed()
        """,
    ),
    // The date is `stay.today`'s. The routes wait a day longer before they remove a room with a
    // booking's holds, so the two clocks needn't agree.
    //
    // Counting is enough, as `booking_frees_the_room_it_gave_up` leaves each hold on one of the
    // booking's rooms.
    db_rules.on_delete(
      "hold_lasts_while_it_is_needed",
      "hold",
      """
        old.booking_id is null
          or old.check_out <= (now() at time zone 'UTC' - interval '8 hours')::date
          or exists (
            select 1 from booking where booking.id = old.booking_id and (
              booking.status = 'canceled'
                or (select count(*) from hold where hold.booking_id = old.booking_id) = (
                  select count(distinct place.value ->> 'room')
                  from jsonb_array_elements(booking.arrangement -> 'places') place)))
        """,
    ),
    // These come after the rules that replace them, so that no write goes unchecked.
    db_rules.drop("booking_is_only_canceled"),
    db_rules.drop("hold_lasts_for_the_stay"),
  ]
}
