// A train that the generator has chosen, but hasn't yet given a start.
import ./railway { Direction, Route, Service, Station, Train }
import ./timetable { Timetable }

pub data Booking {
  direction: Direction,
  service: Service,
  origin: Station? = none,
  route: Route = :slow,
}

fn Booking.train(self, start: Int) -> Train {
  Train(@direction, @service, start, origin: @origin, route: @route)
}

// The first minute at which it can start, and keep the gap behind all that's booked.
pub fn Booking.earliest_start(self, timetable: Timetable) -> Int {
  var start = 1
  while not timetable.has_room_for(@train(start)) { start += 1 }
  start
}

// `start` is its earliest, or later.
pub fn Booking.add_to(self, edit timetable: Timetable, start: Int) {
  claim timetable.trains.size == old timetable.trains.size + 1

  if not timetable.add(@train(start)) { panic("A later start only widens the gap.") }
}
