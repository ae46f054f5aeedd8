// How bookings appear in replies. Every time is in Singapore's.
import json { Json }
import ./hours
import ./quay { Crane }
import ./state { Booking }
import ./stay { crane_hours, Stay }

// An idle hour has no cranes.
pub data HourView { starts: Text, cranes: List<Crane> }

pub data BookingView is Json {
  id: Text,
  agent_id: Text,
  ship: Text,
  length_m: Int,
  depth_cm: Int,
  moves: Int,
  arrives: Text,
  berths: Text,
  departs: Text,
  promised_departs: Text,
  firm: Bool,
  from_m: Int,
  to_m: Int,
  crane_hours: Int,
  hours: List<HourView>? = none,  // A summary leaves these out.
}

pub fn booking_view(id: Str, booking: Booking) -> BookingView {
  stay = booking.stay
  BookingView {
    ..summary(id, booking),
    hours: List.filled_by(stay.gangs.size, i => hour_view(stay, stay.berths + i)),
  }
}

pub fn summary(id: Str, booking: Booking) -> BookingView {
  stay = booking.stay
  BookingView {
    id,
    agent_id: booking.agent_id,
    ship: booking.ship_name,
    length_m: stay.ship.length_m,
    depth_cm: stay.ship.depth_cm,
    moves: stay.ship.moves,
    arrives: hours.local_time(booking.arrives),
    berths: hours.local_start(stay.berths),
    departs: hours.local_start(stay.departs()),
    promised_departs: hours.local_start(booking.promised_departs),
    firm: booking.firm,
    from_m: stay.from_m,
    to_m: stay.to_m(),
    crane_hours: crane_hours(stay.gangs),
  }
}

fn hour_view(stay: Stay, hour: Int) -> HourView {
  var cranes = List<Crane>()
  if stay.gang_at(hour) is some(gang) {
    for crane in gang.first..=gang.last { cranes.push(crane) }
  }

  HourView { starts: hours.local_start(hour), cranes }
}
