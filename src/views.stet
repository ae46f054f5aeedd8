// How bookings and options appear in replies. Every time is in Singapore's.
import json { Json }
import ./access { Viewer }
import ./hours
import ./quay { Crane }
import ./remedies { Kind, Remedy }
import ./state { Booking, State }
import ./stay { crane_hours, Stay }

// An idle hour has no cranes.
pub data HourView { starts: Text, cranes: List<Crane> }

pub data BookingView is Json {
  id: Text,
  agent_id: Text,
  ship: Text,
  length_m: Int,
  depth_cm: Int,
  moves: Int,
  arrives: Text,
  berths: Text,
  departs: Text,
  promised_departs: Text,
  firm: Bool,
  from_m: Int,
  to_m: Int,
  crane_hours: Int,
  hours: List<HourView>? = none,  // A summary leaves these out.
}

pub fn booking_view(id: Str, booking: Booking) -> BookingView {
  stay = booking.stay
  BookingView {
    ..summary(id, booking),
    hours: List.filled_by(stay.gangs.size, i => hour_view(stay, stay.berths + i)),
  }
}

pub fn summary(id: Str, booking: Booking) -> BookingView {
  stay = booking.stay
  BookingView {
    id,
    agent_id: booking.agent_id,
    ship: booking.ship_name,
    length_m: stay.ship.length_m,
    depth_cm: stay.ship.depth_cm,
    moves: stay.ship.moves,
    arrives: hours.local_time(booking.arrives),
    berths: hours.local_start(stay.berths),
    departs: hours.local_start(stay.departs()),
    promised_departs: hours.local_start(booking.promised_departs),
    firm: booking.firm,
    from_m: stay.from_m,
    to_m: stay.to_m(),
    crane_hours: crane_hours(stay.gangs),
  }
}

fn hour_view(stay: Stay, hour: Int) -> HourView {
  var cranes = List<Crane>()
  if stay.gang_at(hour) is some(gang) {
    for crane in gang.first..=gang.last { cranes.push(crane) }
  }

  HourView { starts: hours.local_start(hour), cranes }
}

// What an option would do to one ship. `hours_late` compares its departure with the booked one.
pub data Outcome {
  id: Text,
  ship: Text,
  from_m: Int,
  berths: Text,
  departs: Text,
  hours_late: Int,
  cranes_per_hour: List<Int>,
}

pub data OptionView {
  id: Text,
  kind: Kind,
  late_ship: Outcome,
  lender: Outcome?,
  pushed: List<Outcome>?,
}

pub fn option_view(
  state: State,
  viewer: Viewer,
  late_id: Str,
  remedy: Remedy,
  option_id: Str,
) -> OptionView {
  others =
    remedy.others.map((other_id, stay) => outcome(other_id, state.booking(viewer, other_id), stay))
  OptionView {
    id: option_id,
    kind: remedy.kind,
    late_ship: outcome(late_id, state.booking(viewer, late_id), remedy.stay),
    lender: if remedy.kind == :borrow { others[0] } else { none },
    pushed: if remedy.kind == :push { others } else { none },
  }
}

fn outcome(id: Str, booking: Booking, stay: Stay) -> Outcome {
  Outcome {
    id,
    ship: booking.ship_name,
    from_m: stay.from_m,
    berths: hours.local_start(stay.berths),
    departs: hours.local_start(stay.departs()),
    hours_late: stay.departs() - booking.stay.departs(),
    cranes_per_hour: stay.gangs.map(gang => gang?.size() else 0),
  }
}
