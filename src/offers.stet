// The journeys that staff can offer to a passenger whom they call. The search only proposes one,
// and it's then checked just as a booking is.
import ./bookings { Journey }
import ./clock { Time }
import ./journeys { Day, Itinerary }
import ./network { Departure, Network }
import ./search { Traveler, Trip }

const usual_max_trains = 3
const change_penalty = 15  // The minutes that each change counts for, in comparing journeys.
const max_minutes_earlier = 120

// The journey as it would be booked, and as the meeting sheet would then have it.
pub data Offer { journey: Journey, itinerary: Itinerary }

pub data Offers { best: Offer?, earlier: Offer? }

// A first train, with the latest meeting that leaves time to board it.
data Start { meet: Time, departure: Departure }

data Proposal { meet: Time, trip: Trip }

pub fn find(day: Day, network: Network, booked: Journey) -> Offers {
  require booked.date == day.date

  last = booked.last_leg()
  if booked.legs[0].from.key == last.to.key { return Offers { best: none, earlier: none } }

  traveler = traveler_for(day, network, booked)
  starts = starts_for(day, network, booked)
  max_trains = max(usual_max_trains, booked.legs.size)
  later_starts = starts.filter(start => start.meet >= booked.meet)
  best = soonest_arrival(network, traveler, later_starts, max_trains)

  deadline = last.arrives + day.allowances.tolerance
  earlier = if best is some(found) and found.trip.arrives <= deadline {
    none
  } else {
    earlier_starts = starts.filter(start => 1 <= booked.meet - start.meet <= max_minutes_earlier)
    latest_meeting(network, traveler, earlier_starts, deadline, max_trains)
  }

  Offers {
    best: best.map(proposal => checked(day, network, booked, proposal)),
    earlier: earlier.map(proposal => checked(day, network, booked, proposal)),
  }
}

fn traveler_for(day: Day, network: Network, booked: Journey) -> Traveler {
  needs = booked.needs
  station = booked.last_leg().to
  Traveler {
    is_step_free: needs.is_step_free,
    change_minutes: day.allowances.alighting + day.allowances.boarding + needs.extra_minutes,
    exits: network.platforms_at(station).filter(number => {
      journeys.entrance_minutes(day, needs, station, network.platforms[number].name) is not none
    }),
  }
}

// In order of their meetings.
fn starts_for(day: Day, network: Network, booked: Journey) -> List<Start> {
  station = booked.legs[0].from
  var starts = List<Start>()
  for number in network.platforms_at(station) {
    platform = network.platforms[number]
    walking = journeys.entrance_minutes(day, booked.needs, station, platform.name) else continue
    needed = walking + day.allowances.boarding + booked.needs.extra_minutes
    if needed >= bookings.half_a_day { continue }
    for departure in platform.departures {
      meet = Time.of(departure.time - needed) else continue
      starts.push(Start { meet, departure })
    }
  }

  starts.sort_by(start => start.meet)
  starts
}

fn penalty(trip: Trip) -> Int { change_penalty * (trip.hops.size - 1) }

// The best OFFER.
fn soonest_arrival(
  network: Network,
  traveler: Traveler,
  starts: [Start],
  max_trains: Size,
) -> Proposal? {
  departures = starts.map(start => start.departure)
  trips = search.soonest_trips(network, traveler, departures, clock.last_minute, max_trains)
  best = try trips.min_by(trip => (trip.arrives + penalty(trip), trip.hops.size))
  last_chance(network, traveler, starts, best.arrives, best.hops.size)
}

// The best EARLIER OFFER. It's the last chance with some number of trains, so each is tried.
fn latest_meeting(
  network: Network,
  traveler: Traveler,
  starts: [Start],
  deadline: Int,
  max_trains: Size,
) -> Proposal? {
  var proposals = List<Proposal>(), limit = max_trains
  while limit > 0 and last_chance(network, traveler, starts, deadline, limit) is some(proposal) {
    limit = proposal.trip.hops.size - 1
    proposals.push(proposal)
  }

  proposals.min_by(proposal => (penalty(proposal.trip) - proposal.meet, proposal.trip.hops.size))
}

// Of the trips that arrive by the deadline, the one with the latest meeting, then the fewest
// trains, then the earliest arrival.
fn last_chance(
  network: Network,
  traveler: Traveler,
  starts: [Start],
  deadline: Int,
  max_trains: Size,
) -> Proposal? {
  // A binary search for the last start that works. It tries them all together first, since a search
  // that finds nothing is the slowest kind.
  var found: Proposal? = none, low = 0, high = starts.size
  while low < high {
    middle = if found is none { 0 } else { (low + high) / 2 }
    meet = starts[middle].meet
    departures = starts.filter(start => start.meet >= meet).map(start => start.departure)
    if search.soonest_trips(network, traveler, departures, deadline, max_trains).first()
        is some(trip) {
      found = Proposal { meet, trip }
      low = middle + 1
    } else {
      high = middle
    }
  }

  found
}

fn checked(day: Day, network: Network, booked: Journey, proposal: Proposal) -> Offer {
  legs = proposal.trip.hops.map(hop => network.leg(day.timetable, hop))
  journey = Journey { ..booked, meet: proposal.meet, legs }
  :works(_, itinerary) =
    journeys.check_journey(day, journey) else panic("the search only proposes journeys that work")
  Offer { journey, itinerary }
}
