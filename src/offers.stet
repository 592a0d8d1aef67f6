// The journeys that staff can offer to a passenger whom they call. The search only proposes one,
// and it's then checked just as a booking is.
import ./bookings { Booking, Journey, Leg, last_leg }
import ./clock { Time }
import ./journeys { Day, Itinerary }
import ./matching { Match }
import ./network { Departure, Network }
import ./search { Candidate, Traveler }

const usual_max_trains = 3
const change_penalty = 15  // The minutes that each change counts for, in comparing journeys.
const max_minutes_earlier = 120

// The journey as it would be booked. The itinerary has a change between every two of its trains,
// even where the meeting sheet would let the passenger stay on.
pub data Offer { journey: Journey, itinerary: Itinerary }

pub data Offers { best: Offer?, earlier: Offer? }

// A first train, with the latest meeting that leaves time to board it.
data Start { meet: Time, departure: Departure }

data Proposal { meet: Time, candidate: Candidate }

spec fn arrival(journey: Journey) -> Int { journey.legs[journey.legs.size - 1].arrives }

spec fn is_exactly(leg: Leg, train: Match) -> Bool {
  train.ride.board.time == leg.departs
    and train.ride.alight.time == leg.arrives
    and leg.train is some(number)
    and (train.ride.train.key == number.key
      or any other in train.coupled { other.train.key == number.key })
}

// The bookings file would take these trains as one journey.
spec fn is_readable(journey: Journey) -> Bool {
  journey.legs[0].departs - journey.meet < 12 * 60 and every at, leg in journey.legs {
    leg.from.key != leg.to.key
      and leg.departs <= leg.arrives
      and (at == 0
        or (journey.legs[at - 1].to.key == leg.from.key
          and journey.legs[at - 1].arrives <= leg.departs))
  }
}

// The same passenger's journey between the same stations, on just the trains that it names, with no
// time to spare at the meeting.
spec fn is_alternative_to(day: Day, booked: Journey, offer: Offer) -> Bool {
  legs = offer.journey.legs
  stages = offer.itinerary.stages
  stages.size == legs.size
    and offer.journey.needs == booked.needs
    and legs[0].from.key == booked.legs[0].from.key
    and legs[legs.size - 1].to.key == booked.legs[booked.legs.size - 1].to.key
    and legs.size <= max(3, booked.legs.size)
    and every at, leg in legs { is_exactly(leg, stages[at].train) }
    and legs[0].departs - offer.journey.meet
      == day.allowances.boarding
        + booked.needs.extra_minutes
        + if stages[0].approach is some(route) { route.walks.sum(walk => walk.minutes) } else { 0 }
}

spec fn can_be_offered(day: Day, booked: Journey, offer: Offer) -> Bool {
  is_alternative_to(day, booked, offer)
    and is_readable(offer.journey)
    and journeys.works(day, offer.journey, offer.itinerary)
    and is_met_as_offered(day, offer)
}

// Rule 8 of NOTES.md. This verdict is what `plan.make` puts on the meeting sheet.
spec fn is_met_as_offered(day: Day, offer: Offer) -> Bool {
  every accepted: Booking {
    if accepted.details == :journey(offer.journey) {
      journeys.check(day, accepted) is :works(journey, on_sheet)
        and journey == offer.journey
        and journeys.works(day, journey, on_sheet)
    }
  }
}

pub fn find(day: Day, network: Network, booked: Journey) -> Offers {
  require booked.date == day.date
  claim if result.best is some(offer) {
    can_be_offered(day, booked, offer) and offer.journey.meet >= booked.meet
  }

  claim if result.earlier is some(offer) {
    can_be_offered(day, booked, offer)
      and 1 <= booked.meet - offer.journey.meet <= 120
      and arrival(offer.journey) <= arrival(booked) + day.allowances.tolerance
  }

  claim if result.earlier is not none and result.best is some(offer) {
    arrival(offer.journey) > arrival(booked) + day.allowances.tolerance
  }

  last = last_leg(booked.legs)
  if booked.legs[0].from.key == last.to.key { return Offers { best: none, earlier: none } }

  traveler = traveler_for(day, network, booked)
  starts = starts_for(day, network, booked)
  max_trains = max_trains_for(booked)
  later_starts = starts.filter(start => start.meet >= booked.meet)
  best = soonest_arrival(network, traveler, later_starts, max_trains)
    .map(proposal => checked(day, network, booked, proposal, clock.last_minute))

  deadline = last.arrives + day.allowances.tolerance
  earlier = if best is some(found) and last_leg(found.journey.legs).arrives <= deadline {
    none
  } else {
    earlier_starts = starts.filter(start => 1 <= booked.meet - start.meet <= max_minutes_earlier)
    latest_meeting(network, traveler, earlier_starts, deadline, max_trains)
      .map(proposal => checked(day, network, booked, proposal, deadline))
  }

  Offers { best, earlier }
}

fn max_trains_for(booked: Journey) -> Size { max(usual_max_trains, booked.legs.size) }

fn traveler_for(day: Day, network: Network, booked: Journey) -> Traveler {
  needs = booked.needs
  station = last_leg(booked.legs).to
  Traveler {
    is_step_free: needs.is_step_free,
    change_minutes: day.allowances.alighting + day.allowances.boarding + needs.extra_minutes,
    exits: network.platforms_at(station).filter(number => {
      journeys.entrance_minutes(day, needs, station, network.platforms[number].name) is not none
    }),
  }
}

// In order of their meetings.
fn starts_for(day: Day, network: Network, booked: Journey) -> List<Start> {
  station = booked.legs[0].from
  var starts = List<Start>()
  for number in network.platforms_at(station) {
    platform = network.platforms[number]
    walking = journeys.entrance_minutes(day, booked.needs, station, platform.name) else continue
    needed = walking + day.allowances.boarding + booked.needs.extra_minutes
    if needed >= bookings.half_a_day { continue }
    for departure in platform.departures {
      meet = Time.of(departure.time - needed) else continue
      starts.push(Start { meet, departure })
    }
  }

  starts.sort_by(start => start.meet)
  starts
}

fn penalty(candidate: Candidate) -> Int { change_penalty * (candidate.hops.size - 1) }

// The best OFFER.
fn soonest_arrival(
  network: Network,
  traveler: Traveler,
  starts: [Start],
  max_trains: Size,
) -> Proposal? {
  claim if result is some(proposal) {
    any start in starts { start.meet == proposal.meet }
  }

  departures = starts.map(start => start.departure)
  candidates =
    search.soonest_candidates(network, traveler, departures, clock.last_minute, max_trains)
  best = try candidates.min_by(
    candidate => (candidate.arrives + penalty(candidate), candidate.hops.size)
  )
  last_chance(network, traveler, starts, best.arrives, best.hops.size)
}

// The best EARLIER OFFER. It's the last chance with some number of trains, so each is tried.
fn latest_meeting(
  network: Network,
  traveler: Traveler,
  starts: [Start],
  deadline: Int,
  max_trains: Size,
) -> Proposal? {
  claim if result is some(proposal) {
    any start in starts { start.meet == proposal.meet }
  }

  var proposals = List<Proposal>(), limit = max_trains
  while limit > 0 and last_chance(network, traveler, starts, deadline, limit) is some(proposal) {
    limit = proposal.candidate.hops.size - 1
    proposals.push(proposal)
  }

  proposals.min_by(
    proposal => (penalty(proposal.candidate) - proposal.meet, proposal.candidate.hops.size)
  )
}

// Of the candidates that arrive by the deadline, the one with the latest meeting, then the fewest
// trains, then the earliest arrival.
fn last_chance(
  network: Network,
  traveler: Traveler,
  starts: [Start],
  deadline: Int,
  max_trains: Size,
) -> Proposal? {
  claim if result is some(proposal) {
    any start in starts { start.meet == proposal.meet }
  }

  // A binary search for the last start that works. It tries them all together first, since a search
  // that finds nothing is the slowest kind.
  var found: Proposal? = none, low = 0, high = starts.size
  while low < high {
    middle = if found is none { 0 } else { (low + high) / 2 }
    meet = starts[middle].meet
    departures = starts.filter(start => start.meet >= meet).map(start => start.departure)
    if search.soonest_candidates(network, traveler, departures, deadline, max_trains).first()
        is some(candidate) {
      found = Proposal { meet, candidate }
      low = middle + 1
    } else {
      high = middle
    }
  }

  found
}

// The search isn't proved, so every claim about an offer rests on these checks.
fn checked(
  day: Day,
  network: Network,
  booked: Journey,
  proposal: Proposal,
  deadline: Int,
) -> Offer {
  require booked.date == day.date
  claim can_be_offered(day, booked, result)
  claim result.journey.meet == proposal.meet and arrival(result.journey) <= deadline

  legs = proposal.candidate.hops.map(hop => network.leg(day.timetable, hop))
  journey = Journey { ..booked, meet: proposal.meet, legs }

  // This is the check that the offer will get as a booking, which lets the passenger stay on.
  if journeys.check_journey(day, journey) is :broken(_) {
    panic("the search only proposes journeys that work")
  }

  // This one also checks the changes that staying on would skip, and gives each train to print.
  :works(_, itinerary) = journeys.check_without_staying_on(day, journey)
    else panic("the search allows for a change between any two trains")
  offer = Offer { journey, itinerary }
  if not is_well_formed(day, booked, offer) or last_leg(journey.legs).arrives > deadline {
    panic("the search only proposes journeys that can be offered")
  }

  offer
}

// What `journeys.check` doesn't look at, or allows some slack in.
fn is_well_formed(day: Day, booked: Journey, offer: Offer) -> Bool {
  require offer.itinerary.stages.size == offer.journey.legs.size
  claim if result {
    is_alternative_to(day, booked, offer) and is_readable(offer.journey)
  }

  Offer { journey, itinerary } = offer
  legs = journey.legs
  for at, leg in legs {
    train = itinerary.stages[at].train
    is_exact = train.ride.drift(leg) == 0 and leg.train is some(number) and train.has_number(number)
    follows =
      at == 0 or (legs[at - 1].to.key == leg.from.key and legs[at - 1].arrives <= leg.departs)
    if not is_exact or not follows or leg.from.key == leg.to.key or leg.arrives < leg.departs {
      return false
    }
  }

  walking = itinerary.stages[0].approach?.minutes() else 0
  needed = walking + day.allowances.boarding + journey.needs.extra_minutes
  journey.needs == booked.needs
    and legs[0].from.key == booked.legs[0].from.key
    and last_leg(journey.legs).to.key == last_leg(booked.legs).to.key
    and legs.size <= max_trains_for(booked)
    and journey.meet + needed == legs[0].departs
    and needed < bookings.half_a_day
}
