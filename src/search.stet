// Finds the journeys that arrive soonest. Each round takes one more train, from every platform that
// the round before reached sooner than ever, so no departure is boarded twice after a change.
import ./clock { Time }
import ./network { Halt, Hop, Network }

// `exits` are the platforms where the journey can end. A change takes `change_minutes` besides the
// walk.
pub data Traveler { is_step_free: Bool, change_minutes: Int, exits: List<Size> }

pub data Trip { hops: List<Hop>, arrives: Time } where hops.size > 0

// `after` is the arrival that the passenger changes from, as a position in the search's `arrivals`.
data Boarding { halt: Size, after: Size? }

data Arrival { hop: Hop, time: Time, after: Size? }

type Search {
  deadline: Int,
  arrivals: List<Arrival> = [],
  reached_at: List<Int>,    // For each platform, the soonest that a train sets down there.
  ready_at: List<Int>,      // For each platform, the soonest departure that a change can catch.
  ridden_from: List<Size>,  // For each run, the halt from which it can't get anywhere sooner.
}

// The soonest trip with one train, then with two, and so on, leaving out any that's no sooner than
// one with fewer. Each starts by boarding at one of `starts`, and arrives by the deadline.
pub fn soonest_trips(
  network: Network,
  traveler: Traveler,
  starts: [Size],
  deadline: Int,
  max_trains: Size,
) -> List<Trip> {
  var search = Search {
    deadline,
    reached_at: List.filled(network.platforms.size, deadline + 1),
    ready_at: List.filled(network.platforms.size, deadline + 1),
    ridden_from: network.runs.map(run => run.end),
  }

  var trips = List<Trip>(), boardings = starts.map(halt => Boarding { halt, after: none })
  for trains in 1..=max_trains {
    var reached = Map<Size, Size>()  // The round's best arrival at each platform.
    for boarding in boardings { search.ride(network, boarding, edit reached) }

    ends = traveler.exits.filter_map(platform => reached.get(platform))
    if ends.min_by(at => search.arrivals[at].time) is some(last) {
      trips.push(search.trip_to(last))
      search.deadline = search.arrivals[last].time - 1
    }

    if trains == max_trains or reached.is_empty() { break }
    boardings.clear()
    for platform, at in reached {
      search.change(network, traveler, platform, at, edit boardings)
    }
  }

  trips
}

fn Search.ride(edit self, network: Network, boarding: Boarding, edit reached: Map<Size, Size>) {
  run = network.halts[boarding.halt].run
  var has_missed_any = false
  for alight in boarding.halt + 1..@ridden_from[run] {
    Halt { arrives: some(time), platform: some(platform), .. } = network.halts[alight] else continue
    if time > @deadline { break }
    if time >= @reached_at[platform] { continue }

    hop = Hop { board: boarding.halt, alight }
    if network.can_be_booked(hop) {
      @reached_at[platform] = time
      reached[platform] = @arrivals.size
      @arrivals.push(Arrival { hop, time, after: boarding.after })
    } else {
      has_missed_any = true
    }
  }

  // A stop that can't be booked from this halt may still be booked from another.
  if not has_missed_any {
    @ridden_from[run] = min(@ridden_from[run], boarding.halt + 1)
  }
}

// Adds the departures that can be caught after an arrival, and couldn't before.
fn Search.change(
  edit self,
  network: Network,
  traveler: Traveler,
  platform: Size,
  arrival: Size,
  edit boardings: List<Boarding>,
) {
  from = network.platforms[platform]
  for link in if traveler.is_step_free { from.step_free_links[..] } else { from.links[..] } {
    ready = @arrivals[arrival].time + link.minutes + traveler.change_minutes
    end = min(@ready_at[link.to], @deadline + 1)
    if ready >= end { continue }
    @ready_at[link.to] = ready

    departures = network.platforms[link.to].departures
    for departure in departures[departures.partition_point(other => other.time < ready)..] {
      if departure.time >= end { break }
      boardings.push(Boarding { halt: departure.halt, after: arrival })
    }
  }
}

fn Search.trip_to(self, last: Size) -> Trip {
  var hops = List<Hop>(), next: Size? = last
  while next is some(at) {
    hops.push(@arrivals[at].hop)
    next = @arrivals[at].after
  }

  Trip { hops: hops.reversed(), arrives: @arrivals[last].time }
}
