// Finds the journeys that arrive soonest. Each round takes one more train, from every platform that
// the round before reached sooner than ever, so no departure is boarded twice after a change.
import ./clock { Time }
import ./network { Departure, Hop, Network, RunningStop }

// `exits` are the platforms where the journey can end, including any from which the traveler can
// walk to another of them. A change takes `change_minutes` besides the walk.
pub data Traveler { is_step_free: Bool, change_minutes: Int, exits: List<Size> }

// A whole journey that the search has found, and that hasn't yet been checked.
pub data Candidate { hops: List<Hop>, arrives: Time } where hops.size > 0

// `after` is the arrival that the passenger changes from, as a position in the search's `arrivals`.
data Arrival { hop: Hop, platform: Size, time: Time, after: Size? }

type Search {
  deadline: Int,
  arrivals: List<Arrival> = [],
  reached: Map<Size, Size> = Map(),  // This round's best arrival at each platform.
  reached_at: List<Int>,             // The soonest that each platform can be reached.
  ready_at: List<Int>,               // The soonest departure that a change can catch at each.
  ridden_from: List<Size>,           // The stop from which each run has no sooner arrival to give.
}

// The soonest journey with one train, then with two, and so on, leaving out any that's no sooner
// than one with fewer. Each starts with one of `starts`, and arrives by the deadline.
pub fn soonest_candidates(
  network: Network,
  traveler: Traveler,
  starts: [Departure],
  deadline: Int,
  max_trains: Size,
) -> List<Candidate> {
  if traveler.exits.is_empty() { return [] }

  var search = Search {
    deadline,
    reached_at: List.filled(network.platforms.size, deadline + 1),
    ready_at: List.filled(network.platforms.size, deadline + 1),
    ridden_from: network.runs.map(run => run.end),
  }

  for start in starts { search.ride(network, start, after: none) }

  var candidates = List<Candidate>()
  for trains in 1..=max_trains {
    reached = replace(edit search.reached, Map())
    ends = traveler.exits.filter_map(platform => reached.get(platform))
    if ends.min_by(at => search.arrivals[at].time) is some(last) {
      candidates.push(search.candidate_to(last))
      search.deadline = search.arrivals[last].time - 1
    }

    if trains == max_trains { break }

    // Taking the soonest first leaves little for the others to improve on.
    var arrivals = reached.values()
    arrivals.sort_by_int(at => search.arrivals[at].time)
    for arrival in arrivals { search.change(network, traveler, arrival) }
  }

  candidates
}

fn Search.ride(edit self, network: Network, departure: Departure, after: Size?) {
  var has_missed_any = false
  for alight in departure.first_alight..@ridden_from[departure.run] {
    RunningStop { arrives: some(time), platform: some(platform), .. } =
      network.stops[alight] else continue
    if time > @deadline { break }
    if time >= @reached_at[platform] { continue }

    hop = Hop { board: departure.stop, alight }
    if alight == departure.first_alight or network.can_be_booked(hop) {
      @reached_at[platform] = time
      @reached[platform] = @arrivals.size
      @arrivals.push(Arrival { hop, platform, time, after })
    } else {
      has_missed_any = true
    }
  }

  // A stop that can't be booked from this one may still be booked from another.
  if not has_missed_any {
    @ridden_from[departure.run] = min(@ridden_from[departure.run], departure.first_alight)
  }
}

// Rides each train that can be caught after an arrival, and couldn't before.
fn Search.change(edit self, network: Network, traveler: Traveler, arrival: Size) {
  Arrival { platform, time, .. } = copy @arrivals[arrival]

  // Whoever could walk here by now has already been everywhere that the walks lead.
  if @ready_at[platform] <= time + traveler.change_minutes { return }

  from = network.platforms[platform]
  for link in if traveler.is_step_free { from.step_free_links[..] } else { from.links[..] } {
    // Being able to walk to a platform is as good as being set down there.
    @reached_at[link.to] = min(@reached_at[link.to], time + link.minutes)
    ready = time + link.minutes + traveler.change_minutes
    end = min(@ready_at[link.to], @deadline + 1)
    if ready >= end { continue }
    @ready_at[link.to] = ready

    departures = network.platforms[link.to].departures
    for departure in departures[departures.partition_point(other => other.time < ready)..] {
      if departure.time >= end { break }
      @ride(network, departure, arrival)
    }
  }
}

fn Search.candidate_to(self, last: Size) -> Candidate {
  var hops = List<Hop>(), next: Size? = last
  while next is some(at) {
    hops.push(@arrivals[at].hop)
    next = @arrivals[at].after
  }

  Candidate { hops: hops.reversed(), arrives: @arrivals[last].time }
}
