// The lemmas that the proof of `join` uses.
part of stretches

proof fn through_trains_are_right(
  today: Timetable,
  legs: [Leg],
  next: Leg,
  tolerance: Minutes,
  choice: Choice,
  arriving: [Match],
  leaving: [Match],
  trains: [Match],
) {
  require legs.size > 0 and are_all_trains_for(today, legs, tolerance, choice, arriving)
  require are_all_trains_for(today, [next], tolerance, choice, leaving)
  require are_through_trains(arriving, leaving, trains)
  claim are_all_trains_for(today, legs + [next], tolerance, choice, trains)
  claim every train in trains { is_train_for(today, legs + [next], tolerance, train) }

  one_more_trip(today, legs, next, tolerance, choice)
  prove every train: Match {
    leaving.has(train) == can_take(today, next, tolerance, choice, train)
  }

  prove every first in arriving {
    every second in leaving {
      every train in trains {
        if runs_on_as(first, second, train) {
          goes_all_the_way(today, legs + [next], tolerance, train)
        }
      }
    }
  } by {
    through_train_goes_all_the_way(today, legs, next, tolerance, first, second, train)
  }
}

proof fn through_train_goes_all_the_way(
  today: Timetable,
  legs: [Leg],
  next: Leg,
  tolerance: Minutes,
  arriving: Match,
  leaving: Match,
  train: Match,
) {
  require goes_all_the_way(today, legs, tolerance, arriving)
  require goes_all_the_way(today, [next], tolerance, leaving)
  require runs_on_as(arriving, leaving, train)
  claim goes_all_the_way(today, legs + [next], tolerance, train)

  matching.joined_rides_serve_whole_trip(
    today,
    matching.whole_trip(legs[0], legs[legs.size - 1]),
    next,
    tolerance,
  )

  prove every ride in rides_of(train) { is_through_ride(arriving, leaving, ride) }
  prove every ride in rides_of(leaving) { matching.serves(today, next, tolerance, ride) }
}

proof fn one_more_trip(
  today: Timetable,
  legs: [Leg],
  next: Leg,
  tolerance: Minutes,
  choice: Choice,
) {
  require legs.size > 0
  claim every train: Match {
    makes_trips(today, legs + [next], tolerance, choice, train) == any arriving: Match {
      makes_trips(today, legs, tolerance, choice, arriving) and any leaving: Match {
        can_take(today, next, tolerance, choice, leaving) and runs_on_as(arriving, leaving, train)
      }
    }
  }
}
