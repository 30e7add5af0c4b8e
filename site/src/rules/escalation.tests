import ./fixtures { ana, bruno, carla, davi, january, pix, trainee }
import ./team { Leave }

fn reach_pix(called: [Person]) -> Reach? { first_expert(called, pix.id, january(8)) }

test "an expert on first call is reached at once" {
  expect reach_pix([ana, davi]) == Reach { expert: ana.id, unanswered: 0, minutes: 0 }
}

test "everyone before the expert gets their full wait" {
  expect reach_pix([bruno, carla, ana]) == Reach { expert: ana.id, unanswered: 2, minutes: 31 }
}

test "a shadowing trainee takes time, and is never the expert" {
  expect reach_pix([trainee, ana]) == Reach { expert: ana.id, unanswered: 1, minutes: 1 }
  expect reach_pix([trainee, bruno]) is none
}

test "someone who's away is an unanswered call" {
  away = Person { ..ana, leaves: [Leave { first: january(8), last: january(8) }] }
  expect reach_pix([away, davi]) == Reach { expert: davi.id, unanswered: 1, minutes: 5 }
}

test "an expert who's reached just at the limit is in time" {
  reach = reach_pix([bruno, ana])
  expect Outcome { reach, limit: 11 }.verdict() == :in_time
  expect Outcome { reach, limit: 10 }.verdict() == :late
  expect Outcome { reach: reach_pix([]), limit: 1440 }.verdict() == :no_expert
}
