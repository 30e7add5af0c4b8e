// Finds the best three callers for a night, out of every choice and order.
import ../team { Limit, PersonId }

// A system, by its position in the roster, and how soon it needs an expert on this night.
pub data Need { system: Size, limit: Limit }

// Someone who could hold a place. An empty place is a caller with no id, who takes no time.
pub data Caller {
  id: PersonId?,
  wait: Size = 0,
  // For each system, whether they can fix it on this night.
  fixes: List<Bool> = [],
  // These three are only set for someone whom filling would add.
  is_third_night: Bool = false,
  load: Size = 0,
  first_calls: Int = 0,
}

fn Caller.can_fix(self, system: Size) -> Bool { system < @fixes.size and @fixes[system] }

pub fn Caller.misses(self, need: Need, rung_at: Int) -> Bool {
  rung_at > need.limit or not @can_fix(need.system)
}

fn Caller.is_same_person(self, other: Caller) -> Bool { @id is not none and @id == other.id }

// Lower is better, and an earlier field outweighs the later ones.
pub data Rank { third_nights: Int, flags: Int, load: Int, first_calls: Int }
pub Rank is Ordered

fn rank(first: Caller, second: Caller, third: Caller, flags: Int) -> Rank {
  Rank {
    third_nights: Int(first.is_third_night)
      + Int(second.is_third_night)
      + Int(third.is_third_night),
    flags,
    load: Int(first.load) + second.load + third.load,
    first_calls: first.first_calls,
  }
}

pub data Lineup { first: Caller, second: Caller, third: Caller, rank: Rank }

fn Rank.beats(self, best: Lineup?) -> Bool { best is not some(lineup) or self < lineup.rank }

pub spec fn flags_with(first: Caller, second: Caller, third: Caller, needs: [Need]) -> Int {
  needs.count(need => {
    first.misses(need, 0)
      and second.misses(need, first.wait)
      and third.misses(need, first.wait + second.wait)
  })
}

pub spec fn are_different(first: Caller, second: Caller, third: Caller) -> Bool {
  not (second.is_same_person(first) or third.is_same_person(first) or third.is_same_person(second))
}

// These three can't be called together, or would do no better than `best`.
pub spec fn is_no_better(
  first: Caller,
  second: Caller,
  third: Caller,
  needs: [Need],
  best: Lineup?,
) -> Bool {
  not are_different(first, second, third)
    or not rank(first, second, third, flags_with(first, second, third, needs)).beats(best)
}

pub spec fn is_unbeaten(
  best: Lineup?,
  firsts: [Caller],
  seconds: [Caller],
  thirds: [Caller],
  needs: [Need],
) -> Bool {
  every first in firsts {
    every second in seconds {
      every third in thirds { is_no_better(first, second, third, needs, best) }
    }
  }
}

pub spec fn is_taken_from(
  best: Lineup?,
  firsts: [Caller],
  seconds: [Caller],
  thirds: [Caller],
  needs: [Need],
) -> Bool {
  best is not some(it)
    or (firsts.has(it.first)
      and seconds.has(it.second)
      and thirds.has(it.third)
      and are_different(it.first, it.second, it.third)
      and it.rank
        == rank(it.first, it.second, it.third, flags_with(it.first, it.second, it.third, needs)))
}

// A made-up third call, with all the skills of the real ones and the lightest of their loads.
fn ideal(thirds: [Caller], systems: Size) -> Caller {
  claim every third in thirds {
    result.load <= third.load and (third.is_third_night or not result.is_third_night)
  }

  claim every third in thirds {
    every system in 0..systems {
      if third.can_fix(system) { result.can_fix(system) }
    }
  }

  Caller {
    id: none,
    fixes: List.filled_by(systems, system => thirds.any(third => third.can_fix(system))),
    is_third_night: thirds.all(third => third.is_third_night),
    load: thirds.map(third => third.load).min() else 0,
  }
}

// Takes one caller from each list, and of lineups that are as good, the earliest. It skips those
// that couldn't beat the best so far, so it's quickest if each list begins with its lightest loads.
pub fn best_lineup(
  firsts: [Caller],
  seconds: [Caller],
  thirds: [Caller],
  needs: [Need],
) -> Lineup? {
  proved require every need in needs { need.system < needs.size }
  claim is_taken_from(result, firsts, seconds, thirds, needs)
  claim is_unbeaten(result, firsts, seconds, thirds, needs)

  ideal_third = ideal(thirds, needs.size)
  var best: Lineup? = none
  for i, first in firsts {
    invariant is_taken_from(best, firsts, seconds, thirds, needs)
    invariant is_unbeaten(best, firsts[..i], seconds, thirds, needs)

    spec before_first = best
    missed_by_first = needs.filter(need => first.misses(need, 0))

    // The most flags that each third call could clear, whoever comes second.
    gains = thirds.map(third => missed_by_first.count(need => not third.misses(need, first.wait)))
    best_gain = gains.max() else 0
    for j, second in seconds {
      invariant is_taken_from(best, firsts, seconds, thirds, needs)
        and is_as_good(best, before_first)
      invariant is_unbeaten(best, [first], seconds[..j], thirds, needs)

      spec before_second = best
      if second.is_same_person(first) { continue }
      missed = missed_by_first.filter(need => second.misses(need, first.wait))
      rung_at = Int(first.wait) + second.wait

      // These stay flagged, whoever comes third.
      hopeless = missed.count(need => ideal_third.misses(need, rung_at))
      prove every k, c in thirds {
        flags_with(first, second, c, needs) >= max(hopeless, missed.size - gains[k])
      } by {
        bounds(first, second, c, ideal_third, needs)
      }

      at_best = rank(first, second, ideal_third, max(hopeless, missed.size - best_gain))
      if not at_best.beats(best) { continue }
      for k, third in thirds {
        invariant is_taken_from(best, firsts, seconds, thirds, needs)
          and is_as_good(best, before_second)
        invariant every c in thirds[..k] { is_no_better(first, second, c, needs, best) }

        fewest_flags = max(hopeless, missed.size - gains[k])
        if not rank(first, second, third, fewest_flags).beats(best) { continue }
        if third.is_same_person(first) or third.is_same_person(second) { continue }
        found = rank(first, second, third, missed.count(need => third.misses(need, rung_at)))
        proof bounds(first, second, third, ideal_third, needs)
        if found.beats(best) { best = Lineup { first, second, third, rank: found } }
      }
    }
  }

  best
}

spec fn is_as_good(now: Lineup?, before: Lineup?) -> Bool {
  before is not some(earlier) or not earlier.rank.beats(now)
}

// The search skips a lineup by these two figures, and its real flags are never fewer.
proof fn bounds(first: Caller, second: Caller, third: Caller, ideal: Caller, needs: [Need]) {
  require every need in needs {
    if third.can_fix(need.system) { ideal.can_fix(need.system) }
  }

  spec missed_by_first = needs.filter(need => first.misses(need, 0))
  spec missed = missed_by_first.filter(need => second.misses(need, first.wait))
  spec flags = flags_with(first, second, third, needs)
  claim flags == missed.count(need => third.misses(need, first.wait + second.wait))
  claim flags >= missed.count(need => ideal.misses(need, first.wait + second.wait))
  claim flags >= missed.size - missed_by_first.count(need => not third.misses(need, first.wait))

  if needs.size > 0 { bounds(first, second, third, ideal, needs[..needs.size - 1]) }
}
