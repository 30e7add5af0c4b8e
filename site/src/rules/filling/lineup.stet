// Finds the best three callers for a night, out of every choice and order.
import ../team { Limit }
import ./bounds { Pair, Prospect, best_of, fixable_by, is_foreseen, missed_by, never_fewer }
import ./choices { Choice, Choices, Rank, flags_with, rank, systems_of }

pub data Lineup { first: Choice, second: Choice, third: Choice, rank: Rank }

fn beats(found: Rank, best: Lineup?) -> Bool { best is not some(lineup) or found < lineup.rank }

spec fn are_different(first: Choice, second: Choice, third: Choice) -> Bool {
  not (second.is_same_person(first) or third.is_same_person(first) or third.is_same_person(second))
}

// These three can't be called together, or would do no better than `best`.
pub spec fn is_no_better(
  first: Choice,
  second: Choice,
  third: Choice,
  limits: [Limit],
  best: Lineup?,
) -> Bool {
  not are_different(first, second, third)
    or not beats(rank(first, second, third, flags_with(first, second, third, limits)), best)
}

// No lineup that begins with this first call would do better.
spec fn is_unbeaten_by(first: Choice, best: Lineup?, choices: Choices) -> Bool {
  every second in choices.seconds {
    every third in choices.thirds { is_no_better(first, second, third, choices.limits, best) }
  }
}

pub spec fn is_unbeaten(best: Lineup?, choices: Choices) -> Bool {
  every first in choices.firsts { is_unbeaten_by(first, best, choices) }
}

pub spec fn is_taken_from(best: Lineup?, choices: Choices) -> Bool {
  best is not some(it)
    or (choices.firsts.has(it.first)
      and choices.seconds.has(it.second)
      and choices.thirds.has(it.third)
      and are_different(it.first, it.second, it.third)
      and it.rank == rank(
        it.first,
        it.second,
        it.third,
        flags_with(it.first, it.second, it.third, choices.limits),
      ))
}

// It's still one of the lineups on offer, and it's no worse than it was.
spec fn is_improved(now: Lineup?, before: Lineup?, choices: Choices) -> Bool {
  is_taken_from(now, choices) and (before is not some(earlier) or not beats(earlier.rank, now))
}

// Takes one choice from each list, and of lineups that are as good, the earliest. It skips those
// that couldn't beat the best so far, so it's quickest if each list begins with its lightest loads.
pub fn best_lineup(choices: Choices) -> Lineup? {
  claim is_taken_from(result, choices)
  claim is_unbeaten(result, choices)

  some_third_fixes = fixable_by(choices.thirds, choices.limits)
  var best: Lineup? = none
  for first in choices.firsts { try_seconds(edit best, first, some_third_fixes, choices) }

  best
}

// Improves on `best`, if any lineup with this first call can.
fn try_seconds(edit best: Lineup?, first: Choice, some_third_fixes: [Bool], choices: Choices) {
  proved require choices.firsts.has(first) and is_taken_from(best, choices)
  proved require some_third_fixes == fixable_by(choices.thirds, choices.limits)
  claim is_improved(best, old best, choices) and is_unbeaten_by(first, best, choices)

  limits = choices.limits
  missed_by_first = missed_by(first.caller(), systems_of(limits), 0, limits)
  prospects =
    choices.thirds.map(third => Prospect(third, first.caller().wait, missed_by_first, limits))
  best_prospect = best_of(prospects)
  for at, second in choices.seconds {
    invariant is_improved(best, old best, choices)
    invariant every earlier in choices.seconds[..at] {
      every third in choices.thirds { is_no_better(first, earlier, third, limits, best) }
    }

    if second.is_same_person(first) { continue }
    pair = Pair(first, second, missed_by_first, some_third_fixes, limits)
    prove every k, third in choices.thirds { is_foreseen(third, pair, prospects[k], limits) } by {
      never_fewer(first, second, third, systems_of(limits), some_third_fixes, limits)
    }

    // If the best prospect can't help this pair, no third call can.
    if beats(pair.at_best(best_prospect), best) { try_thirds(edit best, pair, prospects, choices) }
  }
}

// Improves on `best`, if any lineup with this first and second call can.
fn try_thirds(edit best: Lineup?, pair: Pair, prospects: [Prospect], choices: Choices) {
  proved require choices.firsts.has(pair.first) and choices.seconds.has(pair.second)
  proved require not pair.second.is_same_person(pair.first) and is_taken_from(best, choices)
  proved require prospects.size == choices.thirds.size and every at, third in choices.thirds {
    is_foreseen(third, pair, prospects[at], choices.limits)
  }

  claim is_improved(best, old best, choices)
  claim every third in choices.thirds {
    is_no_better(pair.first, pair.second, third, choices.limits, best)
  }

  for at, third in choices.thirds {
    invariant every earlier in choices.thirds[..at] {
      is_no_better(pair.first, pair.second, earlier, choices.limits, best)
    }

    // Counting the flags is the slow part, so it's only done for a lineup that might be better.
    if not beats(pair.at_best(prospects[at]), best) { continue }
    if third.is_same_person(pair.first) or third.is_same_person(pair.second) { continue }
    found = rank(pair.first, pair.second, third, pair.flags_left(third.caller(), choices.limits))
    if beats(found, best) {
      best = Lineup { first: pair.first, second: pair.second, third, rank: found }
    }
  }
}
