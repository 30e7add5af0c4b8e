// How well a lineup could do at best, which lets the search skip most of them.
import ../team { Limit }
import ./choices { Caller, Choice, Rank, all_miss, flags_with, is_in_time, rank, systems_of }

// For each system, whether any of these can fix it.
pub fn fixable_by(listed: [Choice], limits: [Limit]) -> List<Bool> {
  systems_of(limits).map(system => listed.any(choice => choice.caller().can_fix(system)))
}

pub fn missed_by(caller: Caller, systems: [Size], rung_at: Int, limits: [Limit]) -> List<Size> {
  systems.filter(system => caller.misses(system, rung_at, limits))
}

// No third call could reach the system in time.
fn is_hopeless(system: Size, rung_at: Int, some_third_fixes: [Bool], limits: [Limit]) -> Bool {
  not is_in_time(system, rung_at, limits) or some_third_fixes.get(system) != true
}

// What's known of a third call before the second is chosen. Its gain is the most flags that it
// could clear, which it does if it's rung straight after the first.
pub type Prospect { third_nights: Size, load: Size, gain: Int }

pub fn Prospect.new(third: Choice, rung_at: Int, missed: [Size], limits: [Limit]) -> Prospect {
  caller = third.caller()
  gain = missed.count(system => not caller.misses(system, rung_at, limits))
  Prospect { third_nights: third.third_nights(), load: third.load(), gain }
}

// No third call is better than this in any respect.
pub fn best_of(prospects: [Prospect]) -> Prospect {
  claim every it in prospects {
    result.third_nights <= it.third_nights and result.load <= it.load and result.gain >= it.gain
  }

  Prospect {
    third_nights: prospects.map(it => it.third_nights).min() else 0,
    load: prospects.map(it => it.load).min() else 0,
    gain: prospects.map(it => it.gain).max() else 0,
  }
}

// A first and a second call, and what they leave for the third.
pub type Pair {
  pub readonly first: read Choice,
  pub readonly second: read Choice,
  third_rings_at: Int,
  // The systems that neither of the two reaches in time, and how many of those are hopeless.
  missed: List<Size>,
  hopeless: Int,
  // The two calls' totals, which are kept since every third call is added to them.
  third_nights: Int,
  load: Int,
}

pub fn Pair.new(
  first: Choice,
  second: Choice,
  missed_by_first: [Size],
  some_third_fixes: [Bool],
  limits: [Limit],
) -> Pair {
  missed = missed_by(second.caller(), missed_by_first, first.caller().wait, limits)
  third_rings_at = Int(first.caller().wait) + second.caller().wait
  Pair {
    first,
    second,
    third_rings_at,
    hopeless: missed.count(system => is_hopeless(system, third_rings_at, some_third_fixes, limits)),
    missed,
    third_nights: Int(first.third_nights()) + second.third_nights(),
    load: Int(first.load()) + second.load(),
  }
}

pub fn Pair.flags_left(self, third: Caller, limits: [Limit]) -> Int {
  @missed.count(system => third.misses(system, @third_rings_at, limits))
}

// There are two reasons why a lineup must have some flags. The hopeless systems stay flagged
// whoever comes third, and no third call clears more of the missed ones than its gain.
pub fn Pair.at_best(self, third: Prospect) -> Rank {
  Rank {
    third_nights: @third_nights + third.third_nights,
    flags: max(@hopeless, @missed.size - third.gain),
    load: @load + third.load,
    first_calls: @first.first_calls(),
  }
}

// The pair counts this lineup's flags rightly, and `at_best` errs only by having too few.
pub spec fn is_foreseen(third: Choice, pair: Pair, prospect: Prospect, limits: [Limit]) -> Bool {
  flags = flags_with(pair.first, pair.second, third, limits)
  at_best = pair.at_best(prospect)
  pair.flags_left(third.caller(), limits) == flags
    and at_best.flags <= flags
    and at_best == rank(pair.first, pair.second, third, at_best.flags)
}

// A lineup's real flags are never fewer than either of those two reasons gives.
pub proof fn never_fewer(
  first: Choice,
  second: Choice,
  third: Choice,
  systems: [Size],
  some_third_fixes: [Bool],
  limits: [Limit],
) {
  spec a = first.caller()
  spec b = second.caller()
  spec c = third.caller()

  require every system in systems {
    some_third_fixes.get(system) == true or not c.can_fix(system)
  }

  spec missed_by_first = missed_by(a, systems, 0, limits)
  spec missed = missed_by(b, missed_by_first, a.wait, limits)
  spec rung_at = a.wait + b.wait
  spec flags = systems.count(system => all_miss(a, b, c, system, limits))
  claim flags == missed.count(system => c.misses(system, rung_at, limits))
  claim flags >= missed.count(system => is_hopeless(system, rung_at, some_third_fixes, limits))
  claim flags >= missed.size - missed_by_first.count(system => not c.misses(system, a.wait, limits))

  if systems.size > 0 {
    never_fewer(first, second, third, systems[..systems.size - 1], some_third_fixes, limits)
  }
}
