// Walks down a night's call order, to find how long a system goes without an expert.
import time { Date }
import ./team { Limit, Person, PersonId, SystemId }

// The first expert in a call order, and the calls and minutes that pass before their phone rings.
pub data Reach { expert: PersonId, unanswered: Size, minutes: Int }

pub fn first_expert(called: [Person], system: SystemId, date: Date) -> Reach? {
  claim (result is none) == called.all(person => not person.can_fix(system, date))
  claim if result is some(reach) {
    reach.unanswered < called.size and called[reach.unanswered].id == reach.expert
  }

  // Nobody who could fix it is passed over, and everyone who is passed over gets their full wait.
  claim if result is some(reach) {
    before = called[..reach.unanswered]
    before.all(person => not person.can_fix(system, date))
      and reach.minutes == before.sum(person => person.wait)
  }

  // The expert knows the system, and is never a shadowing trainee or someone who's away.
  claim if result is some(reach) {
    expert = called[reach.unanswered]
    expert.knows.has(system)
      and not expert.is_shadowing
      and expert.leaves.all(leave => date < leave.first or leave.last < date)
  }

  unanswered = try called.find_where(person => person.can_fix(system, date))
  minutes = called[..unanswered].sum(person => person.wait)
  Reach { expert: called[unanswered].id, unanswered, minutes }
}

pub type Verdict = in_time | late | no_expert

// How one system fares on one night.
pub data Outcome { reach: Reach?, limit: Limit }

pub fn Outcome.verdict(self) -> Verdict {
  claim (result == :no_expert) == (@reach is none)
  claim (result == :late) == (@reach is some(found) and found.minutes > @limit)

  reach = @reach else return :no_expert
  if reach.minutes <= @limit { :in_time } else { :late }
}

pub fn Outcome.is_flagged(self) -> Bool {
  claim result == not (@reach is some(reach) and reach.minutes <= @limit)

  @verdict() != :in_time
}

// Spare time may be given up, but a flagged system may not wait any longer than it did.
pub fn Outcome.is_no_worse_than(self, before: Outcome) -> Bool {
  if not @is_flagged() { return true }
  earlier = before.reach else return true
  @reach is some(reach) and reach.minutes <= earlier.minutes
}
