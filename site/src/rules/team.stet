// The people who take calls, and the systems that they look after.
import fields
import time { Date }

pub type PersonId = distinct Int
pub type SystemId = distinct Int

// A person or a system has this id until the roster gives it one.
pub const unsaved_id = 0

pub const shortest_wait = 1
pub const tightest_limit = 0

// No night lasts longer than a day, and so no wait or limit does.
pub const minutes_in_a_day = 1440

pub type Wait = Int where shortest_wait <= it <= minutes_in_a_day
pub type Limit = Int where tightest_limit <= it <= minutes_in_a_day

// The most nights in a row that anyone should have.
pub type RunLimit = Int where 1 <= it <= 14

// The nights that someone is away, by the dates that they start on. Both ends are included.
pub data Leave { first: Date, last: Date } where first <= last

pub data Person {
  key id: PersonId,
  name: Text,
  phone: Text = "",
  // How long the operator waits on this person before calling the next.
  wait: Wait,
  knows: List<SystemId> = [],
  is_shadowing: Bool = false,
  leaves: List<Leave> = [],
}

pub Person is fields.Fields

pub fn Person.is_away(self, date: Date) -> Bool {
  claim result == not every leave in @leaves { date < leave.first or leave.last < date }

  @leaves.any(leave => leave.first <= date and date <= leave.last)
}

pub fn Person.is_expert(self, system: SystemId) -> Bool { @knows.has(system) and not @is_shadowing }

pub fn Person.can_fix(self, system: SystemId, date: Date) -> Bool {
  @is_expert(system) and not @is_away(date)
}

// A limit is how soon the system needs an expert. One that's none is the same as the usual limit.
pub data System {
  key id: SystemId,
  name: Text,
  usual_limit: Limit,
  month_end_limit: Limit? = none,
  holiday_limit: Limit? = none,
}

pub System is fields.Fields

pub fn System.limit(self, has_month_end: Bool, is_holiday: Bool) -> Limit {
  claim if not has_month_end and not is_holiday { result == @usual_limit }

  // A marked night's limit is one that was entered for a mark that it has.
  claim if has_month_end or is_holiday {
    (has_month_end and result == (@month_end_limit else @usual_limit))
      or (is_holiday and result == (@holiday_limit else @usual_limit))
  }

  // When a night is both, neither kind relaxes what the other asks for.
  claim if has_month_end { result <= (@month_end_limit else @usual_limit) }
  claim if is_holiday { result <= (@holiday_limit else @usual_limit) }

  at_month_end = @month_end_limit else @usual_limit
  on_holiday = @holiday_limit else @usual_limit
  match (has_month_end, is_holiday) {
    (false, false) => @usual_limit
    (true, false) => at_month_end
    (false, true) => on_holiday
    (true, true) => min(at_month_end, on_holiday)
  }
}
