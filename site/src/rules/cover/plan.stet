// Covers all of a month's absences on a copy of the roster, for the lead to accept or cancel.
import time { Date, YearMonth }
import ../duty { Duty, duties }
import ../flags { flagged }
import ../months { dates_of }
import ../night { CallOrder, Night }
import ../roster { Roster, differs_only_in_calls, is_sound, works }
import ../safety { is_safe_change, one_more_change }
import ../team { PersonId, System }
import ./absences { absences }
import ./stand_ins { stand_ins }

// An absence with no stand-in is uncovered.
pub data Step { key absence: Duty, stand_in: PersonId? }

// Only a night that has a step has changed. Just those who are covered have left it, and just their
// stand-ins have joined it.
spec fn are_steps_between(steps: [Step], before: Roster, after: Roster) -> Bool {
  every date: Date {
    after.night(date) == before.night(date) or any step in steps { step.absence.date == date }
  }
    and every date: Date {
      every id: PersonId {
        joins = any step in steps { step.absence.date == date and step.stand_in == id }
        leaves = any step in steps {
          step.absence.date == date and step.absence.person == id and step.stand_in is not none
        }

        works(after, id, date) == (joins or (works(before, id, date) and not leaves))
      }
    }
}

pub type Plan {
  pub readonly month: YearMonth,
  pub readonly steps: List<Step>,
  pub readonly before: Roster,
  after: Roster,
  tonight: Date,
}
  claim is_safe_change(@after, @before, @tonight)
  claim if is_sound(@before) { is_sound(@after) }
  claim are_steps_between(@steps, @before, @after)
  claim every step in @steps { step.absence.date.year_month() == @month }

pub fn Plan.new(roster: Roster, month: YearMonth, tonight: Date) -> Plan {
  claim identical(result.before, roster) and result.tonight == tonight
  claim result.steps.map(step => step.absence) == absences(roster, month, tonight)

  var after = copy roster, steps = List<Step>()
  for at, absence in absences(roster, month, tonight) {
    // The steps so far add up to cover that's safe.
    invariant is_safe_change(after, roster, tonight)
    invariant if is_sound(roster) { is_sound(after) }
    invariant are_steps_between(steps, roster, after)
    invariant steps.map(step => step.absence) == absences(roster, month, tonight)[..at]

    // A stand-in isn't away, so no later step takes them off again.
    invariant every step in steps {
      if step.stand_in is some(id) {
        roster.person(id) is some(person) and not person.is_away(step.absence.date)
      }
    }

    spec earlier = after
    stand_in = give_first_stand_in(edit after, absence, tonight)

    // This step moves just its own two people, and the absent one is no earlier step's stand-in.
    prove are_steps_between([Step { absence, stand_in }], earlier, after)
    prove every step in steps {
      step.absence.date != absence.date or step.stand_in != absence.person
    }

    steps.push(Step { absence, stand_in })
    proof one_more_change(roster, earlier, after, tonight)
  }

  Plan { month, steps, before: roster, after, tonight }
}

fn give_first_stand_in(edit roster: Roster, absence: Duty, tonight: Date) -> PersonId? {
  claim is_safe_change(roster, old roster, tonight)
  claim if is_sound(old roster) { is_sound(roster) }
  claim are_steps_between([Step { absence, stand_in: result }], old roster, roster)
  claim if result is some(id) { not works(old roster, id, absence.date) }

  // An earlier step may have moved the person to another place.
  duty = duties(roster, absence.date).first_where(it => it.person == absence.person)
    else panic("no step takes anyone else off a night")
  best = try stand_ins(roster, duty, tonight).first()
  if not best.replacement.make(edit roster, tonight) { panic("a listed stand-in is allowed") }
  best.replacement.stand_in
}

pub fn Plan.covered(self) -> Int { @steps.count(step => step.stand_in is not none) }

pub data PlannedNight { date: Date, steps: List<Step>, order: CallOrder, flags: List<System> }

// Each night that's shown has the call order and the flags that are shown, and nothing else
// differs.
spec fn is_shown_by(nights: [PlannedNight], before: Roster, after: Roster) -> Bool {
  after == Roster { ..before, nights: after.nights }
    and every shown in nights {
      after.night(shown.date) == Night { ..before.night(shown.date), order: shown.order }
        and flagged(after, shown.date, after.night(shown.date)) == shown.flags
    }
    and every date: Date {
      after.night(date) == before.night(date) or any shown in nights { shown.date == date }
    }
}

// This is what the lead is shown: each night that has an absence, as it would end up.
pub fn Plan.nights(self) -> List<PlannedNight> {
  claim is_shown_by(result, @before, @after)
  claim every step: Step {
    @steps.has(step)
      == any shown in result { shown.date == step.absence.date and shown.steps.has(step) }
  }

  dates = dates_of(@month).filter(date => @steps.any(step => step.absence.date == date))
  prove every step in @steps { dates.has(step.absence.date) } by {
    prove dates_of(@month)[step.absence.date.day - 1] == step.absence.date
  }

  nights = dates.map(date => PlannedNight {
    date,
    steps: @steps.filter(step => step.absence.date == date),
    order: @after.night(date).order,
    flags: flagged(@after, date, @after.night(date)),
  })

  prove every at, date in dates { nights[at].date == date }
  prove every step in @steps {
    any shown in nights { shown.date == step.absence.date }
  }

  nights
}

pub fn Plan.accept(self, edit roster: Roster, tonight: Date) -> Bool {
  claim result == (old roster == @before and tonight == @tonight)
  claim if result {
    is_shown_by(@nights(), old roster, roster)
  } else {
    identical(roster, old roster)
  }

  claim if result { are_steps_between(@steps, old roster, roster) }
  claim is_safe_change(roster, old roster, tonight)
  claim if is_sound(old roster) { is_sound(roster) }

  if roster != @before or tonight != @tonight { return false }
  proof one_more_change(roster, @before, @after, tonight)
  roster = @after
  true
}
