// Covers all of a month's absences on a copy of the roster, for the lead to accept or cancel.
import time { Date, YearMonth }
import ./absences { absences }
import ./cover { flagged }
import ./exchange { Duty }
import ./night { CallOrder, Night }
import ./offers { duties }
import ./replacement { is_safe_cover }
import ./roster { Roster, differs_only_in_calls, is_sound }
import ./stand_ins { stand_ins }
import ./tally { dates_of }
import ./team { PersonId, System }

// An absence with no stand-in is uncovered.
pub data Step { key absence: Duty, stand_in: PersonId? }

pub type Plan {
  pub readonly month: YearMonth,
  pub readonly steps: List<Step>,
  pub readonly before: Roster,
  after: Roster,
  tonight: Date,
}

pub fn Plan.new(roster: Roster, month: YearMonth, tonight: Date) -> Plan {
  var after = copy roster, steps = List<Step>()
  for absence in absences(roster, month, tonight) {
    stand_in = give_first_stand_in(edit after, absence, tonight)
    steps.push(Step { absence, stand_in })
  }

  Plan { month, steps, before: roster, after, tonight }
}

fn give_first_stand_in(edit roster: Roster, absence: Duty, tonight: Date) -> PersonId? {
  // An earlier step may have moved the person to another place.
  duty = duties(roster, absence.date).first_where(it => it.person == absence.person)
    else panic("no step takes anyone else off a night")
  best = try stand_ins(roster, duty, tonight).first()
  if not best.replacement.make(edit roster, tonight) { panic("a listed stand-in is allowed") }
  best.replacement.stand_in
}

pub fn Plan.covered(self) -> Int { @steps.count(step => step.stand_in is not none) }

pub data PlannedNight { date: Date, steps: List<Step>, order: CallOrder, flags: List<System> }

// This is what the lead is shown: each night that has an absence, as it would end up.
pub fn Plan.nights(self) -> List<PlannedNight> {
  dates = dates_of(@month).filter(date => @steps.any(step => step.absence.date == date))
  dates.map(date => PlannedNight {
    date,
    steps: @steps.filter(step => step.absence.date == date),
    order: @after.night(date).order,
    flags: flagged(@after, date, @after.night(date)),
  })
}

pub fn Plan.accept(self, edit roster: Roster, tonight: Date) -> Bool {
  if roster != @before or tonight != @tonight { return false }
  roster = @after
  true
}
