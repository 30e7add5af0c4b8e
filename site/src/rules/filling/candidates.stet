// Who filling could add to a night, and what the night would ask of each of them.
import time { Date }
import ../night { CallOrder }
import ../roster { Roster, works }
import ../runs { makes_three_in_a_row, nights_in_a_row, run_through, works_after }
import ../tally { tally }
import ../team { Person, PersonId }
import ./choices { Caller, Candidate }

// A night that's next to another of the same person's weighs this many nights more.
const back_to_back_weight = 3

pub spec fn is_available(people: [Person], id: PersonId, date: Date) -> Bool {
  any person in people {
    person.id == id and not person.is_shadowing and not person.is_away(date)
  }
}

// Giving them the night would keep them within the limit, and wouldn't make a third in a row.
pub spec fn is_rested(roster: Roster, id: PersonId, date: Date) -> Bool {
  is_next_to_another = works_after(roster, id, date, -1) or works_after(roster, id, date, 1)
  not makes_three_in_a_row(roster, id, date) and (roster.run_limit > 1 or not is_next_to_another)
}

// They could all be added to the night, and include everyone who's free and rested.
pub spec fn are_candidates(free: [Candidate], roster: Roster, date: Date) -> Bool {
  every it in free {
    is_available(roster.people, it.id, date)
      and not works(roster, it.id, date)
      and run_through(roster, it.id, date).nights() <= roster.run_limit
      and it.is_third_night == makes_three_in_a_row(roster, it.id, date)
      and it.caller == caller_for(roster, it.id, date)
  }
    and every id: PersonId {
      if is_available(roster.people, id, date)
          and is_rested(roster, id, date)
          and not works(roster, id, date) {
        any it in free { it.id == id }
      }
    }
}

// Trainees are left for the lead to place, since she knows whom they should shadow.
fn is_free(person: Person, order: CallOrder, date: Date) -> Bool {
  not person.is_shadowing and not person.is_away(date) and not order.has(person.id)
}

pub fn candidates(roster: Roster, date: Date) -> List<Candidate> {
  claim are_candidates(result, roster, date)

  order = roster.night(date).order
  roster.people.filter_map(person => {
    if not is_free(person, order, date) { return none }
    in_a_row = nights_in_a_row(roster, person.id, date)
    if in_a_row > roster.run_limit { return none }
    so_far = tally(roster, person.id, date.year_month())
    Candidate {
      id: person.id,
      caller: caller_for(roster, person.id, date),
      is_third_night: in_a_row >= 3,
      load: so_far.nights + (in_a_row - 1) * back_to_back_weight,
      first_calls: so_far.first,
    }
  })
}

// Whether someone would be a candidate, but for the limit on nights in a row.
pub fn is_anyone_held_back(roster: Roster, date: Date) -> Bool {
  order = roster.night(date).order
  roster.people.any(person => {
    is_free(person, order, date) and nights_in_a_row(roster, person.id, date) > roster.run_limit
  })
}

pub fn caller_for(roster: Roster, holder: PersonId?, date: Date) -> Caller {
  id = holder else return Caller {}
  person = roster.person_or_leaver(id) else return Caller {}
  Caller { wait: person.wait, fixes: roster.systems.map(it => person.can_fix(it.id, date)) }
}
