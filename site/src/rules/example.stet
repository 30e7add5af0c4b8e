// A made-up team for the first visit, with a few troubled nights close at hand.
import time { Date }
import ./months { dates_of }
import ./night { Place }
import ./roster { Roster }
import ./team { Leave, Person, PersonId, System, SystemId, Wait }

const pix = SystemId(11)
const cards = SystemId(12)
const fraud = SystemId(13)
const ledger = SystemId(14)
const atms = SystemId(15)
const boletos = SystemId(16)

const systems: List<System> = [
  System { id: pix, name: "Pix", usual_limit: 5, holiday_limit: 0 },
  System { id: cards, name: "Cards", usual_limit: 10 },
  System { id: fraud, name: "Fraud screening", usual_limit: 20 },
  System { id: ledger, name: "Core ledger", usual_limit: 30, month_end_limit: 5 },
  System { id: atms, name: "ATM network", usual_limit: 30, holiday_limit: 10 },
  System { id: boletos, name: "Boletos", usual_limit: 30, month_end_limit: 10, holiday_limit: 45 },
]

// The crews take turns, and each lists its people's ids in call order.
const crews: List<List<Int>> = [[1, 2, 3], [4, 5, 6], [7, 8, 9], [1, 3, 6], [4, 5, 2], [8, 7, 9]]

fn person(id: Int, name: Str, wait: Wait, knows: [SystemId]) -> Person {
  Person { id: PersonId(id), name, phone: "(11) 90000-01{id.zero_pad(2)}", wait, knows }
}

fn people(tonight: Date) -> List<Person> {
  leave = Leave { first: later(tonight, 10), last: later(tonight, 12) }
  [
    person(1, "Ana Ribeiro", 5, [pix, cards]),
    person(2, "Bruno Tanaka", 10, [ledger, boletos]),
    person(3, "Camila Souza", 10, [cards, fraud, atms]),
    Person { ..person(4, "Diego Almeida", 10, [pix, fraud]), leaves: [leave] },
    person(5, "Elisa Nogueira", 10, [cards, atms]),
    person(6, "Fábio Menezes", 15, [ledger, atms, boletos]),
    person(7, "Gabriela Lima", 5, [pix, ledger, boletos]),
    person(8, "Heitor Campos", 10, [pix, cards, fraud, atms]),
    person(9, "Iara Pereira", 15, [fraud, ledger, atms, boletos]),
    Person { ..person(10, "João Batista", 10, [pix, cards]), is_shadowing: true },
  ]
}

fn later(date: Date, days: Int) -> Date {
  date.plus_days(days) else panic("the clock is at the end of the calendar")
}

fn set_crew(edit roster: Roster, date: Date, crew: [Int]) {
  for at, id in crew { roster.assign(date, Place.all[at], PersonId(id)) }
}

pub fn example_roster(tonight: Date) -> Roster {
  var roster = Roster { people: people(tonight), systems, next_id: 17, is_example: true }
  for month in tonight.year_month().through(later(tonight, 17).year_month()) {
    for date in dates_of(month) {
      set_crew(edit roster, date, crews[time.days_between(tonight, date).floor_mod(crews.size)])
      if date.day >= month.last_day().day - 1 {
        roster.change_night(date, night => night.has_month_end = true)
      }
    }
  }

  set_crew(edit roster, tonight, [10, 1, 2])
  set_crew(edit roster, later(tonight, 4), [2, 5, 4])
  set_crew(edit roster, later(tonight, 14), [7, 8, 10])
  roster.change_night(later(tonight, 17), night => night.is_holiday = true)
  roster
}
