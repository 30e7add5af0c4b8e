import ../duty { duties }
import ../fixtures { drawn_week, march }

// This model is written from the rules' words, and shares no helper with the code. It gives the
// minutes to each system's expert.
fn minutes_to_expert(called: [Person], system: System, day: Int) -> Int? {
  var minutes = 0
  for person in called {
    if person.knows.has(system.id) and not person.is_shadowing and not is_off(person, day) {
      return minutes
    }

    minutes += person.wait
  }

  none
}

fn is_off(person: Person, day: Int) -> Bool {
  person.leaves.any(leave => leave.first <= march(day) and march(day) <= leave.last)
}

// How many minutes over its limit each system is. Having no expert is later than any wait.
fn lateness(roster: Roster, called: [Person], day: Int) -> List<Int> {
  roster.systems.map(system => {
    special = if roster.night(march(day)).is_holiday { system.holiday_limit } else { none }
    max(0, (minutes_to_expert(called, system, day) else 9999) - (special else system.usual_limit))
  })
}

fn has_night(roster: Roster, person: Person, day: Int) -> Bool {
  roster.night(march(day)).order.people().has(person.id)
}

type Choice { rank: (Int, Int, Int), called: List<PersonId>, late: List<Int> }

fn best_choice(roster: Roster, duty: Duty, person: Person) -> Choice? {
  called = roster.called(roster.night(duty.date))
  before = lateness(roster, called, duty.date.day)
  others = called.filter(it => it.id != duty.person)
  var choices = List<Choice>()
  for rest in [others, others.reversed()] {
    for at in 0..=rest.size {
      order = rest[..at] + [person] + rest[at..]
      late = lateness(roster, order, duty.date.day)
      if [0, 1, 2].any(system => late[system] > before[system]) { continue }
      moved = others.count(other => order.find(other) != called.find(other))
      rank = (late.count(minutes => minutes > 0), moved, at)
      choices.push(Choice { rank, called: order.map(it => it.id), late })
    }
  }

  choices.min_by(choice => choice.rank)
}

type Row { called: List<PersonId>, clears: List<System>, left: List<System>, run: Int, nights: Int }

fn model(roster: Roster, duty: Duty) -> (List<Row>, List<RuledOut>) {
  day: Int = duty.date.day
  before = lateness(roster, roster.called(roster.night(duty.date)), day)
  var rows = List<(Int, Row)>(), rest = List<RuledOut>()
  for added, person in roster.people.filter(it => it.id != duty.person) {
    var first = day, last = day
    while has_night(roster, person, first - 1) { first -= 1 }
    while has_night(roster, person, last + 1) { last += 1 }
    (run, choice) = (last - first + 1, best_choice(roster, duty, person))
    reasons = [
      (has_night(roster, person, day), Obstacle.on_call),
      (person.is_shadowing, Obstacle.shadowing),
      (is_off(person, day), Obstacle.away),
      (run > roster.run_limit, Obstacle.long_run),
      (choice is none, Obstacle.harm),
    ]
    if reasons.first_where(reason => reason.0) is some(reason) {
      rest.push(RuledOut { person: person.id, obstacle: reason.1 })
    } else if choice is some(best) {
      nights =
        List.filled_by(31, at => at + 1).count(it => it == day or has_night(roster, person, it))
      var row = Row { called: best.called, clears: [], left: [], run, nights }
      for at, system in roster.systems {
        if best.late[at] > 0 {
          row.left.push(system)
        } else if before[at] > 0 {
          row.clears.push(system)
        }
      }

      rows.push((added, row))
    }
  }

  rows.sort_by(((added, row)) => (row.left.size, row.run, row.nights, added))
  (rows.map(it => it.1), rest)
}

test "the stand-ins, their orders and the reasons agree with a plain model" (seed: u32) {
  roster = drawn_week(seed)
  for duty in [27, 29, 31].flat_map(day => duties(roster, march(day))) {
    found = stand_ins(roster, duty, march(27))
    rows = found.map(it => Row {
      called: it.replacement.order.people(),
      clears: it.clears,
      left: it.flags_left,
      run: it.in_a_row,
      nights: it.in_month,
    })

    expect (rows, ruled_out(roster, duty)) == model(roster, duty)
    expect found.all(it => it.replacement.is_allowed(roster, march(27)))
    expect stand_ins(roster, duty, march(32)) == []
  }
}
