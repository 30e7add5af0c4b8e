// The walk down one night's call order, drawn to scale for each system.
import icons { Icon }
import time { Date }
import ../rules/escalation { Outcome }
import ../rules/flags
import ../rules/team { Person, System }
import ../state/store
import ./words

fn span_of(called: [Person]) -> Int { called.sum(person => person.wait) }

// Where a time falls on a line that's as long as all the night's waits together.
fn percent(minutes: Int, span: Int) -> F64 { 100.0 * F64(min(minutes, span)) / F64(span) }

pub view Ladder(date: Date, systems: [System]) {
  live called = store.current.called(store.current.night(date))

  if @called.is_empty() {
    <p class="alert danger">"Nobody is on call, so no system has an expert."</p>
    return
  }

  <Callers called={@called} span={span_of(@called)}/>
  <Rungs date={date} systems={systems}/>
  <p class="legend">
    <span><i class="allowed"></i>"Within the limit"</span>
    <span><i class="waited"></i>"Wait for the first expert"</span>
  </p>
}

pub view Rungs(date: Date, systems: [System]) {
  live night = store.current.night(date)
  live span = span_of(store.current.called(@night))

  <ul class="ladder">
    for system in systems {
      <Rung
        name={system.name}
        outcome={flags.outcome(store.current, system, date, @night)}
        span={@span}
      />
    }
  </ul>
}

// Each has a row of their own, since a short wait's bar has no room for a label.
view Callers(called: [Person], span: Int) {
  <ol class="callers">
    for at, person in called {
      rings_at = called[..at].sum(earlier => earlier.wait)
      start = percent(rings_at, span)
      <li>
        <span style.width="{start}%"></span>
        <p><b>{words.short_name(person, store.current)}</b>" "<small>"at {rings_at} min"</small></p>
        <i style.inset-inline-start="{start}%" style.width="{percent(person.wait, span)}%"></i>
      </li>
    }
  </ol>
}

view Rung(name: Str, outcome: Outcome, span: Int) {
  <li data-verdict={outcome.verdict()} class.flagged={outcome.is_flagged()}>
    <b class="system">
      <Icon name={if outcome.is_flagged() { icons.flag } else { icons.check }}/>{name}
    </b>
    <span class="reach">{words.reach(outcome, store.current)}</span>
    <span class="verdict">{words.verdict(outcome)}</span>
    <div
      class="track"
      role="img"
      aria-label="The limit is {outcome.limit} min"
      data-tip="The limit is {outcome.limit} min"
    >
      <i
        class="allowed"
        class.beyond={outcome.limit > span}
        style.width="{percent(outcome.limit, span)}%"
      ></i>
      <i class="waited" style.width="{percent(outcome.reach?.minutes else span, span)}%"></i>
    </div>
  </li>
}
