// An on-call roster that checks how long each system would wait for an expert.
import icons { Icon }
import ./views/calendar { Calendar }
import ./views/month_heading { MonthHeading }

view Page() {
  <div>
    <header class="top-bar dark">
      <h1><Icon name={icons.moon_star}/>"Overnight Escalation Roster"</h1>
    </header>
    <main>
      <MonthHeading/>
      <Calendar/>
    </main>
  </div>
}
