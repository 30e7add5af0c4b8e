import ../state/selection
import ./calendar { Calendar }
import ./coverage { Coverage }
import ./month_heading { MonthHeading }
import ./night_panel { NightPanel }

pub view RosterScreen() {
  <div class="roster">
    <section>
      <MonthHeading/>
      <Calendar/>
    </section>
    <NightPanel date={selection.date}/>
    <Coverage/>
  </div>
}
