// Shows the plan for a month's absences, before anything is changed.
import fields
import extra/data_table
import widgets/dialog
import widgets/toasts
import ../rules/cover/plan { Plan, Step }
import ../rules/roster { Roster }
import ../state/selection
import ../state/store
import ../state/timed_edits
import ./tables { every_row }
import ./words

var shown: Plan? = none

pub view PlanButton() {
  <button class="small" on.click={@shown = timed_edits.plan_cover(selection.month)}>
    "Cover all absences"
  </button>
}

pub view PlanDialog() {
  plan = @shown else return

  <dialog.AlertDialog class="plan" aria-label="Plan for cover" on.close={@shown = none}>
    <form on.submit={accept()}>
      // With the focus on a button, a long plan would open at its end.
      <h2 tabindex="-1" autofocus>"Plan for cover in {words.month(plan.month)}"</h2>
      <p>"This covers {share(plan)}. Nothing changes until you accept."</p>
      <Nights plan={plan}/>
      <footer>
        <button type="button" on.click={@shown = none}>"Cancel"</button>
        <button class="primary" disabled={plan.covered() == 0}>"Accept"</button>
      </footer>
    </form>
  </dialog.AlertDialog>
}

fn share(plan: Plan) -> Text {
  "{plan.covered()} of {plan.steps.size.with_noun("absence", "absences")}"
}

fn accept() {
  plan = @shown.take() else return
  if timed_edits.accept_plan(plan) {
    toasts.show("Covered {share(plan)}.", kind: :success)
  } else {
    toasts.show(
      "The roster has changed or a night has ended, so none of that plan was made.",
      kind: :warning,
    )
  }
}

data Row { at: Int, night: Text }
Row is fields.Fields

// The names come from the plan's own roster, since another tab may have removed someone.
view Nights(plan: Plan) {
  live nights = plan.nights()
  live rows = List.filled_by(@nights.size, at => Row { at, night: words.day(@nights[at].date) })
  live columns = [
    data_table.column("night", "Night", sortable: false),
    data_table.column("steps", "Cover", cell_class: "wrap", has_data: false),
    data_table.column("order", "Call order", cell_class: "wrap", has_data: false),
    data_table.column("flags", "Flags", cell_class: "wrap", has_data: false),
  ]
  live table = data_table.table(@rows, row => row.night, @columns, every_row)

  <data_table.Table table={@table} label="Nights with absences" empty="There are no absences now.">
    view cell(row, field) {
      night = @nights[row.at]
      match field {
        "steps" => <Steps steps={night.steps} roster={plan.before}/>
        "order" => <p>{words.call_order(night.order, plan.before)}</p>
        "flags" if night.flags.is_empty() => <p class="success">"None"</p>
        "flags" => <p class="danger">{words.system_names(night.flags)}</p>
        else => <b>{row.night}</b>
      }
    }
  </data_table.Table>
}

view Steps(steps: [Step], roster: Roster) {
  <div class="steps">
    for step in steps {
      if step.stand_in is some(stand_in) {
        <p>{words.covers(stand_in, step.absence.person, roster)}</p>
      } else {
        <p class="danger">"{words.name_of(step.absence.person, roster)} is uncovered"</p>
      }
    }
  </div>
}
