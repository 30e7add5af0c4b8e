// An on-call roster that checks how long each system would wait for an expert.
import icons { Icon }
import time { Date }
import widgets/dialog
import widgets/shortcuts { Command }
import widgets/tabs
import widgets/toasts
import widgets/tooltips
import ./rules/cover/plan { Plan }
import ./rules/cover/replacement { Replacement }
import ./rules/exchange { Exchange }
import ./rules/filling/month { fill_month }
import ./rules/roster { Roster }
import ./state/clock
import ./state/history
import ./state/selection { Screen }
import ./state/store
import ./views/backups { BackupButton, BackupDialog, Notices }
import ./views/plan_dialog { PlanDialog }
import ./views/roster_screen { RosterScreen }
import ./views/sheets_screen { SheetsScreen }
import ./views/systems_screen { SystemsScreen }
import ./views/tally_screen { TallyScreen }
import ./views/team_screen { TeamScreen }

// No screen removes a person or a system, or replaces the roster, without asking.
claim before Roster.remove_person(_, _, _) { dialog.confirm returned true }
claim before Roster.remove_system(_, _) { dialog.confirm returned true }
claim before store.replace_roster(_) { dialog.confirm returned true }

// The night comes from a reading of the clock that was made during this press.
spec fn is_tonight(night: Date, roster: Roster) -> Bool {
  any clock.read_clock() returned now { night == roster.hours.night_at(now) }
}

// These rules leave alone the nights before the one that they're given, so it mustn't be stale.
claim before fill_month(roster, _, night) { is_tonight(night, roster) }
claim before Exchange.make(_, roster, night) { is_tonight(night, roster) }
claim before Replacement.make(_, roster, night) { is_tonight(night, roster) }
claim before Plan.accept(_, roster, night) { is_tonight(night, roster) }
claim before Roster.remove_person(roster, _, night) { is_tonight(night, roster) }

type Shortcut = undo | redo

const commands = [
  Command { id: Shortcut.undo, label: "Undo", keys: "mod+z" },
  Command { id: Shortcut.redo, label: "Redo", keys: "mod+shift+z" },
]

view Page() {
  var listener = shortcuts.Listener()

  fn press(key: KeyEvent) {
    shortcut = @listener.press(key, commands) else return
    match shortcut {
      :undo => store.undo_change()
      :redo => store.redo_change()
    }
  }

  <div on.keydown={press(event)}>
    <TopBar/>
    <Notices/>
    <main>
      <tabs.Panel id="screens">
        match selection.screen {
          :roster => <RosterScreen/>
          :team => <TeamScreen/>
          :systems => <SystemsScreen/>
          :tally => <TallyScreen/>
          :sheets => <SheetsScreen/>
        }
      </tabs.Panel>
    </main>
    <BackupDialog/>
    <PlanDialog/>
    <dialog.ConfirmDialog/>
    <toasts.ToastList/>
    <tooltips.Tooltips/>
  </div>
}

view TopBar() {
  <header class="top-bar dark">
    <h1><Icon name={icons.moon_star}/>"Overnight Escalation Roster"</h1>
    <tabs.Tabs
      id="screens"
      aria-label="Screens"
      items={Screen.all}
      selected={selection.screen}
      on.select={selection.show(value)}
    >
      view label(screen) { {screen.label} }
    </tabs.Tabs>
    <div class="row end">
      <button
        class="icon ghost"
        aria-label="Undo"
        data-tip="Undo"
        disabled={not history.can_undo}
        on.click={store.undo_change()}
      >
        <Icon name={icons.undo_2}/>
      </button>
      <button
        class="icon ghost"
        aria-label="Redo"
        data-tip="Redo"
        disabled={not history.can_redo}
        on.click={store.redo_change()}
      >
        <Icon name={icons.redo_2}/>
      </button>
      <BackupButton/>
    </div>
  </header>
}
