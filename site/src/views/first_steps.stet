import ../state/selection
import ../state/store

// Stands in for the calendar until there's something to check.
pub view FirstSteps() {
  <section class="card stack">
    <h2>"Set up your roster"</h2>
    <ol>
      <li>
        <button class="link" on.click={selection.show(:systems)}>"Add your systems"</button>
        ", and how soon each needs an expert. "
        <span class="badge">"{store.current.systems.size} so far"</span>
      </li>
      <li>
        <button class="link" on.click={selection.show(:team)}>"Add your team"</button>
        ", and who knows what. "
        <span class="badge">"{store.current.people.size} so far"</span>
      </li>
      <li>"Come back here to fill each night's first, second and third call."</li>
    </ol>
  </section>
}
