import icons { Icon }
import ../state/selection
import ../state/store
import ./words

// `children` are the screen's own buttons.
pub view MonthHeading(children: view()) {
  <header class="screen-heading">
    <h2 class="month">{words.month(selection.month)}</h2>
    <button class="icon ghost" aria-label="Previous month" on.click={selection.move_months(-1)}>
      <Icon name={icons.chevron_left}/>
    </button>
    <button class="icon ghost" aria-label="Next month" on.click={selection.move_months(1)}>
      <Icon name={icons.chevron_right}/>
    </button>
    <button class="ghost" on.click={selection.select(store.tonight)}>"Tonight"</button>
    <div class="row end">children()</div>
  </header>
}
