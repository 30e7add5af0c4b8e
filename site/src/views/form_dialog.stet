import widgets/dialog

// A click outside doesn't close this, so a half-filled form isn't lost by accident.
pub view FormDialog(title: Str, problem: Text?, on.save, on.close, children: view()) {
  <dialog.AlertDialog aria-label={title} on.close={on.close()}>
    <form on.submit={on.save()}>
      <h2>{title}</h2>
      children()
      if problem is some(message) { <p class="alert danger" role="alert">{message}</p> }
      <footer>
        <button type="button" on.click={on.close()}>"Cancel"</button>
        <button class="primary">"Save"</button>
      </footer>
    </form>
  </dialog.AlertDialog>
}
