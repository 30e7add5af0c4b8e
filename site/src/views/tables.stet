import icons { Icon }
import extra/data_table { Query }

// The page's tables are short, and each is read or printed whole.
pub const every_row = Query { page_size: 10_000 }

pub view RowButtons(name: Str, on.open, on.remove) {
  <div class="row-buttons">
    <button class="icon ghost small" aria-label="Edit {name}" data-tip="Edit" on.click={on.open()}>
      <Icon name={icons.pencil}/>
    </button>
    <button
      class="icon ghost small"
      aria-label="Remove {name}"
      data-tip="Remove"
      on.click={on.remove()}
    >
      <Icon name={icons.trash_2}/>
    </button>
  </div>
}
