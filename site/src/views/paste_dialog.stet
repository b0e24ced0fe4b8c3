// The dialog that takes a pasted list, and shows what it would do before anything is changed.
import extra/code_view
import widgets/dialog
import ../list_problems { Problem }
import ../paste { Preview }
import ../state
import ./paste_preview { PastePreview }

var is_open = false

pub fn open() { @is_open = true }

pub view PasteDialog() {
  if @is_open {
    // A stray click outside mustn't throw away a list that's being corrected.
    <dialog.AlertDialog class="paste" aria-label="Paste a list" on.close={@is_open = false}>
      <h2>"Paste a list"</h2>
      <Steps/>
    </dialog.AlertDialog>
  }
}

view Steps() {
  var text = ""
  var problems: List<Problem> = []
  var preview: Preview? = none
  var was_outdated = false

  fn work_out() {
    (@problems, @preview, @was_outdated) = ([], none, false)
    @preview = paste.preview(state.current, @text) catch failure {
      @problems = failure.found
      return
    }
  }

  fn accept(shown: Preview) {
    state.accept(shown) catch _ {
      work_out()
      @was_outdated = true
      return
    }

    @is_open = false
  }

  if @was_outdated {
    <p class="alert warning" role="alert">
      "The plan was changed meanwhile, so nothing has been pasted. This is how things stand now."
    </p>
  }
  if @preview is some(preview) {
    <PastePreview preview={preview}/>
    <footer>
      <button on.click={(@preview, @was_outdated) = (none, false)}>"Back to the list"</button>
      <button on.click={@is_open = false}>"Cancel"</button>
      <button class="primary" disabled={preview.changes_nothing()} on.click={accept(preview)}>
        "Accept"
      </button>
    </footer>
  } else {
    <Help/>

    // Escape is how the keyboard leaves this field, so there it mustn't close the dialog.
    <code_view.CodeField
      aria-label="Member list"
      autofocus
      indent={"\t"}
      value={edit @text}
      on.keydown.escape={event.prevent_default()}
    />
    <small class="muted wide-only">
      "Tab types a tab here. To move on, press Escape and then Tab."
    </small>
    if not @problems.is_empty() { <Problems problems={@problems}/> }
    <footer>
      <button on.click={@is_open = false}>"Cancel"</button>
      <button class="primary" on.click={work_out()}>"Preview"</button>
    </footer>
  }
}

view Help() {
  <p>
    "Copy the rows from your spreadsheet, with their headings: " <b>"Name"</b> ", and any of "
    <b>"Phone, Languages, Hours, Calls"</b> " and " <b>"Caller"</b>
    ". Leave Caller empty, and the page finds one."
  </p>
  <p class="muted">
    "Hours are like 9 am-5:30pm, 09:00-17:30 or any time. A newcomer needs a language. A member’s row changes only the details that it fills in."
  </p>
}

view Problems(problems: [Problem]) {
  <div class="alert danger problems" role="alert">
    <b>"{problems.size.with_noun("problem", "problems")} to correct first"</b>
    <ul>
      for index, problem in problems key index { <li>{list_problems.explain(problem)}</li> }
    </ul>
  </div>
}
