// The tree's name, and the commands that apply to all of it.
import icons { Icon }
import ../state
import ./file_menu { FileMenu }

pub view Masthead() {
  <header class="masthead">
    <span class="logo"><Icon name={icons.phone_call}/></span>
    <div class="titles">
      <h1>"Volunteer Phone Tree"</h1>
      <input
        aria-label="Name of this tree"
        placeholder="Name this tree"
        value={state.current.title}
        on.change={state.set_title(value)}
      />
    </div>
    <button
      class="ghost icon"
      aria-label="Undo"
      data-tip="Undo"
      disabled={not state.can_undo}
      on.click={state.step_back()}
    >
      <Icon name={icons.undo_2}/>
    </button>
    <button
      class="ghost icon"
      aria-label="Redo"
      data-tip="Redo"
      disabled={not state.can_redo}
      on.click={state.step_forward()}
    >
      <Icon name={icons.redo_2}/>
    </button>
    <FileMenu/>
  </header>
}
