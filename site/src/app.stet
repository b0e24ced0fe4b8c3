// A phone tree for volunteers: who should phone whom first, and what happens when someone doesn't
// pick up.
import widgets/dialog
import widgets/shortcuts
import widgets/tabs
import widgets/toasts
import widgets/tooltips
import ./state
import ./views/call_list { CallList }
import ./views/cards { Cards }
import ./views/masthead { Masthead }
import ./views/member_form { MemberDialog }
import ./views/outline { Outline }
import ./views/paste_dialog { PasteDialog }
import ./views/sidebar { Sidebar }
import ./views/spread { Spread }
import ./views/summary { Summary }
import ./views/timeline { Timeline }
import ./views/welcome { Welcome }

table Section | label: Str {
  outline     | "Outline"
  timeline    | "Timeline"
  call_list   | "Call list"
  cards       | "Cards"
}

type Shortcut = undo | redo

const commands = [
  shortcuts.Command { id: Shortcut.undo, label: "Undo", keys: "mod+z" },
  shortcuts.Command { id: Shortcut.redo, label: "Redo", keys: "mod+shift+z" },
]

var listener = shortcuts.Listener()

fn press(key: KeyEvent) {
  shortcut = @listener.press(key, commands) else return
  match shortcut {
    :undo => state.step_back()
    :redo => state.step_forward()
  }
}

view Page() {
  <div class="page" on.keydown={press(event)}>
    <Masthead/>
    <main>
      if state.is_unreadable {
        <p class="alert warning">
          "The tree saved in this browser couldn’t be read, so this is the example."
        </p>
      }
      if state.members.is_empty() { <Welcome/> } else { <Sections/> }
    </main>
    <dialog.ConfirmDialog/>
    <MemberDialog/>
    <PasteDialog/>
    <toasts.ToastList/>
    <tooltips.Tooltips/>
  </div>
}

view Sections() {
  var section = Section.outline

  <div class="controls">
    <Summary/>
    <tabs.Tabs
      id="sections"
      aria-label="Sections"
      items={Section.all}
      selected={@section}
      on.select={@section = value}
    >
      view label(item) { {item.label} }
    </tabs.Tabs>
  </div>
  <tabs.Panel id="sections">
    match @section {
      :outline => <div class="workspace"><Outline/><Spread/><Sidebar/></div>
      :timeline => <Timeline/>
      :call_list => <CallList/>
      :cards => <Cards/>
    }
  </tabs.Panel>
}
