// A phone tree for volunteers: who should phone whom first, and what happens when someone doesn't
// pick up.
import widgets/tooltips
import ./state
import ./views/outline { Outline }
import ./views/sidebar { Sidebar }
import ./views/summary { Summary }

view Page() {
  <div class="page">
    <header class="masthead"><h1>{state.current.title}</h1></header>
    <main>
      <Summary/>
      <div class="workspace"><Outline/><Sidebar/></div>
    </main>
    <tooltips.Tooltips/>
  </div>
}
