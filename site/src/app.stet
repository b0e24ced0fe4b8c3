// A phone tree for volunteers: who should phone whom first, and what happens when someone doesn't
// pick up.
import ./state
import ./views/outline { Outline }
import ./views/summary { Summary }

view Page() {
  <div class="page">
    <header class="masthead"><h1>{state.current.title}</h1></header>
    <main>
      <Summary/>
      <Outline/>
    </main>
  </div>
}
