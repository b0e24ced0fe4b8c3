// What an empty tree shows.
import icons { Icon }
import ../example
import ../state
import ./member_form
import ./paste_dialog

pub view Welcome() {
  <section class="sheet empty">
    <Icon name={icons.sprout}/>
    <h2>"Who makes the first call?"</h2>
    <p>"Begin with the person who hears the news first. Then add the people whom they phone."</p>
    <div class="row">
      <button class="primary" on.click={member_form.start_adding(none)}>"Add the starter"</button>
      <button on.click={paste_dialog.open()}>"Paste a list"</button>
      <button on.click={state.load(example.cooperative())}>"Show the example"</button>
    </div>
  </section>
}
