// A small card for each volunteer, to print and cut out.
import icons { Icon }
import ../card { Card, Duty, Errand, Gap }
import ../clock
import ../hours
import ../member { Id, common_language }
import ../reports { Report }
import ../state
import ../wording

pub view Cards() {
  var wanted: Id? = none
  live cards = card.deal(state.standby).sorted_by(it => state.members[it.owner].name)
  live only: Id? = if @wanted is some(id) and state.members.has(id) { id } else { none }

  <div class="card-tools">
    <button class="primary" on.click={Window.print()}><Icon name={icons.printer}/>"Print"</button>
    <select aria-label="Whose card" value={@only} on.change={@wanted = value}>
      <option value="">"Everyone’s cards"</option>
      for it in @cards {
        <option value="{it.owner}">{state.members[it.owner].name}</option>
      }
    </select>
    <p class="muted">
      "Ordered for a start at {clock.time_of_day(state.usual.begins)}. Marking someone unreachable doesn’t change the cards."
    </p>
  </div>
  <div class="cards">
    for it in @cards {
      if @only is none or @only == it.owner { <CallingCard content={it}/> }
    }
  </div>
}

view NameAndNumber(id: Id) {
  person = state.members[id]

  {person.name}
  if not person.phone.is_empty() { " " <span class="phone">"({person.phone})"</span> }
}

view CallingCard(content: Card) {
  owner = state.members.get(content.owner) else return

  <article class="calling-card" aria-label="Card for {owner.name}">
    <header>
      <small>{state.current.title}</small>
      <h2>{owner.name}</h2>
      <p>
        if owner.caller is some(caller) {
          "You hear from " <NameAndNumber id={caller}/> "."
        } else {
          "You start the calls."
        }
      </p>
    </header>
    if content.errands.is_empty() {
      <p>"You have no regular calls to make."</p>
    } else {
      <h3>"Phone, in this order"</h3>
      <ol>
        for errand in content.errands { <ErrandLine owner={content.owner} errand={errand}/> }
      </ol>
    }
    for duty in content.duties { <DutyLines owner={content.owner} duty={duty}/> }
    for gap in content.gaps { <GapLine gap={gap}/> }
    if content.is_reporter { <CallBack owner={content.owner}/> }
    if not content.expected.is_empty() {
      <h3>"Expect a call back"</h3>
      <ul class="expected">
        for report in content.expected { <ReportLine report={report}/> }
      </ul>
    }
    <SmallPrint content={content}/>
  </article>
}

view Contact(caller: Id, callee: Id) {
  person = state.members[callee]
  language =
    common_language(state.members[caller], person) else panic("every call has a shared language")

  <div class="contact"><b>{person.name}</b> <span>{person.phone}</span></div>
  <small>"{language}, {hours.describe(person.hours)}"</small>
}

view ErrandLine(owner: Id, errand: Errand) {
  <li>
    <Contact caller={owner} callee={errand.callee}/>
    if not errand.alerts.is_empty() or errand.marks_both {
      <small class="fallback">
        "No answer?"
        if not errand.alerts.is_empty() {
          " Text their name to "
          for index, id in errand.alerts key id {
            if index > 0 { " and " }
            <NameAndNumber id={id}/>
          }
          "."
        }
        if errand.marks_both { " Mark both on the page." }
      </small>
    }
  </li>
}

view DutyLines(owner: Id, duty: Duty) {
  <h3 class="duty">"If {state.members[duty.head].name} doesn’t answer, also phone"</h3>
  <ol>
    for errand in duty.errands { <ErrandLine owner={owner} errand={errand}/> }
  </ol>
}

view GapLine(gap: Gap) {
  <p class="gap">
    "If {state.members[gap.head].name} doesn’t answer, nobody will phone "
    "{wording.names(state.members, gap.cut_off)}."
  </p>
}

view CallBack(owner: Id) {
  starter = state.current.tree.starter

  <h3>"When you’ve finished, phone {state.members[starter].name} and repeat the message"</h3>
  <ul class="call-back"><li><Contact caller={owner} callee={starter}/></li></ul>
}

view ReportLine(report: Report) {
  <li>
    <b>"{state.members[report.head].name}’s branch: "</b>
    if report.reporter is some(reporter) {
      <NameAndNumber id={reporter.id}/>
      " should hear at {clock.time_and_day(reporter.hears_at)}."
    } else {
      "no report is due."
    }
  </li>
}

// Each backup duty fits within the owner's offer, but several at once may not.
view SmallPrint(content: Card) {
  starter = state.current.tree.starter
  offer = state.members[content.owner].offered.with_noun("call", "calls")
  longest_duty = content.duties.map(duty => duty.errands.size).max() else 0

  <footer>
    if content.errands.size + longest_duty > 1 {
      "Skip anyone who is outside their hours, and come back to them. "
    }
    if content.is_reporter {
      "Stop at {offer} in all, counting the call back. "
    } else if not content.duties.is_empty() {
      "Stop at {offer} in all. "
    }
    if not content.duties.is_empty() and content.owner != starter {
      "Text any names left over to " <NameAndNumber id={starter}/> "."
    }
    <small>"Planned for a start at {clock.time_of_day(state.usual.begins)}."</small>
  </footer>
}
