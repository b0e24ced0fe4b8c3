// Lists, and questions about their previews, that the tests of pasting share.
import ./member { Id }
import ./member_list
import ./paste { Preview }
import ./plan { Plan }
import ./tree { Members, Tree }
import ./clock

// The ticket's case 5, in which Ann phones Bo, and Bo phones Cy.
pub const three = """
  caller,NAME,Notes,Languages,Hours,Calls,Phone
  Bo,Cy,new in May,spanish,22:00-02:00,,0555 0103
  ,Ann,,English,,2,555-0101
  ann,Bo,,"English, Spanish",9 am-11 am; 5:30pm-11pm,1,555-0102
  """

pub fn plan_of(members: Members) -> Plan { Plan { tree: Tree.of(members) } }

pub fn into_empty(text: Str) -> Preview { paste.preview(Plan { tree: Tree.empty() }, text) }

pub fn id_of(plan: Plan, name: Str) -> Id {
  plan.tree.members.keys().first_where(id => plan.tree.name(id) == name) else panic("no {name}")
}

// Each call when everyone answers, as "Ann > Bo 5:05 pm", with the time that the callee hears.
pub fn calls(plan: Plan) -> List<Text> {
  plan.forecast().usual.calls().map(call => {
    heard = clock.time_and_day(call.start + plan.call_length)
    "{plan.tree.name(call.caller)} > {plan.tree.name(call.callee)} {heard}"
  })
}

pub fn left_out(preview: Preview) -> List<Text> { preview.left_out.map(it => paste.explain(it)) }

pub fn problems(plan: Plan, text: Str) -> List<Text> {
  _ = paste.preview(plan, text) catch failure {
    return failure.found.map(problem => member_list.explain(problem))
  }

  []
}
