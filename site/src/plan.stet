// All that a coordinator enters. forecast.stet works out what comes of it.
import json { Json }
import ./clock { TimeOfDay }
import ./edits { Edit }
import ./hours { CallLength }
import ./member { Id }
import ./tree { Tree }

pub data Plan {
  title: Text = "Our phone tree",
  tree: Tree,
  begins: TimeOfDay = 17 * 60,
  call_length: CallLength = 5,
  unreachable: List<Id> = [],
}

pub Plan is Json

pub fn Plan.apply(edit self, change: Edit) { @change_tree(edits.apply(@tree, change)) }

pub fn Plan.change_tree(edit self, take changed: Tree) {
  claim identical(self, Plan { ..old self, tree: old changed, unreachable: @unreachable })
  claim every id: Id {
    @unreachable.has(id)
      == ((old @unreachable).has(id) and can_be_marked(old @tree, id) and can_be_marked(@tree, id))
  }

  // Ids are used again, so a mark mustn't outlast its member.
  @unreachable = @unreachable.filter(id => can_be_marked(@tree, id) and can_be_marked(changed, id))
  @tree = changed
}

// The starter has the news already, and nobody is outside their branch to stand in for them.
pub fn can_be_marked(tree: Tree, id: Id) -> Bool { tree.members.has(id) and id != tree.starter }

pub fn Plan.mark(edit self, id: Id, is_unreachable: Bool) {
  @unreachable.retain(other => other != id)
  if is_unreachable and can_be_marked(@tree, id) { @unreachable.push(id) }
}
