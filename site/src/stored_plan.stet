// Reads the plan that the browser has stored. Unlike a file, it isn't held to the form's checks, so
// that a tree which was saved before one of them was added still opens.
import json
import ./entry
import ./plan { Plan }
import ./tree { Members, Tree }

// If a language is spelled in two ways, they're made one, or editing someone would respell theirs
// and part them from their caller. Any other plan is left just as it was saved.
pub fn read(text: Str) -> Plan? {
  claim (result is none) == (json.try_decode<Plan>(text) is none)

  saved = try json.try_decode<Plan>(text)
  if not spells_a_language_two_ways(saved.tree.members) { return saved }

  // Respelling drops a blank language, which an old file may have had two people share.
  Plan { ..saved, tree: Tree.of(with_first_spellings(saved.tree.members)) catch _ { return saved } }
}

// Spellings of one language share a key, so then there are fewer keys than spellings.
fn spells_a_language_two_ways(members: Members) -> Bool {
  spellings = Set.of(members.values().flat_map(person => person.languages))
  keys = Set.of(spellings.map(it => entry.key_of(it)))
  keys.size < spellings.size
}

fn with_first_spellings(members: Members) -> Members {
  known = entry.known_languages(members)
  var respelled = copy members
  for id, person in members {
    respelled[id].languages = entry.respelled(person.languages, known)
  }

  respelled
}
