// Turns what a coordinator types about someone, in the form or in a file, into a member.
import unicode
import ./member { Id, Member }
import ./tree { Members, spare_calls }

pub table Problem | explanation: Str {
  no_name         | "Give this member a name."
  name_taken      | "Another member has that name. Add a surname or an initial."
  no_language     | "Add at least one language."
  no_hours        | "Add some hours when they can be phoned."
}

const usual_offer = 3

const common_languages: List<Text> = [
  "English", "Spanish", "Arabic", "Bengali", "Cantonese", "French", "German", "Haitian Creole",
  "Hindi", "Korean", "Mandarin", "Polish", "Portuguese", "Russian", "Somali", "Tagalog", "Urdu",
  "Vietnamese",
]

// The languages to suggest, with those that members already speak first.
pub fn known_languages(members: Members) -> List<Text> {
  without_repeats(members.values().flat_map(person => person.languages) + common_languages)
}

// What a name or a language is known by. It ignores case, and how the words are spaced.
pub fn key_of(name: Str) -> Text { unicode.name_key(unicode.words(name).join(" ")) }

pub fn is_same(first: Str, second: Str) -> Bool { key_of(first) == key_of(second) }

fn without_repeats(languages: [Text]) -> List<Text> {
  claim result.is_empty() == languages.is_empty()

  var kept = List<Text>(), keys = Set<Text>()
  for language in languages {
    if keys.add(key_of(language)) { kept.push(language) }
  }

  kept
}

// What the form starts with. Unless a caller is given, it's the first who has a call to spare.
pub fn newcomer(members: Members, given_caller: Id?) -> Member {
  caller = members.keys().min_by(id => (id != given_caller, spare_calls(members, id) == 0))
  language = caller.map(id => most_spoken(members, members[id].languages)) else "English"
  Member { name: "", languages: [language], offered: usual_offer, caller }
}

fn most_spoken(members: Members, languages: [Text]) -> Text {
  languages.max_by(it => members.count((_, person) => person.languages.has(it))) else "English"
}

pub spec fn is_filled_in(person: Member) -> Bool {
  not person.name.is_empty() and not person.languages.is_empty() and not person.hours.is_empty()
}

// The rules compare languages by their spelling, so "spanish" is respelled as the tree has it.
// `id` is none for a new member.
pub fn tidy(members: Members, id: Id?, typed: Member) -> Member {
  claim if succeeds { is_filled_in(result) }
  claim if succeeds {
    every other, person in members { other == id or not is_same(person.name, result.name) }
  }

  name = unicode.trim(typed.name)
  if name.is_empty() { fail Problem.no_name }
  if members.any((other, person) => other != id and is_same(person.name, name)) {
    fail Problem.name_taken
  }

  languages = respelled(typed.languages, known_languages(members))
  if languages.is_empty() { fail Problem.no_language }
  if typed.hours.is_empty() { fail Problem.no_hours }

  Member { ..typed, name, phone: typed.phone.trim(), languages }
}

// Each language once, spelled as `known` first has it.
pub fn respelled(typed: [Text], known: [Text]) -> List<Text> {
  trimmed = typed.map(it => Text(unicode.trim(it))).filter(it => not it.is_empty())
  without_repeats(
    trimmed.map(language => known.first_where(it => is_same(it, language)) else language)
  )
}
