// One volunteer, and what it takes for two of them to talk.
import ./hours { Span }

pub type Id = Int

pub data Member {
  name: Text,
  phone: Text = "",
  languages: List<Text>,
  hours: List<Span> = [hours.all_day],
  offered: Size,       // The most calls that they'll make.
  caller: Id? = none,  // Their regular caller. Only the starter has none.
  backup: Id? = none,  // The coordinator's first choice to take over their calls.
}

pub fn share_language(first: Member, second: Member) -> Bool {
  claim result == any language in first.languages { second.languages.has(language) }

  common_language(first, second) is not none
}

// The first of the callee's languages that the caller speaks.
pub fn common_language(caller: Member, callee: Member) -> Text? {
  claim if result is some(it) { caller.languages.has(it) and callee.languages.has(it) }

  callee.languages.first_where(language => caller.languages.has(language))
}

pub fn can_talk(first: Member, second: Member) -> Bool {
  share_language(first, second) and hours.overlap(first.hours, second.hours)
}

test "a call is in the language that the callee listed first" {
  caller = Member { name: "Ann", languages: ["English", "Somali"], offered: 1 }
  callee = Member { name: "Bo", languages: ["Arabic", "Somali", "English"], offered: 0 }
  expect common_language(caller, callee) == "Somali"
}
