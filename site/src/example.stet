// The tree that a first visit shows. It has one weak spot on purpose: only Yusuf's branch speaks
// Arabic.
import ./hours { Span }
import ./member { Id, Member }
import ./plan { Plan }
import ./tree { Members, Tree }

table Volunteer | full_name: Str | speaks: Str | from_hour: Int | until_hour: Int | offered: Size
    | caller: Str {
  rosa   | "Rosa Delgado"  | "English Spanish"    | 0  | 0  | 4 | ""
  amina  | "Amina Warsame" | "Somali English"     | 7  | 22 | 4 | "rosa"
  marcus | "Marcus Bell"   | "English"            | 6  | 23 | 4 | "rosa"
  linh   | "Linh Tran"     | "Vietnamese English" | 8  | 21 | 4 | "rosa"
  hodan  | "Hodan Ali"     | "Somali"             | 9  | 21 | 2 | "amina"
  yusuf  | "Yusuf Noor"    | "Somali Arabic"      | 8  | 22 | 3 | "amina"
  grace  | "Grace Okafor"  | "English"            | 17 | 22 | 2 | "amina"
  abdi   | "Abdi Farah"    | "Somali"             | 14 | 2  | 0 | "hodan"
  layla  | "Layla Haddad"  | "Arabic"             | 9  | 20 | 0 | "yusuf"
  omar   | "Omar Saleh"    | "Arabic English"     | 7  | 22 | 1 | "yusuf"
  priya  | "Priya Raman"   | "English"            | 7  | 22 | 3 | "marcus"
  carlos | "Carlos Vega"   | "Spanish English"    | 8  | 22 | 4 | "marcus"
  walt   | "Walt Jensen"   | "English"            | 6  | 18 | 0 | "marcus"
  june   | "June Park"     | "English"            | 0  | 0  | 0 | "priya"
  sahra  | "Sahra Osman"   | "Somali English"     | 8  | 21 | 3 | "priya"
  ines   | "Inés Romero"   | "Spanish"            | 9  | 21 | 1 | "carlos"
  mateo  | "Mateo Cruz"    | "Spanish"            | 18 | 23 | 0 | "carlos"
  bao    | "Bao Nguyen"    | "Vietnamese English" | 10 | 22 | 2 | "linh"
  tess   | "Tess Moreau"   | "English Spanish"    | 7  | 21 | 2 | "linh"
  mai    | "Mai Pham"      | "Vietnamese"         | 8  | 20 | 0 | "bao"
}

fn Volunteer.id(self) -> Id { Int(self) + 1 }

fn Volunteer.member(self) -> Member {
  Member {
    name: @full_name,
    phone: "555-01{@id().zero_pad(2)}",
    languages: @speaks.split(' ').list().map(language => Text(language)),
    hours: [Span { from: @from_hour * 2, until: @until_hour * 2 }],
    offered: @offered,
    caller: Volunteer.from_name(@caller)?.id(),
  }
}

pub fn cooperative() -> Plan {
  members: Members = Map.of(Volunteer.all, it => (it.id(), it.member()))
  checked = Tree.of(members) catch _ { panic("the example breaks a rule") }
  Plan { title: "Riverside Food Co-op (example)", tree: checked }
}
