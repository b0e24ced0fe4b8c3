import ./helpers { bo, di, flo, six }
import ./member_list

test "whoever the search has missed still gets a caller, if anyone could phone them" {
  before = Tree.of(six())
  text = "Name,Languages,Calls\nGus,Twi,0\nHal,English;Twi,1\nIvy,English,0"
  roll = roll_of(before, member_list.read(text, before.members).rows)
  (gus, hal, ivy) = (flo + 1, flo + 2, flo + 3)
  after = settle(roll, Map.of([ivy], id => (id, di)))
  expect [gus, hal, ivy].map(id => after.members[id].caller else 0) == [hal, bo, di]
}
