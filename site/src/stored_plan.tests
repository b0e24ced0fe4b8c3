import ./helpers { ann, bo, six }

test "a tree that the browser saved is left as it is, if respelling would break it" {
  var members = six()
  members[ann].languages = ["English", "english", ""]
  members[bo].languages = [""]
  saved = Plan { tree: Tree.of(members) }
  expect read(json.encode(saved)) == saved
}
