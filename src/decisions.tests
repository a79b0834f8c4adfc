import ./fixtures { id }

fn choice(number: Size) -> Choice { Choice { id: id(number), label: number } }

// The folder that counts for label 0, when these have decisions for it.
fn deciding_folder(folders: [Text], file: Str) -> Text? {
  var decisions = Decisions()
  for folder in folders {
    decisions.replace(Scope { folder, label: 0 }, [], [choice(1)])
  }

  decisions.replace(Scope { folder: "a/b/", label: 1 }, [], [choice(2)])
  decisions.deepest(file, 0)?.folder
}

test deciding_folder {
  ["a/"], "a/b/c"         => "a/"
  ["a/", "a/b/"], "a/b/c" => "a/b/"
  ["a/b/", "a/"], "a/b/c" => "a/b/"
  ["a/", "a/b/"], "a/bc"  => "a/"
  ["a/", "a//"], "a//c"   => "a//"
  ["a/"], "a/"            => "a/"
  ["é/"], "é/é"           => "é/"
  ["/"], "/a"             => "/"
  ["/"], "a/b"            => none
  ["a/"], "a"             => none
  ["a/"], "ab/c"          => none
  ["a/"], "A/c"           => none
  ["a/"], "b/a/c"         => none
}

test "a replacement spares the decisions that it doesn't list, and a scope goes with its last one" {
  scope = Scope { folder: "a/", label: 0 }
  var decisions = Decisions()
  decisions.replace(scope, [], [choice(1)])
  decisions.replace(scope, [], [choice(2)])
  decisions.replace(scope, [id(1)], [choice(3)])
  expect decisions.choices(scope) == [choice(2), choice(3)]
  decisions.replace(scope, [id(1), id(2), id(3)], [])
  expect decisions.deepest("a/b", 0) is none
}
