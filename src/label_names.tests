import tasks

// Names the folders f0, f1 and so on.
fn names_for(paths: [List<Text>], existing: [(Text, Text)] = []) -> List<Text> {
  var by_label = Map<Text, NamePath>()
  for i, path in paths { by_label["f{i}"] = NamePath { levels: path } }
  names = assign(by_label, Map.of_pairs(existing))
  by_label.map((label, _) => "{names[label]}")
}

test "an ordinary path keeps its spelling" {
  expect names_for([["Inbox"], ["Clients", "Müller & Söhne"]])
    == ["Inbox", "Clients/Müller & Söhne"]
}

test "what the new server forbids is replaced" {
  expect names_for([["50% \"off\"", "a\\b*^\t\u{7f}"]]) == ["50_ _off_/a_b____"]
  expect names_for([[" a ", "", "  ", "b/c"]]) == ["a/_/_/b_c"]
  expect names_for([[], [""]]) == ["_", "_ (2)"]
}

test "folders that would get the same name are numbered" {
  expect names_for([["a/b"], ["a", "b"], ["a_b"], ["a*b"]]) == ["a_b", "a/b", "a_b (2)", "a_b (3)"]
  expect names_for([["Tax"], ["TAX"], ["Tax (2)"], ["Tax"]])
    == ["Tax", "TAX (2)", "Tax (2) (2)", "Tax (3)"]
  expect names_for([["caf\u{e9}"], ["cafe\u{301}"]]) == ["caf\u{e9}", "cafe\u{301} (2)"]
}

test "a long path is cut between characters, with room for its number" {
  long = "é".repeat(150)
  expect names_for([[long, "a"], [long, "b"]]) == ["é".repeat(100), "{"é".repeat(98)} (2)"]
  expect names_for([["x{long}"]]) == ["x{"é".repeat(99)}"]
  expect names_for([["x".repeat(199), "y"]]) == ["x".repeat(199)]
}

test "a name that builds on an ancestor's is cut and numbered like any other" {
  long = "x".repeat(194)
  paths: Map<Text, NamePath> = Map.of_pairs([
    ("a", NamePath { ancestor: "parent", levels: ["a*"] }),
    ("b", NamePath { ancestor: "parent", levels: ["ab"] }),
    ("parent", NamePath { levels: [long] }),
  ])
  names = assign(paths, Map.of_pairs([("system", long)]))
  expect names["parent"] == "{long} (2)" and names["a"] == "{long} (2)/a"
  expect names["b"] == "{long} ( (3)"
}

test "names that are cut to one are numbered as they're listed, but an ancestor goes first" {
  long = "x".repeat(200)
  paths: Map<Text, NamePath> = Map.of_pairs([
    ("deep", NamePath { levels: [long, "a", "b"] }),
    ("child", NamePath { ancestor: "parent", levels: ["d"] }),
    ("parent", NamePath { levels: [long, "c"] }),
  ])
  names = assign(paths, Map())
  expect names["deep"] == long and names["parent"].ends_with("x (2)")
  expect names["child"].ends_with("x (3)")
}

test "a name that another label has is left to it" {
  expect names_for([["Inbox"]], [("system", "INBOX")]) == ["Inbox (2)"]
  expect names_for([["b"], ["a"]], [("f0", "a"), ("f1", "b")]) == ["b (2)", "a (2)"]
}

test "a label keeps its number until the plain name is free" {
  expect names_for([["a"], ["A"]], [("f0", "a (7)"), ("f1", "A")]) == ["a (7)", "A"]
  expect names_for([["a"]], [("f0", "a (7)")]) == ["a"]
  expect names_for([["Tax"]], [("f0", "tax")]) == ["Tax"]
}

test "a label is found whatever its case or the encoding of its accents, and no more loosely" {
  directory = Directory(Map.of_pairs([("a", "Caf\u{e9}"), ("b", "Tax"), ("c", "Tax\u{a0}")]))
  expect directory.find("CAFE\u{301}") == "a" and directory.find("Cafe") is none
  expect directory.find("tax") == "b" and directory.find("tax\u{a0}") == "c"
  expect directory.find("Caf\u{e9}\u{a0}") is none
}

test "of two labels that only some servers tell apart, the one with the exact name is found" {
  directory = Directory(Map.of_pairs([("a", "Maße"), ("b", "Masse")]))
  expect directory.find("Maße") == "a" and directory.find("Masse") == "b"
}

test is_legal {
  "a/b c"         => true
  "x".repeat(200) => true
  "x".repeat(201) => false
  ""              => false
  "a//b"          => false
  "a/"            => false
  "a /b"          => false
  "a/ b"          => false
  "100%"          => false
  "a\nb"          => false
}

test "any folders get legal names that no other label has" (
  paths: List<List<Text>>,
  other: Text,
  padding: u8,
) {
  padded = paths.map(path => ["x".repeat(padding)] + path)
  for name in names_for(paths + padded + padded, [("other", other)]) {
    expect is_legal(name) and unicode.name_key(name) != unicode.name_key(other)
  }
}

// A test measures CPU time in steps, so this doesn't depend on the machine.
fn quick_names_for(paths: [List<Text>]) -> List<Text> {
  tasks.isolated(limits: tasks.Limits { cpu: :total(5s) }, () => names_for(paths))
}

test "thousands of folders below one long path are named quickly" {
  paths = List.filled_by<List<Text>>(3000, i => ["Ü".repeat(110), "{i}"])
  expect quick_names_for(paths).last() == "{"Ü".repeat(96)} (3000)"
}

test "however their names clash, thousands of folders are named quickly" {
  kind = each(0..4)
  paths = List.filled_by<List<Text>>(4000, i => match kind {
    0 => ["Tax"]
    1 => [i.to_radix(2, 12).replace("0", "a").replace("1", "A")]
    2 => [i.to_radix(2, 12).replace("0", "%").replace("1", "*")]
    else => ["x".repeat(197) + "{(i / 8).zero_pad(3)}"]  // A number cuts off what differs.
  })

  expect quick_names_for(paths).size == 4000
}
