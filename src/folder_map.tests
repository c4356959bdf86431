// Returns no lines if the map is accepted.
fn problems_in(contents: Str) -> List<Text> {
  _ = parse(contents) catch e { return e.problems.map(problem => problem.unquoted()) }
  []
}

test "a file that isn't a list is refused" {
  contents: Text = each("", "null", `{}`, `{"folder": ["A"], "label": "B"}`, "[", "[] []", `"[]"`)
  [problem] = problems_in(contents) else panic("there should be one problem")
  expect problem.starts_with("it isn't a JSON list of rules: ")
}

test "an empty list is a map" { expect parse("[]") == FolderMap() }

test "a faulty rule is named by its number" {
  rule: Text = each(
    `null`,
    `["B"]`,
    `{"label": "C"}`,
    `{"folder": [], "label": "C"}`,
    `{"folder": null, "label": "C"}`,
    `{"folder": "B", "label": "C"}`,
    `{"folder": ["B", 1], "label": "C"}`,
    `{"folder": ["A"], "label": "C"}`,
    `{"folder": ["B"]}`,
    `{"folder": ["B"], "label": null}`,
    `{"folder": ["B"], "label": ""}`,
    `{"folder": ["B"], "label": "C//D"}`,
    `{"folder": ["B"], "label": "100% done"}`,
    `{"folder": ["B"], "label": "C", "label": "D"}`,
    `{"folder": ["B"], "label": "C", "note": "D"}`,
    `{"folder": ["B"], "into": " C"}`,
    `{"folder": ["B"], "into": "C", "label": "C"}`,
    `{"folder": ["B"], "into": "C", "skip": true}`,
    `{"folder": ["B"], "skip": false}`,
    `{"folder": ["B"], "skip": "true"}`,
    `{"folder": ["B"], "label": "C", "skip": true}`,
    `{"folder": ["B"], "label": "C", "skip": false}`,
    `{"folder": ["B"], "label": null, "skip": true}`,
  )
  [problem] = problems_in(`[{"folder": ["A"], "label": "A"}, ` + rule + "]")
    else panic("there should be one problem")
  expect problem.starts_with("rule 2: ")
}

test "every faulty rule is named" {
  expect problems_in(`[{"folder": [], "label": "A"}, {"folder": ["B"], "label": "B/"}]`)
    == ["rule 1: its folder is empty", `rule 2: "B/" isn't a legal name for a label`]
}

const nested = `
  [
    {"folder": ["A", "B", "C"], "label": "x"},
    {"folder": ["A"], "label": "y"},
    {"folder": ["A", "B"], "label": "z"}
  ]
  `

fn winner(path: [Text]) -> Int? {
  (parse(nested) catch _ { return none }).rule_for(path)?.number
}

test winner {
  ["A"]                => 2
  ["A", "b"]           => 2
  ["A", "B"]           => 3
  ["A", "B", "D"]      => 3
  ["A", "B", "C", "D"] => 1
  ["a"]                => none
  ["A/B"]              => none
  ["AB"]               => none
  ["B", "A"]           => none
  []                   => none
}

test "a rule is idle only if no folder is at or below its path" {
  expect parse(nested).idle_rules([["A", "B", "D"], ["C"]]).map(rule => rule.number) == [1]
  expect parse(nested).idle_rules([["a"]]).size == 3
}
