// The firm's rules for where each folder goes, as the file that --map names gives them.
import json { Json, RawJson }
import ./label_names { Name }

pub type Action = label(Name) | into(Name) | skip

// `number` is the rule's position in the file, from 1.
pub data Rule { number: Int, folder: List<Text>, action: Action }

// `rules` is by folder path. With no rules, every folder gets a label that's named after its path.
pub type FolderMap { pub readonly rules: Map<List<Text>, Rule> }
  claim every path, rule in @rules { rule.folder == path }

pub fn FolderMap.new() -> FolderMap { FolderMap { rules: Map() } }

// Why a map can't be followed, with a line for each fault.
pub data Refusal { problems: List<LogLine> }

// A rule as it's written.
data Written { folder: List<Text>, label: Text?, into: Text?, skip: Bool? }
Written is Json { null_is_none = false }

data FaultyRule { reason: LogLine }

fn legal_name(text: Text) -> Name {
  Name.of(text) else fail FaultyRule { reason: "{text} isn't a legal name for a label" }
}

fn Written.action(self) -> Action {
  match (@label, @into, @skip) {
    (some(name), none, none) => :label(legal_name(name))
    (none, some(name), none) => :into(legal_name(name))
    (none, none, some(true)) => :skip
    else => fail FaultyRule {
      reason: "it needs exactly one of \"label\", \"into\" and \"skip\": true",
    }
  }
}

fn FolderMap.add(edit self, number: Int, source: RawJson) {
  written = json.decode_strict<Written>(source.text()) catch e { fail FaultyRule { reason: "{e}" } }
  folder = written.folder
  if folder.is_empty() { fail FaultyRule { reason: "its folder is empty" } }
  if @rules.has(folder) {
    fail FaultyRule { reason: "an earlier rule has the same folder" }
  }

  @rules[folder] = Rule { number, folder, action: written.action() }
}

pub fn parse(contents: [u8]) -> FolderMap {
  sources = json.decode<List<RawJson>>(contents) catch e {
    fail Refusal { problems: ["it isn't a JSON list of rules: {e}"] }
  }

  var map = FolderMap(), problems = List<LogLine>()
  for i, source in sources {
    map.add(i + 1, source) catch e { problems.push("rule {i + 1}: {e.reason}") }
  }

  if not problems.is_empty() { fail Refusal { problems } }
  map
}

// Returns the deepest rule that covers the folder at `path`.
pub fn FolderMap.rule_for(self, path: [Text]) -> Rule? {
  claim if result is some(rule) {
    @is_decided_at(path, rule.folder.size) and @rules[path[..rule.folder.size]] == rule
  } else {
    every depth in 0..=path.size { not @rules.has(path[..depth]) }
  }

  for depth in reverse 0..=path.size {
    if @rules.get(path[..depth]) is some(rule) { return rule }
  }

  none
}

// Returns the rules that cover none of the folders at `paths`.
pub fn FolderMap.idle_rules(self, paths: [List<Text>]) -> List<Rule> {
  var covering = Set<Int>()
  for path in paths {
    for depth in 0..=path.size {
      if @rules.get(path[..depth]) is some(rule) { covering.add(rule.number) }
    }
  }

  @rules.values().filter(rule => not covering.has(rule.number))
}

// Whether there's a rule for the first `depth` levels of `path`, and none for more of them.
pub spec fn FolderMap.is_decided_at(self, path: [Text], depth: Int) -> Bool {
  0 <= depth <= path.size
    and @rules.has(path[..depth])
    and every deeper in depth + 1..=path.size { not @rules.has(path[..deeper]) }
}

pub spec fn FolderMap.leaves_out(self, path: [Text]) -> Bool {
  opaque
  any depth in 0..=path.size {
    @is_decided_at(path, depth) and @rules[path[..depth]].action is :skip
  }
}

// Whether the folder at `path` goes into a shared label, as those below it don't.
pub spec fn FolderMap.shares(self, path: [Text]) -> Bool {
  @rules.get(path) is some(rule) and rule.action is :into(_)
}
