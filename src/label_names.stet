// Turns folder paths into label names that the new server accepts (see API.md).
import unicode

const max_name_bytes = 200
const forbidden = ascii_set_where(c => c < ' ' or c == 127 or c is '\\' | '"' | '*' | '%' | '^')

pub type Name = Text where is_legal(it)

fn is_legal(name: Str) -> Bool {
  name.size <= max_name_bytes
    and name.find_in(forbidden) is none
    and name.split('/').all(level => not level.is_empty() and level.trim_chars(" ") == level)
}

// What's left of a name without its case or the encoding of its accents. unicode.name_key won't do
// to find a label, since it also drops a no-break space at either end.
fn spelling(name: Str) -> Text { unicode.nfc(unicode.fold_full(unicode.nfd(name))) }

// Finds labels by name, as the new server compares names.
pub type Directory { by_name: Map<Text, Text>, by_spelling: Map<Text, Text> }

// `existing` has the name of every label on the new server, by its id.
pub fn Directory.new(existing: Map<Text, Text>) -> Directory {
  Directory {
    by_name: Map.of_pairs(existing.map((label, name) => (name, label))),
    by_spelling: Map.of_pairs(existing.map((label, name) => (spelling(name), label))),
  }
}

// Returns the label's id. An exact name comes first, in case the server tells ß from ss.
pub fn Directory.find(self, name: Str) -> Text? {
  @by_name.get(name) else @by_spelling.get(spelling(name))
}

fn level_name(folder_name: Str) -> Text {
  var level = ""
  for c in folder_name.trim_chars(" ").chars {
    // A slash in a folder's own name would look like another level.
    is_allowed = c != '/' and not (u8.of(Int(c)) is some(byte) and forbidden.has(byte))
    level.push_char(if is_allowed { c } else { '_' })
  }

  if level.is_empty() { "_" } else { level }
}

const separators = ascii_set("/ ")

// The name that a folder would like, or with a `number` above 1, one that it can fall back on.
fn candidate(path: [Text], number: Int) -> Name {
  suffix = if number > 1 { " ({number})" } else { "" }
  whole = if path.is_empty() { "_" } else { path.map(name => level_name(name)).join("/") }
  "{whole.first_bytes(max_name_bytes - suffix.size).trim_chars(separators)}{suffix}"
}

// What names have in common if they may clash once they're cut to make room for a number.
fn stem_of(name: Str) -> Text {
  unicode.name_key(name.first_bytes(max_name_bytes - " (999999)".size))
}

// The number in a name such as "Clients (2)".
fn number_in(name: Str) -> Int? {
  (_, ending) = name.cut_last('(')
  (try (try ending).strip_suffix(")")).to_int()
}

// The names that are in use on the new server, or have been promised to a label. A name that a
// label gives up stays reserved, so renames can be sent in any order.
// A key can have several holders, since the new server tells apart some names that have one key.
// `last_numbers` has the highest number that has been given to each stem.
type Registry {
  holders_by_key: Map<Text, Set<Text>>,
  name_by_label: Map<Text, Text>,
  last_numbers: Map<Text, Int> = Map(),
}

// `existing` has the name of every label on the new server, by its id.
fn Registry.new(existing: Map<Text, Text>) -> Registry {
  claim every label, name in existing { result.reserves(label, name) }

  var registry = Registry { holders_by_key: Map(), name_by_label: existing }
  for label, name in existing { registry.reserve(label, name) }
  registry
}

spec fn Registry.reserves(self, label: Text, name: Text) -> Bool {
  @holders_by_key.get(unicode.name_key(name)) is some(holders) and holders.has(label)
}

fn Registry.reserve(edit self, label: Text, name: Text) {
  @holders_by_key.get_or_insert(unicode.name_key(name), Set()).add(label)
}

fn Registry.is_free_for(self, label: Str, name: Str) -> Bool {
  holders = @holders_by_key.get(unicode.name_key(name)) else return true
  holders.all(holder => holder == label)
}

fn Registry.choose(edit self, label: Str, path: [Text]) -> Name {
  claim @is_free_for(label, result)

  plain = candidate(path, 1)
  if @is_free_for(label, plain) { return plain }

  // A label keeps its number, or each deleted folder would renumber all that came after it.
  if @name_by_label.get(label) is some(current) and number_in(current) is some(number) {
    kept = candidate(path, number)
    if kept == current and @is_free_for(label, kept) { return kept }
  }

  // Starting from 2 each time would take minutes for thousands of folders with one stem.
  stem = stem_of(plain)
  var number = @last_numbers.get(stem) else 1
  loop {
    number += 1
    numbered = candidate(path, number)
    if @is_free_for(label, numbered) {
      @last_numbers[stem] = number
      return numbered
    }
  }
}

pub fn levels_of(name: Str) -> List<Text> { name.split('/').map(level => copy level) }

// What a label is named after: the name that the `ancestor` label gets, if there is one, and then
// these `levels`. The ancestor is the nearest that's listed, so there may be several levels.
pub data NamePath { ancestor: Text? = none, levels: List<Text> }

// The levels of a label's name as it would be if no ancestor's name were cut or numbered.
fn all_levels(paths: Map<Text, NamePath>, label: Text) -> List<Text> {
  var lineage: List<Text> = [label], above = paths[label].ancestor
  while above is some(ancestor) {
    lineage.push(ancestor)
    above = paths[ancestor].ancestor
  }

  lineage.reversed().flat_map(member => paths[member].levels)
}

// Of the labels that want one name, the first to be named gets it. Turns compare field by field:
// - Shallow names go first, by their `depth` once they're cut. So an ancestor is never in a later
//   round than those below it, and names that clash are in the same one.
// - Within a round, labels go by their `position` in the list of folders.
// - A name that's cut back to its ancestor's depth has to wait for it. It takes the ancestor's
//   position if that's later, and then follows it by its greater `uncut_depth`.
data Turn is Ordered { depth: Size, position: Size, uncut_depth: Size }

// Every label comes after its ancestor.
fn naming_order(paths: Map<Text, NamePath>) -> List<Text> {
  claim every label: Text { result.has(label) == paths.has(label) }

  labels = paths.keys()
  var turns = Map<Text, Turn>()
  for position, label in labels {
    levels = all_levels(paths, label)
    depth = levels_of(candidate(levels, 1)).size
    turns[label] = Turn { depth, position, uncut_depth: levels.size }
  }

  // This goes from the top down, so that an ancestor's own position is settled first.
  for label in labels.sorted_by(label => turns[label].uncut_depth) {
    ancestor = turns[paths[label].ancestor else continue]
    edit turn = turns[label]
    if turn.depth == ancestor.depth { turn.position = max(turn.position, ancestor.position) }
  }

  labels.sorted_by(label => turns[label])
}

// Names each folder's label. `paths` and the result are by label id, as `existing` is.
pub fn assign(paths: Map<Text, NamePath>, existing: Map<Text, Text>) -> Map<Text, Name> {
  claim every label: Text { result.has(label) == paths.has(label) }

  // No two folders get names that the new server would take for the same one.
  claim every a, a_name in result {
    every b, b_name in result {
      a == b or unicode.name_key(a_name) != unicode.name_key(b_name)
    }
  }

  // Nor does one get a name like that of another label that's already there.
  claim every label, name in result {
    every other, taken in existing {
      other == label or unicode.name_key(name) != unicode.name_key(taken)
    }
  }

  var registry = Registry.new(existing), names = Map<Text, Name>()
  for label in naming_order(paths) {
    invariant every named, name in names { registry.reserves(named, name) }
    invariant every other, taken in existing { registry.reserves(other, taken) }

    NamePath { ancestor, levels } = paths[label]
    start: List<Text> = if ancestor is some(above) { levels_of(names[above]) } else { [] }
    name = registry.choose(label, start + levels)
    registry.reserve(label, name)
    names[label] = name
  }

  names
}
