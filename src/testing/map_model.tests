// What a map asks for, by README.md's rules and with none of the program's code.
import json

pub type MapAction = label(Text) | into(Text) | skip
pub data MapRule { folder: List<Text>, action: MapAction }

pub fn rule(folder: [Text], take action: MapAction) -> MapRule {
  MapRule { folder: copy folder, action }
}

pub fn MapRule.written(self) -> Text {
  object = json.object().put("folder", @folder)
  match @action {
    :label(name) => object.put("label", name).finish()
    :into(name) => object.put("into", name).finish()
    :skip => object.put("skip", true).finish()
  }
}

pub fn MapRule.covers(self, path: [Text]) -> Bool { path.first_items(@folder.size) == @folder }

// `own` has the levels of the label's name, before they're cleaned, and `shared` a label's id. A
// folder is `stuck` if its `into` label isn't among `labels`.
pub type Goal = own(List<Text>) | shared(Text) | left_out | stuck

// `labels` has the names of the labels that no move created, by id. They have to be ASCII.
pub fn goal_of(rules: [MapRule], labels: Map<Text, Text>, path: [Text]) -> Goal {
  covering = rules.filter(entry => entry.covers(path))
  deepest = covering.max_by(entry => entry.folder.size) else return :own(copy path)
  below = copy path[deepest.folder.size..]
  match deepest.action {
    :label(name) => :own([name] + below)
    :into(name) => {
      label =
        labels.keys().first_where(id => labels[id].equals_no_case_ascii(name)) else return :stuck
      if below.is_empty() { :shared(label) } else { :own([labels[label]] + below) }
    }
    :skip => :left_out
  }
}

// Returns the position among `listed` of the folder whose label this one's name builds on. That's
// its nearest listed ancestor, unless a rule below that ancestor covers it.
pub fn ancestor_of(rules: [MapRule], listed: [List<Text>], path: [Text]) -> Int? {
  above = listed.filter(other => 0 < other.size < path.size and path[..other.size] == other)
  nearest = try above.max_by(other => other.size)
  if rules.any(entry => entry.covers(path) and entry.folder.size > nearest.size) { return none }
  listed.find(nearest)
}
