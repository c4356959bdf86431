// What a map asks for, in the ticket's words and with none of the program's code.
import json

pub type MapAction = label(Text) | skip
pub data MapRule { folder: List<Text>, action: MapAction }

pub fn MapRule.written(self) -> Text {
  rule = json.object().put("folder", @folder)
  match @action {
    :label(name) => rule.put("label", name).finish()
    :skip => rule.put("skip", true).finish()
  }
}

pub fn MapRule.covers(self, path: [Text]) -> Bool { path.first_items(@folder.size) == @folder }

// `own` has the levels of the label's name, before they're cleaned.
pub type Goal = own(List<Text>) | left_out

pub fn goal_of(rules: [MapRule], path: [Text]) -> Goal {
  covering = rules.filter(rule => rule.covers(path))
  rule = covering.max_by(rule => rule.folder.size) else return :own(copy path)
  below = copy path[rule.folder.size..]
  match rule.action {
    :label(name) => :own([name] + below)
    :skip => :left_out
  }
}
