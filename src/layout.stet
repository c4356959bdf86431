// Decides which label each folder goes to, by the map.
import ./folder_map { FolderMap }
import ./ids { Owner }
import ./old_server { Folder }

// `paths` has the levels that each folder's label is to be named after, by label id.
pub data Layout { paths: Map<Text, List<Text>> = Map() }

fn levels_of(name: Str) -> List<Text> { name.split('/').map(level => copy level) }

pub fn arrange(map: FolderMap, owner: Owner, folders: [Folder]) -> Layout {
  var layout = Layout {}
  for folder in folders {
    layout.paths[owner.label_id(folder.id)] = match map.rule_for(folder.path) {
      none => folder.path
      some(rule) => match rule.action {
        :label(name) => levels_of(name) + folder.path[rule.folder.size..]
      }
    }
  }

  layout
}
