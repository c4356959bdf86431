// Decides which label each folder goes to, by the map.
import ./folder_map { FolderMap, Refusal }
import ./ids { Owner }
import ./old_server { Folder }

// `labels` has the label id of each folder that isn't left out. `paths` has the levels that each
// label is to be named after, by its id.
pub data Layout { labels: Map<Folder, Text> = Map(), paths: Map<Text, List<Text>> = Map() }

// Where one folder goes. `own` has the levels that its label is named after.
type Place = own(List<Text>) | left_out

fn levels_of(name: Str) -> List<Text> { name.split('/').map(level => copy level) }

fn place_of(map: FolderMap, folder: Folder) -> Place {
  rule = map.rule_for(folder.path) else return :own(folder.path)
  below = folder.path[rule.folder.size..]
  match rule.action {
    :label(name) => :own(levels_of(name) + below)
    :skip => :left_out
  }
}

pub fn arrange(map: FolderMap, owner: Owner, folders: [Folder]) -> Layout {
  var layout = Layout {}
  for folder in folders {
    match place_of(map, folder) {
      :own(path) => {
        label = owner.label_id(folder.id)
        layout.labels[folder] = label
        layout.paths[label] = path
      }
      :left_out => {}
    }
  }

  // Following such a map would delete all that was moved.
  if layout.labels.is_empty() {
    fail Refusal {
      problems: folders.map(folder => "the map leaves out every folder, even {folder.title()}"),
    }
  }

  layout
}
