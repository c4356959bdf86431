// Decides which label each folder goes to, by the map.
import ./folder_map { FolderMap, Refusal }
import ./ids { Owner }
import ./label_names { Directory }
import ./old_server { Folder }

// - `labels` has the label id of each folder that isn't left out.
// - `paths` has the levels that each of the move's own labels is to be named after, by its id.
// - `shared` has the other labels that folders go into.
pub data Layout {
  labels: Map<Folder, Text> = Map(),
  paths: Map<Text, List<Text>> = Map(),
  shared: Set<Text> = Set(),
}

// Where one folder goes. `own` has the levels that its label is named after, and `shared` a label's
// id.
type Place = own(List<Text>) | shared(Text) | left_out | nowhere(LogLine)

fn levels_of(name: Str) -> List<Text> { name.split('/').map(level => copy level) }

fn place_of(
  map: FolderMap,
  existing: Map<Text, Text>,
  directory: Directory,
  folder: Folder,
) -> Place {
  rule = map.rule_for(folder.path) else return :own(folder.path)
  below = folder.path[rule.folder.size..]
  match rule.action {
    :label(name) => :own(levels_of(name) + below)
    :skip => :left_out
    :into(name) => {
      label = directory.find(name) else return :nowhere(
        "folder {folder.title()} needs the label {name}, which the new server lacks"
      )

      // A move renames and deletes its own labels, and takes other mail out of them.
      if ids.is_from_a_move(label) {
        return :nowhere(
          "folder {folder.title()} needs the label {existing[label]}, which a move created"
        )
      }

      if below.is_empty() { :shared(label) } else { :own(levels_of(existing[label]) + below) }
    }
  }
}

// `existing` has the name of every label on the new server, by its id.
pub fn arrange(
  map: FolderMap,
  owner: Owner,
  folders: [Folder],
  existing: Map<Text, Text>,
) -> Layout {
  directory = Directory(existing)
  var layout = Layout {}, sharers = Map<Text, Folder>(), problems = List<LogLine>()
  for folder in folders {
    match place_of(map, existing, directory, folder) {
      :own(path) => {
        label = owner.label_id(folder.id)
        layout.labels[folder] = label
        layout.paths[label] = path
      }
      :shared(label) => if sharers.get(label) is some(first) {
        both: LogLine = "folders {first.title()} and {folder.title()}"
        problems.push("{both} would both go into the label {existing[label]}")
      } else {
        sharers[label] = folder
        layout.labels[folder] = label
        layout.shared.add(label)
      }
      :left_out => {}
      :nowhere(problem) => problems.push(problem)
    }
  }

  if not problems.is_empty() { fail Refusal { problems } }

  // Following such a map would delete all that was moved.
  if layout.labels.is_empty() {
    fail Refusal {
      problems: folders.map(folder => "the map leaves out every folder, even {folder.title()}"),
    }
  }

  layout
}
