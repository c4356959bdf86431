// Decides which label each folder goes to, by the map.
import ./folder_map { FolderMap, Refusal }
import ./ids { Owner }
import ./label_names { Directory, NamePath, levels_of }
import ./old_server { Folder }

// - `labels` has the label id of each folder that isn't left out.
// - `paths` has what each of the move's own labels is to be named after, by its id.
// - `shared` has the other labels that folders go into.
pub data Layout {
  labels: Map<Folder, Text> = Map(),
  paths: Map<Text, NamePath> = Map(),
  shared: Set<Text> = Set(),
}

// Where one folder goes. `own` has what its label is named after, and `shared` a label's id.
type Place = own(NamePath) | shared(Text) | left_out | nowhere(LogLine)

// A name starts with the nearest listed ancestor's, unless a deeper rule gives its start. `listed`
// has the id that a folder's own label would have, for each listed path.
fn place_of(
  map: FolderMap,
  existing: Map<Text, Text>,
  directory: Directory,
  listed: Map<List<Text>, Text>,
  folder: Folder,
) -> Place {
  claim (result is :left_out) == map.leaves_out(folder.path)
  claim if result is :own(_) { not map.shares(folder.path) }
  claim if result is :shared(label) { map.shares(folder.path) and not ids.is_from_a_move(label) }

  path = folder.path
  rule = map.rule_for(path)
    else return :own(below_ancestor(listed, path, min_depth: 1) else NamePath { levels: path })

  depth = rule.folder.size
  match rule.action {
    :label(name) => :own(below_ancestor(listed, path, min_depth: depth)
      else NamePath { levels: levels_of(name) + path[depth..] })
    :skip => :left_out
    :into(name) => {
      label = directory.find(name) else return :nowhere(
        "folder {folder.title()} needs the label {name}, which the new server lacks"
      )

      // A move renames and deletes its own labels, and takes other mail out of them.
      if ids.is_from_a_move(label) {
        return :nowhere(
          "folder {folder.title()} needs the label {existing[label]}, which a move created"
        )
      }

      if path.size == depth { return :shared(label) }

      // The rule's own folder has no label of its own to build on.
      :own(below_ancestor(listed, path, min_depth: depth + 1)
        else NamePath { levels: levels_of(existing[label]) + path[depth..] })
    }
  }
}

// Names the folder at `path` after its nearest listed ancestor. Returns none unless that has at
// least `min_depth` levels.
fn below_ancestor(listed: Map<List<Text>, Text>, path: [Text], min_depth: Size) -> NamePath? {
  for depth in reverse min_depth..path.size {
    if listed.get(path[..depth]) is some(ancestor) {
      return NamePath { ancestor, levels: copy path[depth..] }
    }
  }

  none
}

// `existing` has the name of every label on the new server, by its id.
pub fn arrange(
  map: FolderMap,
  owner: Owner,
  folders: [Folder],
  existing: Map<Text, Text>,
) -> Layout {
  claim if succeeds {
    places_each(result, map, folders) and not result.labels.is_empty()
  }

  claim if succeeds { follows(result, map, owner) }
  claim if succeeds { names_only(result, map, owner, folders) }
  claim if succeeds { shares_only(result, folders) }

  // Rule 2 of NOTES.md, whatever the map says.
  claim if succeeds { keeps_folders_apart(result.labels) }

  // Rule 5: a move only renames and deletes labels that it owns.
  claim if succeeds {
    every label in result.shared { not ids.is_from_a_move(label) and not owner.owns(label) }
  }

  directory = Directory(existing)

  // Of two folders with one path, the first is the ancestor.
  listed = Map.of(folders.reversed(), folder => (folder.path, owner.label_id(folder.id)))
  var layout = Layout {}, sharers = Map<Text, Folder>(), problems = List<LogLine>()
  for at, folder in folders {
    invariant if problems.is_empty() { places_each(layout, map, folders[..at]) }
    invariant follows(layout, map, owner)
    invariant keeps_folders_apart(layout.labels)
    invariant every _, label in layout.labels { owner.owns(label) or layout.shared.has(label) }
    invariant names_only(layout, map, owner, folders)
    invariant every label in layout.shared {
      not ids.is_from_a_move(label) and not owner.owns(label)
    }

    invariant every label in layout.shared { sharers.has(label) and folders.has(sharers[label]) }
    invariant every label, sharer in sharers {
      layout.labels.get(sharer) == label
        and place_of(map, existing, directory, listed, sharer) == :shared(label)
    }

    invariant every placed, label in layout.labels {
      label == owner.label_id(placed.id) or sharers.get(label) == placed
    }

    match place_of(map, existing, directory, listed, folder) {
      :own(name_path) => {
        label = owner.label_id(folder.id)
        prove every other, taken in layout.labels { other.id == folder.id or taken != label } by {
          ids.folders_never_share_a_label(owner, other.id, folder.id)
        }

        layout.labels[folder] = label
        layout.paths[label] = name_path
      }
      :shared(label) => if sharers.get(label) is some(first) {
        both: LogLine = "folders {first.title()} and {folder.title()}"
        problems.push("{both} would both go into the label {existing[label]}")
      } else {
        prove not layout.shared.has(label) and not owner.owns(label)
        prove every _, taken in layout.labels { taken != label }
        sharers[label] = folder
        layout.labels[folder] = label
        layout.shared.add(label)
      }
      :left_out => {}
      :nowhere(problem) => problems.push(problem)
    }
  }

  if not problems.is_empty() { fail Refusal { problems } }

  // Following such a map would delete all that was moved.
  if layout.labels.is_empty() {
    fail Refusal {
      problems: folders.map(folder => "the map leaves out every folder, even {folder.title()}"),
    }
  }

  layout
}

// A folder has a label unless the map leaves it out.
pub spec fn places_each(layout: Layout, map: FolderMap, folders: [Folder]) -> Bool {
  every folder in folders { layout.labels.has(folder) or map.leaves_out(folder.path) }
}

// That label is a shared one if the map says so, and otherwise the folder's own.
pub spec fn follows(layout: Layout, map: FolderMap, owner: Owner) -> Bool {
  every folder, label in layout.labels {
    not map.leaves_out(folder.path)
      and if map.shares(folder.path) {
        layout.shared.has(label)
      } else {
        label == owner.label_id(folder.id) and layout.paths.has(label)
      }
  }
}

// The only labels to be named are these folders' own.
pub spec fn names_only(layout: Layout, map: FolderMap, owner: Owner, folders: [Folder]) -> Bool {
  opaque
  every label, _ in layout.paths {
    any folder in folders {
      has_own_label(map, folder) and label == owner.label_id(folder.id)
    }
  }
}

// A label is only shared while one of these folders goes into it.
spec fn shares_only(layout: Layout, folders: [Folder]) -> Bool {
  opaque
  every label in layout.shared {
    any folder in folders { layout.labels.get(folder) == label }
  }
}

pub spec fn has_own_label(map: FolderMap, folder: Folder) -> Bool {
  not map.leaves_out(folder.path) and not map.shares(folder.path)
}

pub spec fn keeps_folders_apart(labels: Map<Folder, Text>) -> Bool {
  opaque
  every a, a_label in labels {
    every b, b_label in labels { a.id == b.id or a_label != b_label }
  }
}
