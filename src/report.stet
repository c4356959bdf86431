// The count for every folder, with which a run ends.
import unicode

// `label` is the label's name, or none if someone has just deleted it.
pub data FolderCount { folder: Text, label: Text?, copies: Int, distinct: Int, in_label: Int }

pub fn table_of(counts: [FolderCount]) -> Text {
  var rows: List<List<Text>> = [["Folder", "Label", "Copies", "Distinct", "In label"]]
  for FolderCount { folder, label, copies, distinct, in_label } in counts {
    rows.push([folder, label else "(missing)", "{copies}", "{distinct}", "{in_label}"])
  }

  unicode.format_table(rows, [:left, :left, :right, :right, :right]).trim_end()
}
