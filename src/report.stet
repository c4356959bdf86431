// What the user is told: a line for each pass, and at the end a count for every folder.
import unicode

// The changes that one pass sent to the new server.
pub data Work { copied: Int = 0, updated: Int = 0, deleted: Int = 0, labels_changed: Int = 0 }

pub fn pass_line(number: Int, work: Work, is_steady: Bool) -> Text {
  messages = "{work.copied} copied, {work.updated} updated, {work.deleted} deleted"
  labels = work.labels_changed.with_noun("label", "labels")
  note = if is_steady { "" } else { " The old server changed meanwhile." }
  "Pass {number}: {messages}, {labels} changed.{note}"
}

pub fn finished_line(left_behind: Size) -> Text {
  noun = if left_behind == 1 { "copy" } else { "copies" }
  "Finished, apart from {left_behind} {noun} over the size limit."
}

// `label` is the label's name, or none if someone has just deleted it. `copies` and `distinct` are
// none if the folder's messages couldn't be listed.
pub data FolderCount { label: Text?, copies: Size?, distinct: Size?, in_label: Int }

// `count` is none if the map leaves the folder out.
pub data Row { folder: Text, count: FolderCount? }

const left_out = "(left out)"

fn cell(count: Size?) -> Text {
  if count is some(number) { "{number}" } else { "?" }
}

pub fn table_of(rows: [Row]) -> Text {
  var lines: List<List<Text>> = [["Folder", "Label", "Copies", "Distinct", "In label"]]
  for Row { folder, count } in rows {
    if count is some(FolderCount { label, copies, distinct, in_label }) {
      lines.push([folder, label else "(missing)", cell(copies), cell(distinct), "{in_label}"])
    } else {
      lines.push([folder, left_out, "-", "-", "-"])
    }
  }

  unicode.format_table(lines, [:left, :left, :right, :right, :right]).trim_end()
}

// Each folder comes with its label's name, or none if it's left out.
pub fn preview_of(rows: [(Text, Text?)]) -> Text {
  var lines: List<List<Text>> = [["Folder", "Label"]]
  for (folder, label) in rows { lines.push([folder, label else left_out]) }
  unicode.format_table(lines, []).trim_end()
}
