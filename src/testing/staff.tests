// What staff do on the old server during a run, for tests that draw it at random.
import ./cues { Cue, at_call }
import ./fake_old { Action, day }
import ./mailboxes { no, yes }

// With so few of each, steps often meet at the same folder, name or message.
pub type Index = Int where 0 <= it <= 3
pub type Call = Int where 0 <= it <= 40
pub data Step { call: Call, kind: StepKind, folder: Index, other: Index, message: Index }
pub type StepKind = put_folder | delete_folder | deliver | mark | move | delete
pub type Steps = List<Step> where it.size <= 12

// What a step's indexes choose from. Each folder comes with the paths that it may be given.
pub data Choices { folders: List<(Text, List<List<Text>>)>, messages: List<Text> }

const clashing_paths: List<List<Text>> = [["Inbox"], ["INBOX"], ["Inbox (2)"], ["100* done"]]

pub const in_office = Choices {
  folders: [
    ("in", clashing_paths),
    ("acme", clashing_paths),
    ("empty", clashing_paths),
    ("new folder", clashing_paths),
  ],
  messages: ["invoice", yes, no, ""],
}

// A folder may be renamed into or out of any rule, but never so that the map has to be refused.
fn firm_folder(id: Text, home: List<Text>) -> (Text, List<List<Text>>) {
  (id, [home, ["Junk", id], ["INBOX", id], [id]])
}

pub const in_firm = Choices {
  folders: [
    firm_folder("in", ["INBOX"]),
    firm_folder("sent items", ["Sent Items"]),
    firm_folder("acme", ["Clients", "Acme"]),
    firm_folder("junk", ["Junk"]),
  ],
  messages: ["A", "B", "D", "J"],
}

pub fn script_of(steps: [Step], choices: Choices) -> List<(Cue, Action)> {
  steps.map(step => (at_call("old", skip: step.call), step.action(choices)))
}

fn Step.action(self, choices: Choices) -> Action {
  (folder, paths) = choices.folders[@folder]
  contents = choices.messages[@message]
  match @kind {
    :put_folder => :put_folder(folder, paths[@other])
    :delete_folder => :delete_folder(folder)
    :deliver => :deliver(folder, contents, day(@other))
    :mark => :mark(folder, contents, @other > 1)
    :move => :move(folder, contents, choices.folders[@other].0)
    :delete => :delete(folder, contents)
  }
}
