// What --preview shows.
part of passes

// Returns each folder's title, and the name that a first pass would give its label. That's none if
// the folder is left out.
pub fn Move.preview(edit self) -> List<(Text, Text?)> {
  // Rule 7 of NOTES.md. The first only sends a GET, and the second ends one.
  claim never uses network except [Server.get, web.Http.close]
  claim OldServer.entries never called and NewServer.messages never called

  owner = Owner(@source.mailbox().id)
  folders = @source.folders()
  labels = @target.labels()
  places = @lay_out(owner, folders, labels)

  var names = copy labels
  for label, name in label_names.assign(places.paths, labels) { names[label] = name }
  folders.map(folder => (folder.title(), places.labels.get(folder).map(label => names[label])))
}
