// The server with folders (see API.md). It's only ever read.
import error
import json { Json }
import web
import ./calls { CallFailure, Server }
import ./dates { Date }

pub type OldServer { api: Server }

pub data Mailbox is Json { id: Text, state: Text }
pub data Folder is Json { id: Text, path: List<Text> }

// How a folder is shown to the user. A slash wouldn't do, since names may have one.
pub fn title_of(path: [Text]) -> Text { path.join(" > ") }

pub fn Folder.title(self) -> Text { title_of(@path) }

// One copy of a message, as its folder lists it.
pub data Entry { id: Text, size: Size, date: Date, is_read: Bool, etag: Text? }
Entry is Json { is_read as "read" }

fn explain(action: LogLine, e: error.Error) -> CallFailure {
  CallFailure { message: "can't {action} on the old server: {e}", is_missing: e.cause is :missing }
}

pub fn from_env() -> OldServer {
  OldServer { api: Server("old", web.from_env(url: "OLD_URL", bearer: "OLD_TOKEN")) }
}

pub fn OldServer.mailbox(self) -> Mailbox {
  @api.get_json<Mailbox>("/mailbox") catch error.Error(e) { fail explain("read the mailbox", e) }
}

pub fn OldServer.folders(self) -> List<Folder> {
  folders = @api.list<Folder>("/folders") catch error.Error(e) {
    fail explain("list the folders", e)
  }

  // A closed account may look like this, and following it would delete all that was moved.
  if folders.is_empty() {
    fail CallFailure { message: "the old server lists no folders at all" }
  }

  // A folder can be on two pages if the list changes while it's read.
  Map.of(folders, folder => (folder.id, folder)).values()
}

pub fn OldServer.entries(self, folder: Folder) -> List<Entry> {
  @api.list<Entry>("/folders/{folder.id}/messages") catch error.Error(e) {
    fail explain("list {folder.title()}", e)
  }
}

pub fn OldServer.download(self, folder: Folder, entry: Entry) -> List<u8> {
  // What it returns is the version that was listed.
  claim if succeeds {
    last Server.get returned response
      and result == response.body
      and result.size == entry.size
      and (entry.etag is none or response.header("etag") == entry.etag)
  }

  action: LogLine = "fetch message {entry.id} of {folder.title()}"
  path: Url = "/folders/{folder.id}/messages/{entry.id}"
  response = @api.get(path, :message(entry.size)) catch error.Error(e) { fail explain(action, e) }

  // A body with no length of its own looks whole even when it was cut off.
  if response.body.size != entry.size {
    fail explain(action, error.other("it has {response.body.size} bytes, not {entry.size}"))
  }

  if entry.etag is some(etag) and response.header("etag") != etag {
    fail explain(action, error.other("its ETag isn't the one that was listed"))
  }

  response.body
}
