// mailmove: moves one mailbox from a server with folders to one with labels. See README.md.
import cli
import io
import tasks
import unicode
import ./ids { Owner }
import ./old_server { OldServer }

// Moves the mailbox at OLD_URL to NEW_URL, signing in with OLD_TOKEN and NEW_TOKEN.
data Options is cli.Cli {}

fn count_folders(source: OldServer) {
  owner = Owner(source.mailbox().id)
  var rows: List<List<Text>> = [["Folder", "Copies", "Distinct"]]
  for folder in source.folders() {
    copies = tasks.map(source.entries(folder), max_tasks: 8, entry => {
      owner.message_id(source.download(folder, entry))
    })

    rows.push([folder.title(), "{copies.size}", "{Set.of(copies).size}"])
  }

  Console.print(unicode.format_table(rows, [:left, :right, :right]).trim_end())
}

fn main() -> u8 {
  _ = cli.read<Options>("mailmove") catch e { return cli.report(e) }
  source = old_server.from_env() catch e { return io.report(2, "mailmove: {e}") }
  count_folders(source) catch e { return io.report(3, "mailmove: {e.message}") }
  0
}
