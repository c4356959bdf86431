// mailmove: moves one mailbox from a server with folders to one with labels. See README.md.
import cli
import io
import ./new_server
import ./old_server
import ./passes { Move }
import ./report

// Moves the mailbox at OLD_URL to NEW_URL, signing in with OLD_TOKEN and NEW_TOKEN.
data Options is cli.Cli {}

fn run(move: Move) { Console.print(report.table_of(move.count(move.run_pass()))) }

fn main() -> u8 {
  _ = cli.read<Options>("mailmove") catch e { return cli.report(e) }
  move = Move(old_server.from_env(), new_server.from_env()) catch e {
    return io.report(2, "mailmove: {e}")
  }

  run(move) catch e { return io.report(3, "mailmove: {e.message}") }
  0
}
