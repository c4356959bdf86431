// mailmove: moves one mailbox from a server with folders to one with labels. See README.md.
import cli
import io
import ./calls { CallFailure, Server }
import ./folder_map { FolderMap, Refusal }
import ./new_server { NewServer }
import ./old_server { OldServer }
import ./passes { Comparison, Move, ListedCopy, Pass }
import ./report
import ./retries { LongWait }

// The first only sends a GET, so every write is one of NewServer's.
claim never uses network except [
  Server.get,
  NewServer.put_label,
  NewServer.delete_label,
  NewServer.upload,
  NewServer.refile,
  NewServer.delete,
]

// Each write is only made inside the function that's named here, so that function's claims cover
// the whole program.
claim never uses NewServer.refile except [Move.change_messages]
claim never uses NewServer.put_label except [Move.run_pass]
claim never uses NewServer.upload except [Move.copy_message]
claim never uses NewServer.delete_label except [Move.run_pass]

// A message is only deleted inside both of these, since the first calls the second. The first has
// the claims about what was read beforehand, and the second those about the plan.
claim never uses NewServer.delete except [Move.run_pass]
claim never uses NewServer.delete except [Move.change_messages]

// Moves the mailbox at OLD_URL to NEW_URL, signing in with OLD_TOKEN and NEW_TOKEN.
data Options {
  passes: PassLimit = 10,  // stop after this many passes, even if none was quiet
  map: cli.File?,          // a JSON list of rules for where folders go
  max_size: SizeLimit?,    // leave behind, and list, messages that are larger than this
  preview: Bool,           // only show which label each folder would get
  allow_deletions: Bool,   // let a pass delete most of the moved mail
}

Options is cli.Cli { max_size as "--max-size BYTES" }

type PassLimit = Int where it >= 1
type SizeLimit = Int where it >= 1

// Returns the last pass.
fn catch_up(edit move: Move, limit: PassLimit) -> Pass {
  claim if succeeds { last Move.run_pass returned pass and identical(pass, result) }
  claim before Move.run_pass(_) {
    every Move.run_pass returned pass { pass.held_back is none }
  }

  var number = 1
  loop {
    pass = move.run_pass()
    Console.print(report.pass_line(number, pass.work, pass.is_steady))
    if pass.is_quiet() or pass.held_back is not none or number == limit { return pass }
    number += 1
  }
}

// Returns none if the move is done, apart from any copies that are over the size limit.
fn why_unfinished(last: Pass, comparison: Comparison) -> LogLine? {
  claim (result is none)
    == (last.is_quiet()
      and last.problems().is_empty()
      and comparison.is_exact
      and every row in comparison.rows {
        if row.count is some(count) { count.label is not none and count.in_label == count.distinct }
      })

  if last.held_back is some(wipe) {
    loss: LogLine = "{wipe.deletions} of the {wipe.moved} moved messages would be deleted"
    "{loss}, so the last pass deleted nothing. If they should go, run it with --allow-deletions"
  } else if not last.is_quiet() {
    "no pass was quiet, so run it again once the mailbox has stopped changing"
  } else if not last.problems().is_empty() {
    "some mail couldn't be moved"
  } else if not comparison.is_exact
      or comparison.rows.any(
        row => row.count is some(count)
          and (count.label is none or count.in_label != count.distinct)
      ) {
    "some labels don't match their folders, so run it again"
  } else {
    none
  }
}

fn name_left_behind(oversized: ListedCopy) { Log.line("mailmove: {oversized.size_notice()}") }

fn run(edit move: Move, limit: PassLimit) -> u8 {
  claim if succeeds and result is 0 | 4 {
    last Move.run_pass returned pass
      and pass.left_behind.is_empty() == (result == 0)
      and pass.is_quiet()
      and pass.held_back is none
      and pass.problems().is_empty()
      and any Move.compare(_, compared) returned comparison {
        identical(compared, pass) and comparison.is_exact
      }
  }

  // Rule 8 of NOTES.md.
  claim if succeeds {
    last Move.run_pass returned pass
      and every left in pass.left_behind { name_left_behind(left) called }
  }

  last = catch_up(edit move, limit)
  comparison = move.compare(last)
  Console.print("\n{report.table_of(comparison.rows)}\n")
  for problem in last.problems() { Log.line("mailmove: {problem}") }
  for oversized in last.left_behind { name_left_behind(oversized) }
  if why_unfinished(last, comparison) is some(reason) {
    return io.report(1, "mailmove: not finished: {reason}")
  }

  if not last.left_behind.is_empty() {
    Console.print(report.finished_line(last.left_behind.size))
    return 4
  }

  Console.print("Done. Every label matches its folder.")
  0
}

fn run_or_preview(edit move: Move, options: Options) -> u8 {
  claim if options.preview { Move.run_pass never called and Move.compare never called }

  if not options.preview { return run(edit move, options.passes) }
  Console.print(report.preview_of(move.preview()))
  0
}

// Returns none once it has said why the file won't do.
fn read_map(file: cli.File) -> FolderMap? {
  folder_map.parse(io.read(file.path())) catch e {
    match e {
      io.Error(unreadable) => Log.line("mailmove: {unreadable}")
      Refusal(refusal) => for problem in refusal.problems {
        Log.line("mailmove: {file}: {problem}")
      }
    }

    none
  }
}

fn main() -> u8 {
  options = cli.read<Options>("mailmove") catch e { return cli.report(e) }
  map = if options.map is some(file) { read_map(file) else return 2 } else { FolderMap() }
  var move = Move(
    old_server.from_env(),
    new_server.from_env(),
    map,
    options.max_size,
    options.allow_deletions,
  ) catch e {
    return io.report(2, "mailmove: {e}")
  }

  run_or_preview(edit move, options) catch e {
    match e {
      CallFailure(failure) => io.report(3, "mailmove: {failure.message}")
      LongWait(wait) => io.report(3, "mailmove: {wait}")
      Refusal(refusal) => {
        for problem in refusal.problems { Log.line("mailmove: {problem}") }
        2
      }
    }
  }
}
