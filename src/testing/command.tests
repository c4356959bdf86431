// Runs the program, inside main.tests' `with_servers`.
import server/scenarios { CommandResult, Peers, run_command, write_file }
import ./map_model { MapRule }
import ./servers { Servers }

with Peers = Servers {}

// Gives these options to the command, and also to the fakes, which judge its calls by them. If runs
// overlap, the fakes go by the one that started last.
pub fn mailmove(
  map: List<MapRule>? = none,
  max_size: Int? = none,
  passes: Int? = none,
  allow_deletions: Bool = false,
  preview: Bool = false,
) -> CommandResult {
  Peers.rules = map else []
  Peers.max_size = max_size
  Peers.allows_deletions = allow_deletions

  var arguments = List<Text>()
  if map is some(rules) {
    write_file("firm.json", "[{rules.map(entry => entry.written()).join(", ")}]")
    arguments.push("--map firm.json")
  }

  if max_size is some(bytes) { arguments.push("--max-size {bytes}") }
  if passes is some(limit) { arguments.push("--passes {limit}") }
  if allow_deletions { arguments.push("--allow-deletions") }
  if preview { arguments.push("--preview") }
  run_command(arguments.join(" "))
}
