// Points in a run, at which a test has someone act on one of the servers.

// The moment just before a call is answered. Calls count from when the cue is given to the fakes.
// It waits for `state_reads` reads of the old server's state, and then lets `skip` calls go by that
// begin with `prefix`.
pub type Cue { state_reads: Int, prefix: Text, skip: Int }

// A call is written as in "new PATCH /messages/M", and a list's later pages end with "?after".
pub fn at_call(prefix: Str, skip: Int = 0) -> Cue { Cue { state_reads: 0, prefix, skip } }

// A pass reads the state first and last. Don't use these two where a fetch or a list fails, since
// that can add a read.
pub fn in_pass(number: Int, prefix: Str = "old", skip: Int = 0) -> Cue {
  Cue { state_reads: 2 * number - 1, prefix, skip }
}

pub fn after_pass(number: Int, prefix: Str) -> Cue {
  Cue { state_reads: 2 * number, prefix, skip: 0 }
}

pub const start_of_second_pass = in_pass(2)

// The first pass has noted the state, so a change now keeps it from being steady.
pub const once_state_is_noted = at_call("old GET /folders")

// The final count of a run that has only one pass.
pub const start_of_final_count = after_pass(1, "new GET")

// Has to be asked about every call, and returns true for at most one.
pub fn Cue.is_reached_by(edit self, call: Str) -> Bool {
  if call == "old GET /mailbox" { @state_reads -= 1 }
  if @state_reads > 0 or not call.starts_with(@prefix) { return false }
  @skip -= 1
  @skip == -1
}
