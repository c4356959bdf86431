// Makes a call until it works or has had its tries. There are two layers:
// - `Call.when_allowed` waits as a 429 or a 503 asks, for up to 15 minutes in all.
// - Around it, web.with_retries counts the tries, and judges every other answer.
import backoff
import tasks
import web

const longest_wait = 15m

// A server has asked for more of a wait than one call may have. This isn't a CallFailure, since
// nothing may handle it by making another call.
pub data LongWait { server: Text, asked: Duration }

LongWait is Shown {
  fn text(self) -> LogLine {
    wait: LogLine = "a call on the {@server} server asked for a wait of {@asked.seconds()} seconds"
    "{wait}, and would have waited 15 minutes or more in all, so run it again later"
  }
}

// When each call that was told to wait may be made again. Another task or a later pass may make the
// same call, so they all share this.
shared port Waits = WaitList { add, left }

type WaitList { ends: Map<Text, MonotonicTime> = Map() }

default Waits = WaitList {}

fn WaitList.add(edit self, key: Text, end: MonotonicTime) {
  edit latest = @ends.get_or_insert(key, end)
  latest = max(latest, end)
}

fn WaitList.left(self, key: Text, now: MonotonicTime) -> Duration {
  (@ends.get(key) else now) - now
}

// One call, through all of its tries. `server` is "old" or "new", and calls with the same `key`
// share their waits. `waited` is this one's total so far.
pub type Call { server: Str, key: Text, waited: Duration = 0s }

pub fn Call.new(server: Str, take key: Text) -> Call { Call { server, key } }

const five_tries = web.Retry {
  max_attempts: 5,
  statuses: [500, 502, 503, 504],
  first_delay: 1s,
  retry_truncated: true,
  keep_last_response: true,
}

// `send` makes one attempt at `request`. The Retry-After of an error such as a 500 is waited for
// too, but in all only for about as long as five tries of `time_alone` each.
pub fn Call.make(
  take self,
  request: web.Request,
  time_alone: Duration,
  send: fn() -> web.SendResult,
) -> web.Response {
  // Otherwise a long error page could hide its Retry-After.
  require request.truncate_body

  // This copy is never sent. web.with_retries works out that bound from its timeout.
  judged = web.Request { ..request, timeout: time_alone }
  with_tries(judged, () => without_own_wait(@when_allowed(send))).require_success(judged)
}

// This is web.with_retries, for an attempt that can fail. The library has no such form, and only a
// canceled attempt stops it at once. So a failure is passed to it as one, and raised again here.
// A Client's own retries won't do, since damaged messages would use up their budget.
fn with_tries(
  request: web.Request,
  attempt: fn() -> web.SendResult fails LongWait,
) -> web.SendResult {
  var failure: LongWait? = none
  sent = web.with_retries(request, five_tries, () => attempt() catch e {
    failure = e
    :canceled(none)
  })

  if failure is some(e) { fail e }
  sent
}

// A 503's wait is in Waits by now, so all that's left to do with it is count a try, and only its
// status is passed on. Given the header, web.with_retries would give up well before 15 minutes.
// Turning off its `respect_retry_after` won't do, since the other errors need that.
fn without_own_wait(take sent: web.SendResult) -> web.SendResult {
  if sent.status() == 503 { :response(web.Response { status: 503 }) } else { sent }
}

// Sends the call once any wait for it is up, and again for as long as it gets a 429. That comes
// from a server that's working, so it doesn't use up a try. Returns the last answer.
fn Call.when_allowed(edit self, send: fn() -> web.SendResult) -> web.SendResult {
  var delays = backoff.Backoff.new(first_delay: 1s, max_delay: 1m)
  loop {
    left = Waits.left(@key, Clock.monotonic())
    if left > 0s {
      if tasks.sleep(left) is not :woke { return :canceled(none) }
      continue
    }

    sent = send()
    asked = wait_asked_by(sent)
    if asked is some(wait) { @agree_to_wait(wait) }
    if sent.status() != 429 or @waited >= longest_wait { return sent }

    delay = delays.next_delay()
    @waited += max(delay - (asked else 0s), 0s)
    if tasks.sleep(delay) is not :woke { return :canceled(none) }
  }
}

fn Call.agree_to_wait(edit self, asked: Duration) {
  @waited += asked
  if @waited >= longest_wait { fail LongWait { server: @server, asked } }
  Waits.add(@key, Clock.monotonic() + asked)
}

fn wait_asked_by(sent: web.SendResult) -> Duration? {
  :response(response) = sent else return none
  if response.status is not 429 | 503 { return none }
  response.retry_after(Clock.now(), limit: forever)
}
