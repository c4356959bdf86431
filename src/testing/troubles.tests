// The one way to make the fake servers fail a call.
import server/scenarios { FakeResponse }
import ../ids { Owner }

// How long a trouble lasts. Time counts from the first call that it's about. With `each_period`, it
// starts afresh when the period is over, as a rate limit does.
pub type Span = for_good | times(Int) | period(Duration) | each_period(Duration)

// `rest_of_period` is only for a trouble that has a period.
pub type RetryAfter = absent | seconds(Int) | rest_of_period

// The calls that begin with `prefix`, as in "old GET /mailbox", get this status, or no answer
// for 0. The first `spared` of them still work. The answer has an error page of `page_size` bytes.
// `seen` and `period_end` are for the trouble to keep.
pub data Trouble {
  prefix: Text,
  status: Int,
  spared: Int = 0,
  lasts: Span = :for_good,
  retry_after: RetryAfter = :absent,
  page_size: Size = 0,
  seen: Int = 0,
  period_end: Moment? = none,
}

// Returns none if this call is to work.
pub fn Trouble.response(edit self, call: Str, now: Moment) -> FakeResponse? {
  if not call.starts_with(@prefix) { return none }
  @keep_time(now)
  @seen += 1
  if @seen <= @spared or @is_over(now) { return none }

  var response = FakeResponse { status: @status, body: "x".repeat(@page_size) }
  if @wait(now) is some(seconds) { response.headers.push(("retry-after", "{seconds}")) }
  response
}

fn Trouble.keep_time(edit self, now: Moment) {
  match @lasts {
    :period(length) if @period_end is none => @period_end = now + length
    :each_period(length) if now >= (@period_end else now) => {
      @period_end = now + length
      @seen = 0
    }
    else => {}
  }
}

fn Trouble.time_left(self, now: Moment) -> Duration {
  (@period_end else panic("it should have a period")) - now
}

fn Trouble.is_over(self, now: Moment) -> Bool {
  match @lasts {
    :for_good | :each_period(_) => false
    :times(count) => @seen > @spared + count
    :period(_) => @time_left(now) <= 0s
  }
}

fn Trouble.wait(self, now: Moment) -> Int? {
  match @retry_after {
    :absent => none
    :seconds(count) => count
    :rest_of_period => @time_left(now).micros().ceil_div(1_000_000)
  }
}

// Only this many of these calls are answered in each period, and the others get a 429.
pub fn rate_limit(prefix: Str, calls: Int, period: Duration, has_retry_after: Bool) -> Trouble {
  Trouble {
    prefix,
    status: 429,
    spared: calls,
    lasts: :each_period(period),
    retry_after: if has_retry_after { :rest_of_period } else { :absent },
  }
}

// Every write of Ann's message with these contents gets this status.
pub fn failing_writes(contents: Str, status: Int) -> List<Trouble> {
  id = Owner("ann").message_id(contents)
  ["PUT", "PATCH", "DELETE"].map(method => Trouble {
    prefix: "new {method} /messages/{id}",
    status,
  })
}
