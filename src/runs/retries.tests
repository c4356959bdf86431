// Calls that are tried again, rate limits and Retry-After.
import server/scenarios {
  Behavior, CommandResult, PeerResponse, Peers, checkpoint, set_peer_behavior,
}
import ../ids { Owner }
import ../main { with_servers }
import ../testing/command { mailmove }
import ../testing/mailboxes { held_under, move_and_then_change, no, office_mail, set_up_folders }
import ../testing/model { expect_in_step }
import ../testing/servers { Servers }
import ../testing/staff { Index }
import ../testing/troubles { RetryAfter, Trouble, rate_limit }

with scenarios
with Peers = Servers { source: office_mail() }

const damaged_archive = Trouble { prefix: "old GET /folders/Archive/messages/", status: 500 }

const any_fetch = "old GET /folders/Inbox/messages/"
const any_upload = "new PUT /messages/"

type FailedTries = Int where 1 <= it <= 4

// ## Five tries

test "one 503 is tried again, even beside 200 messages that can't be fetched" {
  set_time_limit(120s)
  with_servers(() => {
    set_up_folders([("Archive", 200), ("Inbox", 10)])
    blip = Trouble { prefix: "old GET /mailbox", status: 503, spared: 99, lasts: :times(1) }
    Peers.troubles = [damaged_archive, blip]
    run = mailmove()
    expect run.exit_code == 1 and held_under("Inbox") == 10
    expect run.stderr.count("can't fetch message") == 200
  })
}

type Spared = Int where 0 <= it <= 59

// The server is asked whether it's still up after each damaged message, so 60 times in a pass. If
// those messages had more or fewer than five tries each, the wrong ones would be moved.
test "however others have fared, each call gets its five tries" (
  is_old: Bool,
  kind: Index,
  spared: Spared,
  times: FailedTries,
) {
  set_time_limit(120s)
  with_servers(() => {
    set_up_folders([("Archive", 60), ("Inbox", 2)])
    (damaged, check): (Text, Text) = if is_old {
      ("old GET /folders/Archive/messages/", "old GET /mailbox")
    } else {
      ("new PUT /messages/", "new GET /labels")
    }

    status = [500, 502, 503, 504][kind]
    Peers.troubles = [
      Trouble { prefix: damaged, status: 500, lasts: :times(5 * 60) },
      Trouble { prefix: check, status, spared: 59 - spared, lasts: :times(times) },
    ]
    run = mailmove(passes: 1)
    expect run.exit_code == 1 and run.stderr.count(" of Archive") == 60
    expect held_under("Archive") == 0 and held_under("Inbox") == 2
  })
}

// The fake checks that each try comes two seconds or more after the last.
test "a 503 uses up a try, even with a Retry-After" {
  with_servers(() => {
    Peers.troubles = [Trouble { prefix: "old GET /mailbox", status: 503, retry_after: :seconds(2) }]
    expect mailmove() == CommandResult {
      exit_code: 3,
      stderr: "mailmove: can't read the mailbox on the old server: the peer responded with 503\n",
    }

    expect Peers.troubles[0].seen == 5 and Peers.target.writes == 0
  })
}

// A 507 is only tried again if it asks for a wait.
test "another error's Retry-After is waited out if it's short, and ends the tries if it's long" {
  with_servers(() => {
    status = each(500, 502, 504, 507)
    (wait, tries) = each((20, 5), (600, 1))
    Peers.troubles = [Trouble { prefix: "old GET /mailbox", status, retry_after: :seconds(wait) }]
    began = Clock.monotonic()
    expect mailmove().exit_code == 3 and Peers.troubles[0].seen == tries
    expect (Clock.monotonic() - began).seconds() == wait * (tries - 1)
  })
}

// These waits come to 400 s. Five tries have 360 s with the smaller message, and 510 s with the
// larger. Others beside it add to an upload's time limit, but not to this.
test "such waits may add up to the time that five tries would have, alone on the line" {
  with_servers(() => {
    (size, moved) = each((100_000, 7), (400_000, 8))
    set_up_folders([("Inbox", 0)])
    for i in 0..8 { Peers.source.add("Inbox", "{i}".pad_end(size, 'x')) }
    id = Owner("ann").message_id("0".pad_end(size, 'x'))
    prefix: Text = each("{any_fetch}1", "{any_upload}{id}")
    Peers.troubles = [Trouble { prefix, status: 500, lasts: :times(4), retry_after: :seconds(100) }]
    expect mailmove(passes: 1).exit_code == 1 and held_under("Inbox") == moved
  })
}

// ## Rate limits

test "a move finishes from an old server that takes ten calls a minute" {
  with_servers(() => {
    Peers.troubles = [rate_limit("old", calls: 10, period: 1m, has_retry_after: false)]
    expect mailmove().exit_code == 0
    expect_in_step()
  })
}

test "a rate limit that never lifts stops the run" {
  with_servers(() => {
    (server, period, has_retry_after) = (each("old", "new"), each(1s, 24h), each(false, true))
    Peers.troubles = [rate_limit(server, 0, period, has_retry_after)]
    began = Clock.monotonic()
    run = mailmove()
    reason = if has_retry_after {
      " asked for a wait of {period.seconds()} "
    } else {
      ": the peer is busy: 429\n"
    }

    expect run.exit_code == 3 and run.stderr.contains("{server} server{reason}")
    expect Clock.monotonic() - began < 17m
  })
}

test "it waits as long as Retry-After asks" {
  with_servers(() => {
    Peers.troubles = [rate_limit("old GET /mailbox", calls: 3, period: 10m, has_retry_after: true)]
    since = checkpoint()
    expect mailmove().exit_code == 0
    expect since.outgoing_calls("GET /mailbox").size == 5  // The last of its four is sent twice.
  })
}

type CallsInPeriod = Int where 1 <= it <= 12
type PeriodSeconds = Int where 1 <= it <= 120

test "whatever a server's rate limit, one run makes every kind of change" (
  is_old: Bool,
  calls: CallsInPeriod,
  seconds: PeriodSeconds,
  has_retry_after: Bool,
) {
  set_time_limit(120s)
  with_servers(() => {
    move_and_then_change()
    server: Text = if is_old { "old" } else { "new" }
    Peers.troubles = [rate_limit(server, calls, 1s * seconds, has_retry_after)]
    expect mailmove().exit_code == 0
    expect_in_step()
  })
}

// ## Retry-After

test "a wait of 15 minutes or more stops the run at once, and no more calls are started" {
  with_servers(() => {
    set_up_folders([("Inbox", 200)])
    (prefix, status, wait) = each(
      (any_fetch, 429, 900),
      (any_fetch, 503, 900),
      (any_upload, 503, 3600),
      (any_upload, 429, 100_000),
    )
    Peers.troubles = [Trouble { prefix, status, retry_after: :seconds(wait) }]
    began = Clock.monotonic()
    since = checkpoint()
    run = mailmove()
    expect since.outgoing_calls("GET /folders/Inbox/messages/").size <= 8
    expect since.outgoing_calls("GET /mailbox").size == 1
    expect since.outgoing_calls("GET /labels").size == 1
    expect run.exit_code == 3 and Clock.monotonic() - began < 1s
    expect run.stderr.contains("on the {prefix[..3]} server")
    expect run.stderr.contains("a wait of {wait} seconds")
  })
}

test "one long wait stops the run, even though the other calls would work" {
  with_servers(() => {
    set_up_folders([("Inbox", 100)])
    Peers.troubles = [
      Trouble {
        prefix: each(any_fetch, any_upload),
        status: 503,
        spared: 20,
        lasts: :times(1),
        retry_after: :seconds(900),
      },
    ]
    expect mailmove().exit_code == 3 and Peers.troubles[0].seen <= 20 + 8
  })
}

test "a 429 with no wait, or a 500 with a long one, only holds up its own message" {
  with_servers(() => {
    set_up_folders([("Archive", 1), ("Inbox", 1)])
    (status, retry_after): (Int, RetryAfter) = each((429, :absent), (500, :seconds(3600)))
    Peers.troubles = [Trouble { ..damaged_archive, status, retry_after }]
    run = mailmove()
    expect run.exit_code == 1 and run.stderr.contains("can't fetch message 1 of Archive")
    expect held_under("Inbox") == 1
  })
}

test "a 503 that asks for ten minutes is waited out" {
  set_time_limit(120s)
  with_servers(() => {
    set_up_folders([("Inbox", 200)])
    Peers.troubles = [
      Trouble { prefix: any_fetch, status: 503, lasts: :period(10m), retry_after: :rest_of_period },
    ]
    since = checkpoint()
    run = mailmove()
    expect since.outgoing_calls("GET /folders/Inbox/messages/").size == 8 + 200
    expect run.exit_code == 0 and run.stdout.contains("Done")
  })
}

test "a 429 is waited out even if its error page is larger than the message" {
  with_servers(() => {
    set_up_folders([("Inbox", 0)])
    Peers.source.add("Inbox", "m".repeat(2000))
    Peers.troubles = [
      Trouble {
        prefix: any_fetch,
        status: 429,
        lasts: :times(1),
        retry_after: :seconds(20),
        page_size: 8000,
      },
    ]
    began = Clock.monotonic()
    expect mailmove().exit_code == 0 and Clock.monotonic() - began >= 20s
  })
}

test "a wait is seen even if its error page only claims to be gzipped" {
  with_servers(() => {
    headers: List<(Text, Text)> = [("retry-after", "900"), ("content-encoding", "gzip")]
    response: PeerResponse = :status(each(429, 503))
    set_peer_behavior("old", Behavior { path: "/folders", response, headers, body: "Busy" })
    run = mailmove()
    expect run.exit_code == 3 and run.stderr.contains("a wait of 900 seconds")
  })
}

// In the run after `move_and_then_change`, only one call with each prefix is made at a time.
const call_kinds: List<Text> = [
  "old GET /mailbox",
  "old GET /folders",
  "old GET /folders/in/messages",
  "old GET /folders/in/messages/1",
  "new GET /labels",
  "new GET /messages",
  "new PUT /labels/",
  "new PUT /messages/",
  "new PATCH /messages/{Owner("ann").message_id(no)}",
  "new DELETE /messages/",
  "new DELETE /labels/",
]

type CallKind = Int where 0 <= it < 11
data Refusals { kind: CallKind, is_429: Bool, wait: Index, times: FailedTries, has_page: Bool }

fn Refusals.seconds(self) -> Int { [20, 299, 450, 899][@wait] }

fn Refusals.trouble(self) -> Trouble {
  Trouble {
    prefix: call_kinds[@kind],
    status: if @is_429 { 429 } else { 503 },
    lasts: :times(@times),
    page_size: if @has_page { 8000 } else { 0 },
    retry_after: :seconds(@seconds()),
  }
}

test "any call waits as it's told, unless that comes to 15 minutes in all" (refusals: Refusals) {
  set_time_limit(120s)
  with_servers(() => {
    move_and_then_change()
    Peers.troubles = [refusals.trouble()]
    run = mailmove()
    if refusals.seconds() * refusals.times < 900 {
      expect run.exit_code == 0
      expect_in_step()
    } else {
      expect run.exit_code == 3 and run.stderr.contains("a wait of {refusals.seconds()} seconds")
      expect run.stderr.contains("on the {call_kinds[refusals.kind][..3]} server")
    }
  })
}

test "a call that has used up its tries isn't repeated too soon by the next pass" {
  with_servers(() => {
    move_and_then_change()
    prefix = call_kinds[each(2, 3, 7, 8, 9)]
    Peers.troubles = [Trouble { prefix, status: 503, lasts: :times(5), retry_after: :seconds(100) }]
    run = mailmove()
    expect run.exit_code == 0 and Peers.troubles[0].seen > 5
    expect_in_step()
  })
}

// Each damaged message leads to the same check that the server is up: at once after the 403, and
// some seconds later after the 500s.
test "a call that one task was told to wait with isn't made by another" {
  with_servers(() => {
    set_up_folders([("Inbox", 2)])
    (damaged, check) = each((any_fetch, "old GET /mailbox"), (any_upload, "new GET /labels"))
    Peers.troubles = [
      Trouble { prefix: damaged, status: 403, lasts: :times(1) },
      Trouble { prefix: damaged, status: 500 },
      Trouble {
        prefix: copy check,
        status: each(429, 503),
        spared: 1,
        lasts: :times(1),
        retry_after: :seconds(60),
      },
    ]
    run = mailmove(passes: 1)
    expect run.exit_code == 1 and run.stderr.count(" of Inbox") == 2
  })
}
