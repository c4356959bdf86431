// Time limits, on a slow line and in a stall.
import server/scenarios { Behavior, Peers, checkpoint, set_peer_behavior }
import ../main { with_servers }
import ../testing/command { mailmove }
import ../testing/mailboxes { held_under, office_mail, set_up_folders }
import ../testing/servers { Servers }
import ../testing/staff { Index }

with scenarios
with Peers = Servers { source: office_mail() }

fn fill_with_size(folder_id: Str, count: Int, size: Int) {
  for i in 0..count { Peers.source.add(folder_id, "{i} ".pad_end(size, 'x')) }
}

// Eight fetches that share 25,000 bytes a second take 128 s each.
test "eight large messages are moved over a slow line within five minutes" {
  set_time_limit(120s)
  with_servers(() => {
    set_up_folders([("Inbox", 0)])
    fill_with_size("Inbox", 8, 400_000)
    Peers.source.has_etags = each(true, false)
    set_peer_behavior("old", Behavior { path: "/folders/Inbox/messages/", send_duration: 128s })
    began = Clock.monotonic()
    run = mailmove()
    expect run.exit_code == 0 and held_under("Inbox") == 8
    expect Clock.monotonic() - began < 5m
  })
}

type AtOnce = Int where 1 <= it <= 8

// Up to eight transfers share the line evenly. None may need a second try.
test "10,000 bytes a second in all are enough for any messages, in either direction" (
  is_upload: Bool,
  at_once: AtOnce,
  size_at: Index,
) {
  set_time_limit(120s)
  with_servers(() => {
    count = if at_once == 8 { 16 } else { at_once }  // Two full rounds.
    size = [100_000, 700_000, 9_999, 250_001][size_at]
    set_up_folders([("Inbox", 0)])
    fill_with_size("Inbox", count, size)
    each_takes = 1s * size * at_once / 10_000
    if is_upload {
      set_peer_behavior("new", Behavior { path: "/messages/", delay: each_takes })
    } else {
      set_peer_behavior("old", Behavior {
        path: "/folders/Inbox/messages/",
        send_duration: each_takes,
      })
    }

    since = checkpoint()
    expect mailmove().exit_code == 0 and held_under("Inbox") == count
    expect since.outgoing_calls("GET /folders/Inbox/messages/").size == count
    expect since.outgoing_calls("PUT /messages/").size == count
  })
}

test "10,000 bytes a second are enough for a long page of a list" {
  with_servers(() => {
    set_up_folders([("Inbox", 0)])
    (server, path): (Str, Text) = each(("old", "/folders/Inbox/messages"), ("new", "/messages"))
    body = `{"items":[]}`.pad_start(1_000_000)
    set_peer_behavior(server, Behavior { path, body, send_duration: 100s })
    expect mailmove().exit_code == 0
  })
}

// Each of five tries gets 60 s and one for each 10,000 bytes. The waits between them add up to 7 s.
test "a lone transfer that stalls or only trickles is given up after its own time" {
  with_servers(() => {
    set_up_folders([("Inbox", 0)])
    fill_with_size("Inbox", 1, 400_000)
    fetch: Text = "/folders/Inbox/messages/1"
    (server, behavior, limit): (Str, Behavior, Duration) = each(
      ("old", Behavior { path: fetch, response: :stall }, 100s),
      ("old", Behavior { path: fetch, send_duration: 1h }, 100s),
      ("old", Behavior { path: "/folders/Inbox/messages", send_duration: 10m }, 60s),
      ("new", Behavior { path: "/messages/", response: :stall }, 100s),
    )
    set_peer_behavior(server, behavior)
    began = Clock.monotonic()
    expect mailmove(passes: 1).exit_code == 1 and held_under("Inbox") == 0
    expect limit * 5 <= Clock.monotonic() - began <= limit * 5 + 8s
  })
}

test "a fetch that stalls gets no more time for having had others beside it" {
  with_servers(() => {
    set_up_folders([("Inbox", 0)])
    fill_with_size("Inbox", 8, 400_000)
    set_peer_behavior("old", Behavior { path: "/folders/Inbox/messages/1", response: :stall })
    began = Clock.monotonic()
    expect mailmove(passes: 1).exit_code == 1 and held_under("Inbox") == 7
    expect Clock.monotonic() - began <= 100s * 5 + 8s
  })
}
