# Splitting News Event Shards

A TCP log server that splits busy ranges of keys and merges quiet ones. Producers append updates by
key. Each goes to a *shard*, which is a log for one range of keys. A split or a merge closes shards
and opens their *successors*, and the server leads each consumer through that ancestry, so that it
gets every key's updates in order.

## Running it

    stet build
    tmp/main --listen 127.0.0.1:7000

| Flag | Default | Meaning |
|-|-|-|
| `--data` | `data` | The folder that holds the log |
| `--window` | `10s` | How long traffic is measured before each decision |
| `--busy-above` | 1000 | A shard is split if it takes more updates than this in a window, not counting its busiest key |
| `--quiet-up-to` | 100 | A shard is quiet if it takes at most this many. It can be up to half of `--busy-above` |
| `--calm-windows` | 6 | Two neighbors are merged once both have been quiet for this many windows in a row |
| `--max-shards` | 256 | The most shards that may be open |

There's no sign-in or encryption, so listen only where every client is trusted. Updates and closed
shards are kept forever: updates on disk, and shards and consumers' places in memory too.

To see a split, start it with `--busy-above 2 --quiet-up-to 1`, connect with any line client, and send
the lines marked `>`:

    > APPEND iowa 12% counted
    OK 1 0
    > APPEND maine 8% counted
    OK 1 1
    > APPEND ohio 3% counted
    OK 1 2
    > APPEND utah 5% counted
    OK 1 3

If all four were in the same window, the shard is split when that ends, within ten seconds. Then:

    > SHARDS
    OK 2
    2 open size=0 parents=1 successors= from= before=ohio
    3 open size=0 parents=1 successors= from=ohio before=
    > APPEND ohio 40% counted
    OK 3 0
    > JOIN map
    OK
    > READ map 3
    ERR not_ready
    > READ map 1
    OK 4 4 end
    0 iowa 12% counted
    1 maine 8% counted
    2 ohio 3% counted
    3 utah 5% counted
    > FINISH map 1 4
    OK 2
    2 open size=0 checkpoint=0
    3 open size=1 checkpoint=0
    > READ map 3
    OK 1 1 live
    0 ohio 40% counted

## The protocol
A request is one line of UTF-8. Requests may be sent without waiting, and are answered in order.
Updates that arrive together are saved together, which is much faster. A reply is `ERR word`
(src/rejection.stet explains the words) or `OK …`. Where the table has `OK n`, n lines follow.

| Request | Reply |
|-|-|
| `APPEND key body` | `OK shard position`, once the update is on disk |
| `SHARDS` | `OK n`, and the open shards in key order. A range includes `from` but not `before`, and an empty one is unbounded |
| `SHARD shard` | `OK` and, on the same line, that shard, open or closed |
| `JOIN name` | `OK`. A new consumer starts at shard 1, and an old one keeps its place |
| `LEAVE name` | `OK`. The consumer's place is forgotten |
| `READY name` | `OK n`, and the shards that it may read now, oldest first |
| `WAIT name seconds` | The same, but only those with updates past the checkpoint or an end to confirm. It waits for one, for up to 300 seconds |
| `READ name shard [position]` | `OK n next rest`, and the updates from that position or the checkpoint, as `position key body` |
| `CHECKPOINT name shard position` | `OK`. The position is the next one to read, and can't go back |
| `FINISH name shard position` | Confirms a closed shard's end, which has to be at that position. `OK n`, and its successors that are ready |

A key or a name is 1 to 128 bytes with no spaces or ASCII control characters, and keys are ordered
byte by byte. A body is the rest of the line, 1 to 65,536 bytes with none below a space but tab.
There's room for 10,000 consumers. A `READ` stops at 1,000 updates or once it has 256 KiB. Its `rest`
is `more` if there's more already, `live` if there may be later, and `end` if there never will be.

**A chart builder** joins, and then repeats this: `WAIT`, `READ` each shard that's listed, use the
updates, and send `FINISH` with `next` if the read said `end`, or else `CHECKPOINT`. A merged shard is
listed only after both its parents are finished. After a crash it gets the updates since its last
checkpoint again. `JOIN`, `CHECKPOINT` and `FINISH` are safe to repeat.

**Four errors close the connection:** `unknown` (not a command), `too_long`, `busy` (too many
connections) and `down` (the disk failed, or it or memory is full). After `down` or a lost
connection, the unanswered writes may or may not have been saved. A producer should send them again
in order, so a body is best written as a total and not as a difference.

## What's proved
These hold in every state that the server can save, assuming that the store's tables work as
documented:
- Exactly one open shard covers each key. An update is added at the end of that shard, which is newer
  than any other that has covered its key.
- A read of a shard succeeds only if the consumer has confirmed the end of all its parents. By then it
  has confirmed every older shard that covered any of the same keys.
- An end can be confirmed exactly when the consumer has reached the shard, the shard is closed and
  the position is its size. Each confirmed end stays the shard's real end.
- Once a consumer has confirmed all a shard's parents, a read at any position up to the shard's size
  isn't refused, until it confirms that shard too.

And given a shard's counts for a window:
- A split is chosen exactly when the shard would be over the limit without any one of its keys. So
  the traffic on one key, however heavy, is never enough for a split.
- No other split is more even, and each half has more than half of the limit.

**Checked on every change,** which isn't saved if it breaks one: an update is never changed or
removed, and a closed shard never changes.

**Only tested:** counting traffic and grouping it by shard, when shards are merged, that steady
traffic settles, the limit on open shards, which updates a read returns, what `READY`, `WAIT` and
`FINISH` list, checkpoints, parsing and replies, and that confirmed writes survive crashes, power
failures and disk faults. So that a consumer gets each key's updates in order, from end to end, is
tested: against a model, in simulated races and faults, and on the built server by
test/election_night.py.
