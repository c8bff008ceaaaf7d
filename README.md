# Splitting News Event Shards

A TCP log server that splits busy ranges of keys and merges quiet ones. Producers append updates by
key. Each goes to a *shard*, which is a log for one range of keys. A split or a merge closes shards
and opens their *successors*, and the server leads each consumer through that ancestry, so that it
gets every key's updates in order.

## Running it

    stet build
    tmp/main --listen 127.0.0.1:7000

| Flag | Default | Meaning |
|-|-|-|
| `--data` | `data` | The folder that holds the log |
| `--window` | `10s` | How long traffic is measured before each decision |
| `--busy-above` | 1000 | A shard is split if it takes more updates than this in a window, not counting its busiest key |
| `--quiet-up-to` | 100 | A shard is quiet if it takes at most this many. It can be up to half of `--busy-above` |
| `--calm-windows` | 6 | Two neighbors are merged once both have been quiet for this many windows in a row |
| `--max-shards` | 256 | The most shards that may be open |
| `--worker-timeout` | `30s` | A worker ends if it sends no request for this long after its last reply. From `100ms` to `5m` |

There's no sign-in or encryption, so listen only where every client is trusted. Updates and closed
shards are kept forever: updates on disk, and shards and consumers' places in memory too.

**A large log needs a high limit on open files** (`ulimit -Hn`), or `APPEND` gets `ERR down` with disk and
memory to spare. With 1,024 and every connection in use, that came at 12 GB.

**It needs backups too.** The server doesn't check old updates as it starts, and one damaged bit stops
each chart there with `ERR down` until the file is restored. To make a backup, stop the server and copy
the whole data folder. Putting that copy back loses what came after it.

To see a split, start it with `--busy-above 2 --quiet-up-to 1`, connect with any line client, and send
the lines marked `>`:

    > APPEND iowa 12% counted
    OK 1 0
    > APPEND maine 8% counted
    OK 1 1
    > APPEND ohio 3% counted
    OK 1 2
    > APPEND utah 5% counted
    OK 1 3

If all four were in the same window, the shard is split when that ends, within ten seconds. Then:

    > SHARDS
    OK 2
    2 open size=0 parents=1 successors= from= before=ohio
    3 open size=0 parents=1 successors= from=ohio before=
    > APPEND ohio 40% counted
    OK 3 0
    > JOIN map
    OK
    > READ map 3
    ERR not_ready
    > READ map 1
    OK 4 4 end
    0 iowa 12% counted
    1 maine 8% counted
    2 ohio 3% counted
    3 utah 5% counted
    > FINISH map 1 4
    OK 2
    2 open size=0 checkpoint=0
    3 open size=1 checkpoint=0
    > READ map 3
    OK 1 1 live
    0 ohio 40% counted

## The protocol
A request is one line of UTF-8. Requests may be sent without waiting, and are answered in order.
Updates that arrive together are saved together, which is much faster. But read the replies as you go,
say after each 1,000 updates, since the server stops reading from a client that lets them pile up. A
reply is `ERR word` (src/rejection.stet explains the words) or `OK …`. Where the table has `OK n`, n
lines follow.

| Request | Reply |
|-|-|
| `PRODUCER name` | `OK`. From then on, no earlier connection that gave this name can append |
| `APPEND key body` | `OK shard position`, once the update is on disk |
| `SHARDS` | `OK n`, and the open shards in key order. A range includes `from` but not `before`, and an empty one is unbounded |
| `SHARD shard` | `OK` and, on the same line, that shard, open or closed |
| `JOIN name` | `OK`. A new consumer starts at shard 1, and an old one keeps its place |
| `LEAVE name` | `OK`. The consumer's place is forgotten, which takes seconds if it has finished very many shards |
| `WORKER consumer name` | `OK`. This connection is now one of that consumer's workers. It can do this once |
| `WORKERS consumer` | `OK n`, and its workers in name order, as `a shards=2,3 behind=120`. `behind` totals those shards' updates that aren't behind the checkpoints. A paused worker's line ends with ` paused` |
| `PAUSE consumer name` | `OK`, once that worker is paused and its idle shards have gone to any that aren't |
| `RESUME consumer name` | `OK`, once the pause is lifted and the shares are evened out |
| `READY name` | `OK n`, and the shards that it may read now, oldest first |
| `WAIT name seconds` | The same, but only those with updates past the checkpoint or an end to confirm. It waits for one, for up to 300 seconds or until the client closes its sending side |
| `READ name shard [position]` | `OK n next rest`, and the updates from that position or the checkpoint, as `position key body` |
| `CHECKPOINT name shard position` | `OK`. The position is the next one to read, and can't go back |
| `FINISH name shard position` | Confirms a closed shard's end, which has to be at that position. `OK n`, and its successors that are ready |

A key or a name is 1 to 128 bytes with no spaces or ASCII control characters, and keys are ordered
byte by byte. A body is the rest of the line, 1 to 65,536 bytes with none below a space but tab.
There's room for 10,000 consumers. A `READ` stops at 1,000 updates or once it has 256 KiB. Its `rest`
is `more` if there's more already, `live` if there may be later, and `end` if there never will be.

**A chart builder** joins, and then repeats this: `WAIT`, `READ` each shard that's listed, use the
updates, and send `FINISH` with `next` if the read said `end`, or else `CHECKPOINT`. A merged shard is
listed only after both its parents are finished. After a crash it gets the updates since its last
checkpoint again. `JOIN`, `CHECKPOINT` and `FINISH` are safe to repeat.

**Starting a chart afresh** takes `LEAVE` and then `JOIN`. A connection that had read for the old chart
then gets `ERR ended` for its `READ`, `CHECKPOINT` or `FINISH` of that name, which changes nothing. Only
`ERR bad` and `ERR no_consumer` come first. Its own `JOIN` or `WORKER` for the name lifts this, though
an ended worker stays ended. But a connection that hasn't read is taken at its word. So a builder should:
- On `ERR ended`, drop the updates in hand and what it has drawn, connect again, and go on from `WAIT`.
  It needs no `JOIN`, which would bring the chart back if it has since been retired.
- Send only positions that it got from a `READ` on the same connection, since its last `JOIN`. After a
  lost connection, it reads again from the checkpoint.

**Six errors close the connection:** `unknown` (not a command), `too_long`, `busy` (too many
connections), `replaced` (by the same producer's next connection), `ended` (as a worker, or as a reader of
a chart that has left) and `down` (the disk failed, or it or memory is full). After `down` or a lost
connection, the unanswered writes may or may not have been saved.

**A producer** begins each connection with `PRODUCER` and a name that it alone uses, and waits for the
`OK`. Then it sends its unanswered updates again, in order, so a body is best written as a total and
not as a difference. A connection may append without a name. But then nothing stops what's left on
it from being saved after the next connection's updates, which leaves a key at an old total.

## Workers
Several processes can share one consumer's reading. Each is a *worker*, with a name that it alone uses:

1. Connect, and send `WORKER map name`. Whoever starts the chart sends `JOIN map` once, before that.
2. Send `WAIT map 60`.
3. For each shard that's listed, `READ` it and use the updates. Then send `FINISH` with `next` if the
   read said `end`, or else `CHECKPOINT` if it gave any updates.
4. Go back to 2.

| On | Do this |
|-|-|
| `ERR not_held` | The shard has gone to another worker, and nothing was changed. Skip it and go on |
| `ERR finished` | The same. The other worker has already finished it |
| `ERR ended` | Stop using the updates in hand, since the next holder gets them again. Go back to 1, unless another process has taken over the name |
| `ERR down`, or a lost connection | The same |
| `ERR named` | This connection has already been a worker, so use a new one |
| `ERR no_consumer` | The consumer hasn't joined, or was retired with `LEAVE`. Stop, or try again later |

A worker shouldn't send `JOIN` when it reconnects. `ERR ended` is the same after a `LEAVE` as after a
timeout, and a `JOIN` would bring a retired chart back, from its very first update.

If using a page may take longer than `--worker-timeout`, send a request meanwhile, such as a
`CHECKPOINT` of the part that's done. The server can't stop an ended worker from using what it has.

**Sharing.** Each shard that the consumer may read is *held* by one worker. It's *idle* unless that
worker has been given updates from it that aren't yet behind the checkpoint. After each change:
1. Each shard that nobody holds, or that's idle with a paused worker, goes to the worker with the
   fewest, oldest shard first.
2. While any worker with an idle shard holds at least two more than the fewest, the one of those with
   the most gives its newest idle shard to the worker with the fewest.

Only workers that aren't paused count as having the fewest or the most (see Pausing, if they all are).
Ties go to the name that's first, byte by byte. While a consumer has workers, `READY`, `WAIT` and
`FINISH` list only this connection's shards, and one that isn't a worker has none. `READ`,
`CHECKPOINT` and `FINISH` on another's shard get `ERR not_held`, whatever their position.

**A worker ends** when its connection closes, another gives the same two names and so takes over its
shards, it's silent for `--worker-timeout` outside a `WAIT`, its consumer leaves or the server stops.
The next holders go on from the checkpoints. Its `WAIT` under way, or its next `READY`, `WAIT`, `READ`,
`CHECKPOINT` or `FINISH` for that consumer, gets `ERR ended`. A worker whose whole request arrived in
time stays, however late the server gets to it. A close or a timeout is noticed within two seconds, if
the server is keeping up and the disk hasn't stalled or failed. But a close can't be seen behind a large
backlog of requests, such as 1 MB behind a `WAIT`, until the server has answered its way to it.

**Pausing.** A slow worker holds back every key in its shards. `PAUSE map name`, on any connection, sets
it aside, and `RESUME map name` brings it back. It stays connected and is still a worker, so its loop
needs no change: its `WAIT` waits as usual, and it ends in the same ways. The pause ends with it, so a
new connection that gives the same two names isn't paused.

A paused worker still holds shards, and uses them as before, in two cases:
- **A shard that isn't idle** stays until the worker checkpoints all that it was given, finishes the
  shard or ends, so that no update is used twice. In the loop above, that's the page that it has in hand.
- **If every worker is paused,** they keep their shards, so pausing never stops a chart. A shard that
  nobody holds goes to the one with the fewest, and nothing is evened out until one is resumed or starts.

Pausing a paused worker, or resuming one that isn't paused, answers `OK` and changes nothing. Both
commands answer `ERR bad` for a missing, extra or malformed argument, then `ERR no_consumer`, and then
`ERR no_worker` if the consumer has no worker of that name now. These leave the connection open.

## What's proved
The proofs assume that the store's tables work as documented. They're about calls that return, so
they don't rule out a panic. And where a request is "accepted" or "isn't refused" below, the store
may still fail it with `ERR down`.

**Shards,** in every state that the server can save:
- Exactly one open shard covers each key. An update is added at the end of that shard, which is newer
  than any other that has covered its key.
- A shard has an update at every position below its size and at no other, and it covers their keys.
- No change alters or removes an update, or alters a closed shard.

**Producers:** `PRODUCER` replaces just the earlier connections with that name, and a connection that
has been replaced adds no update. That each connection is told apart from the others is only tested.

**Consumers,** in every state that the server can save. If one has workers, each of them gets only
its own share of this, and a connection that's on an old chart is refused (see below for both):
- A read of a shard succeeds only if the consumer has confirmed the end of all its parents. By then it
  has confirmed every older shard that covered any of the same keys, and its checkpoints are past all
  their updates.
- From then until it confirms that shard too, a read from the checkpoint isn't refused, and nor is
  one from any position up to the shard's size.
- A read returns the shard's updates in order from the position or the checkpoint, with none skipped,
  and at least one if there are any. It says `more` if it stopped short of the last, and otherwise
  `live` for an open shard and `end` for a closed one.
- A checkpoint is accepted exactly on a shard that may be read, from the last checkpoint up to the
  shard's size. An end can be confirmed exactly when the consumer has reached the shard, the shard is
  closed and the position is its size. Each confirmed end stays the shard's real end.
- `JOIN`, `LEAVE`, `CHECKPOINT` and `FINISH` move no other consumer's checkpoints, and a shard that
  becomes ready starts at position 0. No change takes back a checkpoint or a confirmation, unless its
  consumer leaves.
- No change removes more than 1,000 of the consumers' places in shards, however long a history is. One
  that has left has places only while it's listed to be forgotten, and its name can't be joined until
  they've all gone. That they do go, even after a crash, is only tested.
- `READY` lists exactly the shards that may be read, `WAIT` those of them with updates past the
  checkpoint or an end to confirm, and `FINISH` those of them that succeed its shard. Each list is
  oldest first, and has the saved checkpoints.
- A consumer that has joined always has a shard that it may read. `WAIT` has one to list for as long
  as any update, in any shard, isn't behind the consumer's checkpoint.

**Charts that are started afresh:** a new chart is never taken for an earlier one with the same name.
A connection that's on record as reading an earlier one is refused `READ`, `CHECKPOINT` and `FINISH`,
and moves none of the new chart's checkpoints. That each connection's reads and joins are recorded is
only tested.

**Workers,** after every change:
- While a consumer has workers, each shard that it may read is held by exactly one of them. A `READ`,
  `CHECKPOINT` or `FINISH` of it is refused to everyone else, and accepted from its holder by the
  rules above. Anyone but an ended worker, or a reader of an old chart, may repeat a `FINISH`.
- `READY`, `WAIT` and `FINISH` then list just the caller's share of what they would have listed. An
  ended worker is refused `READY`, `WAIT`, `READ`, `CHECKPOINT` and `FINISH` for its consumer.
- Once a worker is given a page, it keeps that shard, paused or not, until the page is behind the
  checkpoint, the shard is finished or the worker ends.
- `WORKER` ends just the earlier worker with the same two names, and one worker's ending ends no other.
  `LEAVE` ends just its own consumer's workers. `JOIN`, `APPEND`, `READ`, `CHECKPOINT` and `FINISH`, once
  they're carried out, have ended none.
- `PAUSE` and `RESUME` are accepted exactly for a worker that the consumer has, and pause or resume just
  that one. They end no worker and move no checkpoint, and a repeat changes nothing. A new worker
  isn't paused.
- While a consumer has a worker that isn't paused, no paused one holds a shard that the server counts
  as idle.

Only tested, for workers:
- That a shard counts as idle as soon as all that its worker was given is behind the checkpoint. The
  proof is just that it never does sooner.
- That a close or a timeout ends a worker, and that the server never takes a prompt one for silent.
- That a pause lasts until `RESUME` or its worker's end, and that a consumer with no paused worker is
  answered as if there were no pausing.
- Which worker gets which shard, that the shares are even, and the reply to `WORKERS`.
- That workers who follow the loop get each update exactly once. test/many_workers.py tries that with
  100 of them, pausing some as they read.

**Splits and merges,** given a window's counts and the limits:
- A shard is split only if it's over `--busy-above` without its busiest key. So traffic on one key
  splits nothing, unless the other keys together pass that limit.
- No other boundary would divide its traffic more evenly, and each half gets more than half of that limit.
- No split takes the open shards past `--max-shards`. A busy shard is left whole only if there's no
  room, and then no shard with less traffic is split.
- Two neighbors are merged only if both have been quiet for `--calm-windows` windows in a row. Then
  they are, unless the left one is merged with its other neighbor.
- No two of a window's steps close the same shard. Each fits the layout when its turn comes, and
  together they change just the boundaries that were planned.

**Connections** use the store only to answer a request, so one that's idle or over never waits for it.

**Where the proofs stop.** They cover the pages and lists that replies are made from, and not the
replies' text. Of the parser, they show only that an update's key and body are the bytes of its line.
Counting an update is proved to add one to its own key, until the window has seen 250,000 keys. That
every update gets counted is only tested.

**Checked as it runs.** A window's steps are saved only if the layout is still the one that they were
planned for. Every change is also checked against the rules in src/shards.stet and src/consumers.stet,
and isn't saved if it breaks one.

**Only tested:**
- That a consumer gets each key's updates in order, from end to end. That's tried against a model, in
  simulated races and faults, and on the built server by test/election_night.py.
- That a connection's updates are all saved, in the order that it sent them.
- That nothing is shown before it's on disk, and that confirmed writes survive crashes, power
  failures and disk faults.
- That producers and workers can connect again when memory is full. slow/full_memory.py tries that on
  the built server, and slow/long_history.py has a consumer leave after 520,000 shards.
- The rest of parsing, that each request reaches the right function, and which error a refused one gets.
- The text of replies and when they're sent, the size of a page, and when a `WAIT` wakes.
- That flags take effect, that each window's splits and merges are planned and carried out, which of
  two equal splits is chosen, and that steady traffic settles.
