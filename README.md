# Splitting News Event Shards

This is a TCP log server for a newspaper's graphics desk, which has a trickle of data on most days
and a flood on election night. It stores each district's results as they come in, and hands them in
order to the programs that draw the charts. When traffic is heavy it divides the log, so that several
processes can share the reading, and it joins the parts again when things calm down.

## How it works
A *producer* sends *updates*. Each has a *key*, such as a district's name, and a line of text that's
called its *body*. The server adds it to a *shard*, which is the log for one range of keys. An update's
*position* is its place in that shard, counting from 0. At first, shard 1 covers every key.

The server counts the traffic over a stretch of time that's called a *window*. When a window ends, it
splits each busy shard in two, and merges neighbors that have stayed quiet. A shard that's split or
merged is *closed*, and takes no more updates. It's a *parent* of the *open* shards that replace it,
which are its *successors*.

A *consumer* is a named reader of the whole log. The desk has one for each chart, so this page also
calls it a *chart*, and calls a program that reads for it a *chart builder*. The server remembers the
consumer's *checkpoint* in each shard, which is the position of the next update that it needs. A
consumer may read a shard only once it has *finished* all that shard's parents, by confirming that it
has reached their ends. That's what keeps each key's updates in order through every split and merge.

## Trying it
Build the server, and start it on an empty folder. These flags make four updates enough for a split,
and put off the merge.

```sh
stet build
tmp/main --listen 127.0.0.1:7000 --data "$(mktemp -d)" --window 1s --busy-above 2 --quiet-up-to 1 --calm-windows 3600
```

Once it says that it's listening, save this as example.py and run `python3 example.py` in another
terminal. It acts first as a producer, and then as the builder of a chart that's called `map`.

```python
import socket, time

server = socket.create_connection(("127.0.0.1", 7000))
replies = server.makefile()

def ask(*requests):
    """Sends the requests together, and returns each with its reply."""
    server.sendall("".join(f"{request}\n" for request in requests).encode())
    text = ""
    for request in requests:
        reply = replies.readline()
        if reply.startswith("OK") and request.startswith(("SHARDS", "WAIT", "READ", "FINISH")):
            reply += "".join(replies.readline() for _ in range(int(reply.split()[1])))
        text += f"> {request}\n{reply}"
    return text

print(ask("APPEND iowa 12% counted", "APPEND maine 8% counted",
          "APPEND ohio 3% counted", "APPEND utah 5% counted"))
while " open " in ask("SHARD 1"):  # It's split when the window ends.
    time.sleep(0.1)
print(ask("SHARDS", "APPEND ohio 40% counted"))
print(ask("JOIN map", "READ map 3", "WAIT map 60", "READ map 1", "FINISH map 1 4"))
print(ask("READ map 3", "CHECKPOINT map 3 1"), end="")
```

It prints this:

```text
> APPEND iowa 12% counted
OK 1 0
> APPEND maine 8% counted
OK 1 1
> APPEND ohio 3% counted
OK 1 2
> APPEND utah 5% counted
OK 1 3

> SHARDS
OK 2
2 open size=0 parents=1 successors= from= before=ohio
3 open size=0 parents=1 successors= from=ohio before=
> APPEND ohio 40% counted
OK 3 0

> JOIN map
OK
> READ map 3
ERR not_ready
> WAIT map 60
OK 1
1 closed size=4 checkpoint=0
> READ map 1
OK 4 4 end
0 iowa 12% counted
1 maine 8% counted
2 ohio 3% counted
3 utah 5% counted
> FINISH map 1 4
OK 2
2 open size=0 checkpoint=0
3 open size=1 checkpoint=0

> READ map 3
OK 1 1 live
0 ohio 40% counted
> CHECKPOINT map 3 1
OK
```

Ohio's second update went to shard 3, and `map` couldn't read it until it had finished shard 1, which
has the first. Stop the server with Ctrl-C.

## Running it
Only `--listen` is required, and it gives the address that clients connect to. These are the other flags:

| Flag | Default | Meaning |
|-|-|-|
| `--data` | `data` | The folder that holds the log |
| `--window` | `10s` | How long traffic is measured before each decision |
| `--busy-above` | 1000 | A shard is split if it takes more updates than this in a window, not counting its busiest key |
| `--quiet-up-to` | 100 | A shard is quiet if it takes at most this many. It can be up to half of `--busy-above` |
| `--calm-windows` | 6 | Two neighbors are merged once both have been quiet for this many windows in a row |
| `--max-shards` | 256 | The most shards that may be open |
| `--worker-timeout` | `30s` | A worker (see Workers) ends if it sends no request for this long after its last reply. It can be from `100ms` to `5m` |

A shard's busiest key doesn't count toward its being busy, because a key can't be divided. So two keys
that are each just under the limit stay in one shard, and so does a key with 100,000 updates a window
along with 1,000 others that have one each.

**There's no sign-in or encryption.** Anyone who can reach the port may append, and may act under any
name, so listen only where every client is trusted.

**Updates and closed shards are kept forever.** Updates are on disk, and shards are in memory too. So is
a consumer's place in each shard, until it leaves, and 3,000 consumers of 500 shards take about 35 MB.
NOTES.md says what happens when the memory or the disk is full, and has the server's other limits.

**A large log needs a high limit on open files** (`ulimit -Hn`), or `APPEND` gets `ERR down` with disk and
memory to spare. With 1,024 and every connection in use, that came at 12 GB.

**It needs backups too.** The server doesn't check old updates as it starts, and one damaged bit stops
each chart there with `ERR down` until the file is restored. To make a backup, stop the server and copy
the whole data folder. Putting that copy back loses what came after it.

## The protocol
A request is one line of UTF-8, and its reply begins with `OK` or with `ERR` and a word that's explained
under Errors. Where the table has `OK n`, n lines follow. Requests may be sent without waiting, and are
answered in order.

| Request | Reply |
|-|-|
| `PRODUCER name` | `OK`. From then on, no earlier connection that gave this name can append |
| `APPEND key body` | `OK shard position`, once the update is on disk |
| `SHARDS` | `OK n`, and the open shards in key order. A range includes `from` but not `before`, and an empty one is unbounded |
| `SHARD shard` | `OK` and, on the same line, that shard, open or closed |
| `JOIN name` | `OK`. A new consumer starts at shard 1, and an old one keeps its place |
| `LEAVE name` | `OK`. The consumer's place is forgotten, which takes seconds if it has finished very many shards |
| `WORKER consumer name` | `OK`. This connection is now one of the processes that share that consumer's reading. Workers, below, explains this request and the next three |
| `WORKERS consumer` | `OK n`, and its workers in name order, as `a shards=2,3 behind=120`. `behind` totals those shards' updates that aren't behind the checkpoints. A paused worker's line ends with ` paused` |
| `PAUSE consumer name` | `OK`, once that worker is paused and its idle shards have gone to any that aren't |
| `RESUME consumer name` | `OK`, once the pause is lifted and the shares are evened out |
| `READY name` | `OK n`, and the shards that it may read now, oldest first |
| `WAIT name seconds` | The same, but only those with updates past the checkpoint or an end to confirm. It waits for one, for up to 300 seconds or until the client closes its sending side |
| `READ name shard [position]` | `OK n next rest`, and the updates from that position or the checkpoint, as `position key body` |
| `CHECKPOINT name shard position` | `OK`. The position is the next one to read, and can't go back |
| `FINISH name shard position` | Confirms a closed shard's end, which has to be at that position. `OK n`, and its successors that are ready |

A key or a name is 1 to 128 bytes with no spaces or ASCII control characters, and keys are ordered
byte by byte. A body is the rest of the line, 1 to 65,536 bytes with none below a space but tab.
There's room for 10,000 consumers. What a `READ` returns is a *page*, which stops at 1,000 updates or
once it has 256 KiB. Its `next` is the position after the page. Its `rest` is `more` if there's more
already, `live` if there may be later, and `end` if there never will be.

### Errors
After any of these, nothing has changed and the connection stays open:

| Word | Meaning |
|-|-|
| `bad` | An argument is missing, extra, malformed or out of range |
| `named` | This connection has already named its producer, or its worker. It can do each only once |
| `no_shard` | No shard has that number |
| `no_consumer` | No consumer has joined under that name, or it has left |
| `no_worker` | The consumer has no worker of that name now |
| `too_many` | There's no room for another consumer |
| `not_ready` | The consumer hasn't finished all of the shard's parents |
| `finished` | The consumer has already finished the shard |
| `not_held` | The consumer has workers, and another connection holds the shard |
| `ahead` | The position is past the shard's size |
| `behind` | The new checkpoint is before the last one |
| `open` | The shard can't be finished, because it's still open |
| `unread` | The shard can't be finished, because it has more updates from that position on |

These close the connection:

| Word | Meaning |
|-|-|
| `unknown` | The line isn't a command |
| `too_long` | The line is longer than the longest `APPEND` |
| `busy` | The server has too many connections |
| `replaced` | This is an `APPEND`, and a later connection has named the same producer |
| `ended` | This connection's worker has ended, or the chart that it read for has been started afresh |
| `down` | The disk has failed, or the disk or the memory is full |

After `down` or a lost connection, the unanswered writes may or may not have been saved.

### Writing a producer
A producer begins each connection with `PRODUCER` and a name that it alone uses, and waits for the
`OK`. Then it sends its unanswered updates again, in order. One of those may be added twice, which can
make a chart step back for a moment, so a body is best written as a total and not as a difference. A
connection may append without a name. But then nothing stops what's left on it from being saved after
the next connection's updates, which leaves a key at an old total.

Updates that arrive together are saved together, which is much faster. But read the replies as you go,
say after each 1,000 updates, since the server stops reading from a client that lets them pile up. A
backlog of 100,000 short updates has worked without that, but one of 400,000 stalled and was cut off.

### Writing a chart builder
A chart builder joins, and then repeats this: `WAIT`, `READ` each shard that's listed, use the
updates, and send `FINISH` with `next` if the read said `end`, or else `CHECKPOINT`. A merged shard is
listed only after both its parents are finished. After a crash it gets the updates since its last
checkpoint again. `JOIN`, `CHECKPOINT` and `FINISH` are safe to repeat.

**Starting a chart afresh** takes `LEAVE` and then `JOIN`. A connection that had read for the old chart
then gets `ERR ended` for its `READ`, `CHECKPOINT` or `FINISH` of that name, which changes nothing. Only
`ERR bad` and `ERR no_consumer` come first. Its own `JOIN` or `WORKER` for the name lifts this, though
an ended worker stays ended. But a connection that hasn't read is taken at its word. So a builder should:
- On `ERR ended`, drop the updates in hand and what it has drawn, connect again, and go on from `WAIT`.
  It needs no `JOIN`, which would bring the chart back if it has since been retired.
- Send only positions that it got from a `READ` on the same connection, since its last `JOIN`. After a
  lost connection, it reads again from the checkpoint.

## Workers
Several processes can share one consumer's reading. Each is a *worker*, with a name that it alone uses:

1. Connect, and send `WORKER map name`. Whoever starts the chart sends `JOIN map` once, before that.
2. Send `WAIT map 60`.
3. For each shard that's listed, `READ` it and use the updates. Then send `FINISH` with `next` if the
   read said `end`, or else `CHECKPOINT` if it gave any updates.
4. Go back to 2.

| On | Do this |
|-|-|
| `ERR not_held` or `ERR finished` | The shard has gone to another worker. Skip it and go on |
| `ERR ended`, `ERR down` or a lost connection | Stop using the updates in hand, since the next holder gets them again. Go back to 1, unless another process has taken over the name |
| `ERR named` | This connection has already been a worker, so use a new one |
| `ERR no_consumer` | The consumer hasn't joined, or was retired with `LEAVE`. Stop, or try again later |

A worker shouldn't send `JOIN` when it reconnects. `ERR ended` is the same after a `LEAVE` as after a
timeout, and a `JOIN` would bring a retired chart back, from its very first update.

If using a page may take longer than `--worker-timeout`, send a request meanwhile, such as a
`CHECKPOINT` of the part that's done. The server can't stop an ended worker from using what it has.

**Sharing.** Each shard that the consumer may read is *held* by one worker. It's *idle* unless that
worker has been given updates from it that aren't yet behind the checkpoint. After each change:
1. Each shard that nobody holds, or that's idle with a paused worker, goes to the worker with the
   fewest, oldest shard first.
2. While any worker with an idle shard holds at least two more than the fewest, the one of those with
   the most gives its newest idle shard to the worker with the fewest.

Only workers that aren't paused count as having the fewest or the most (see Pausing, if they all are).
Ties go to the name that's first, byte by byte. While a consumer has workers, `READY`, `WAIT` and
`FINISH` list only this connection's shards, and one that isn't a worker has none. `READ`,
`CHECKPOINT` and `FINISH` on another's shard get `ERR not_held`, whatever their position.

**A worker ends** when its connection closes, another gives the same two names and so takes over its
shards, it's silent for `--worker-timeout` outside a `WAIT`, its consumer leaves or the server stops.
The next holders go on from the checkpoints. Its `WAIT` under way, or its next `READY`, `WAIT`, `READ`,
`CHECKPOINT` or `FINISH` for that consumer, gets `ERR ended`. A worker whose whole request arrived in
time stays, however late the server gets to it. A close or a timeout is noticed within two seconds, if
the server is keeping up and the disk hasn't stalled or failed. But a close can't be seen behind a large
backlog of requests, such as 1 MB behind a `WAIT`, until the server has answered its way to it.

**Pausing.** A slow worker holds back every key in its shards. `PAUSE map name`, on any connection, sets
it aside, and `RESUME map name` brings it back. It stays connected and is still a worker, so its loop
needs no change: its `WAIT` waits as usual, and it ends in the same ways. The pause ends with it, so a
new connection that gives the same two names isn't paused, even if the old one timed out for being slow.

A paused worker still holds shards, and uses them as before, in two cases:
- **A shard that isn't idle** stays until the worker checkpoints all that it was given, finishes the
  shard or ends, so that no update is used twice. In the loop above, that's the page that it has in hand.
  A worker that always reads ahead of its checkpoint keeps the shard until it catches up.
- **If every worker is paused,** they keep their shards, so pausing never stops a chart. A shard that
  nobody holds goes to the one with the fewest, and nothing is evened out until one is resumed or starts.
  So when the last unpaused worker goes, the paused ones get its shards.

Pausing a paused worker, or resuming one that isn't paused, answers `OK` and changes nothing. Both
commands answer `ERR bad` for a missing, extra or malformed argument, then `ERR no_consumer`, and then
`ERR no_worker` if the consumer has no worker of that name now. These leave the connection open.

## What's proved
`stet prove` proves these rules for every input. The proofs assume that the tables of Stet's *store*,
which holds the data, work as documented. They're about calls that return, so they don't rule out a
panic. They cover the pages and lists that replies are made from, and not the replies' text. And where
a request is "accepted" or "isn't refused" below, the store may still fail it with `ERR down`. A
*change* is one write to the store, which is saved whole or not at all.

**Shards,** in every state that the server can save:
- Exactly one open shard covers each key. An update is added at the end of that shard, which is newer
  than any other that has covered its key.
- A shard has an update at every position below its size and at no other, and it covers their keys.
- No change alters or removes an update, or alters a closed shard.

**Producers:** `PRODUCER` replaces just the earlier connections with that name, and a connection that
has been replaced adds no update. An update's key and body are exactly the bytes of its line.

**Consumers,** in every state that the server can save. If one has workers, each of them gets only
its own share of this, and a connection that's on an old chart is refused (see below for both):
- A read of a shard succeeds only if the consumer has confirmed the end of all its parents. By then it
  has confirmed every older shard that covered any of the same keys, and its checkpoints are past all
  their updates.
- From then until it confirms that shard too, a read from the checkpoint isn't refused, and nor is
  one from any position up to the shard's size.
- A read returns the shard's updates in order from the position or the checkpoint, with none skipped,
  and at least one if there are any. It says `more` if it stopped short of the last, and otherwise
  `live` for an open shard and `end` for a closed one.
- A checkpoint is accepted exactly on a shard that may be read, from the last checkpoint up to the
  shard's size. An end can be confirmed exactly when the consumer has reached the shard, the shard is
  closed and the position is its size. Each confirmed end stays the shard's real end.
- `JOIN`, `LEAVE`, `CHECKPOINT` and `FINISH` move no other consumer's checkpoints, and a shard that
  becomes ready starts at position 0. No change takes back a checkpoint or a confirmation, unless its
  consumer leaves.
- No change removes more than 1,000 of the consumers' places in shards, however long a history is. One
  that has left has places only while it's listed to be forgotten, and its name can't be joined until
  they've all gone.
- `READY` lists exactly the shards that may be read, `WAIT` those of them with updates past the
  checkpoint or an end to confirm, and `FINISH` those of them that succeed its shard. Each list is
  oldest first, and has the saved checkpoints.
- A consumer that has joined always has a shard that it may read. `WAIT` has one to list for as long
  as any update, in any shard, isn't behind the consumer's checkpoint.

**Charts that are started afresh:** a new chart is never taken for an earlier one with the same name.
A connection that's on record as reading an earlier one is refused `READ`, `CHECKPOINT` and `FINISH`,
and moves none of the new chart's checkpoints.

**Workers,** after every change:
- While a consumer has workers, each shard that it may read is held by exactly one of them. A `READ`,
  `CHECKPOINT` or `FINISH` of it is refused to everyone else, and accepted from its holder by the
  rules above. Anyone but an ended worker, or a reader of an old chart, may repeat a `FINISH`.
- `READY`, `WAIT` and `FINISH` then list just the caller's share of what they would have listed. An
  ended worker is refused `READY`, `WAIT`, `READ`, `CHECKPOINT` and `FINISH` for its consumer.
- Once a worker is given a page, it keeps that shard, paused or not, until the page is behind the
  checkpoint, the shard is finished or the worker ends.
- `WORKER` ends just the earlier worker with the same two names, and one worker's ending ends no other.
  `LEAVE` ends just its own consumer's workers. `JOIN`, `APPEND`, `READ`, `CHECKPOINT` and `FINISH`, once
  they're carried out, have ended none.
- `PAUSE` and `RESUME` are accepted exactly for a worker that the consumer has, and pause or resume just
  that one. They end no worker and move no checkpoint, and a repeat changes nothing. A new worker
  isn't paused.
- While a consumer has a worker that isn't paused, no paused one holds a shard that the server counts
  as idle.

**Splits and merges.** Counting an update adds one to its own key, until the window has as many keys as
it can count (see NOTES.md). Given a window's counts and the limits:
- A shard is split only if it's over `--busy-above` without its busiest key. So traffic on one key
  splits nothing, unless the other keys together pass that limit.
- No other boundary would divide its traffic more evenly, and each half gets more than half of that limit.
- No split takes the open shards past `--max-shards`. A busy shard is left whole only if there's no
  room, and then no shard with less traffic is split.
- Two neighbors are merged only if both have been quiet for `--calm-windows` windows in a row. Then
  they are, unless the left one is merged with its other neighbor.
- No two of a window's splits and merges close the same shard. Each fits the open shards when its
  turn comes, and together they change just the boundaries that were planned.

**Connections** use the store only to answer a request, so one that's idle or over never waits for it.

**Two things are also checked as the server runs.** A window's splits and merges are saved only if the
open shards are still those that they were planned for. And every change is checked against the rules
for shards and consumers, and isn't saved if it breaks one.

## What's only tested
`stet test --thorough --scripts` tests the rest. It compares the server with simple models, runs it on
a simulated network and disk with races and faults (src/scenes/), and runs the built server (test/).
The two scripts in slow/ take minutes, and are run by hand.

- **Order.** A consumer gets each key's updates in order, from end to end. A connection's updates are
  all saved, in the order that it sent them.
- **Saving.** Nothing is shown before it's on disk, and confirmed writes survive crashes, power failures
  and disk faults.
- **Requests.** Each is parsed correctly, reaches the right function, and gets the right error if it's
  refused. The text of replies, when they're sent, the size of a page and when a `WAIT` wakes are as
  this page says.
- **Connections.** Each producer's connections are told apart, and each connection's reads and joins
  are recorded.
- **Workers' endings.** A close or a timeout ends a worker, and a prompt one is never taken for silent.
  A pause lasts until `RESUME` or its worker's end.
- **Sharing.** Each shard goes to the worker that the two steps name, the shares are even, and `WORKERS`
  reports them. A shard counts as idle as soon as all that its worker was given is behind the checkpoint,
  where the proof says only that it never does sooner. Workers who follow the loop get each update
  exactly once, which is tried with 100 of them, pausing some as they read.
- **Memory.** Producers and workers can connect again when memory is full. A consumer that has left is
  wholly forgotten, even after a crash or with 520,000 shards behind it.
- **Splits and merges.** The flags take effect, every update is counted, and each window's splits and
  merges are planned and carried out. The earlier of two equal splits is chosen, and steady traffic
  settles.
