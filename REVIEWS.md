# Reviews

## 2027-01-08, of dc37450
Two bugs, both at unusual sizes. Neither loses an update or breaks a key's order.

### Bugs
**1. A consumer with a very long history can't leave.**
- *Input:* Start with `--window 10ms --busy-above 2 --quiet-up-to 1 --calm-windows 1 --max-shards 4096`.
  Append to 1,000 keys in bursts, 0.12 s apart, until there have been 520,000 shards (80 seconds).
  Restart with `--window 1h`. `JOIN` with a name of 128 bytes, `FINISH` each closed shard, and `LEAVE`.
- *Right answer:* `OK`, and the place is forgotten. README.md keeps `down` for a failed or full disk
  or full memory, and `LEAVE` is the only way to free a consumer's memory.
- *What it did:* `ERR down`, with disk and memory to spare, and again on a retry and after a restart.
  The consumer stayed. Each try held up appends for 2 seconds, and took 4.7 with 930,000 shards. The
  log said "a change can write at most 67108864 bytes".
- *How likely:* With 400,000 finished shards, or with 520,000 and the name `map`, it gave `OK` and held
  up appends for 1 to 2 seconds. The default flags make shards far more slowly.

**2. A worker's close isn't noticed if it sent about 1 MB behind a `WAIT`.**
- *Input:* With `z` caught up, a worker that's also a producer sends `WORKER z a`. Then it sends
  `WAIT z 20` and 1,000 `APPEND`s of 1,000 bytes without waiting, and closes.
- *Right answer:* It's gone from `WORKERS z` within two seconds, as README.md says of any close while
  the disk works.
- *What it did:* It was listed for the wait's whole 20 seconds. 160 KB behind the `WAIT` was fine.
  The harm is small, since the next update to one of its shards ended it at once.

### For the owner to decide
Each of these was seen, and may be deliberate. The first two are NOTES.md's open questions.
- **`PAUSE` can answer `OK` and leave a shard with the slow worker,** though the ticket says that its
  shards go before the reply. After a's `READ map 2` and `PAUSE map a`, b's `READ map 2` got
  `ERR not_held`. While a kept its checkpoint one update behind its reads, it kept the shard.
- **A paused worker gets every shard when the last unpaused one goes,** and reads them. That hurts if
  it was paused for drawing wrongly, and not for being slow.
- **A slow worker can lift its own pause.** It outlasts `--worker-timeout`, gets `ERR ended`, connects
  again as README.md's loop says, and isn't paused.
- **A worker can bring back a retired chart.** `ERR ended` is the same after `LEAVE` as after a timeout.
  A worker that goes back to the loop's `JOIN` starts the chart again from its very first update.
- **When memory is full, `PRODUCER` and `WORKER` get `ERR down` while `APPEND` and `CHECKPOINT` work**
  (`STET_MEMORY=64M`, and about 1,000 consumers of 511 shards). So a producer that reconnects as
  README.md says is shut out, and a worker that dies can't be replaced.
- **A log that's cut short after a crash opens without its later updates.** After `kill -9`, with
  state.1 cut in half, 133 of 300 confirmed updates were left and the checkpoint was back at 0. The
  server logged only that it removed 21 bytes. After a clean stop, it refused such a log with exit code 4.
- **Four limits that the owner has already accepted still apply.** Without `PRODUCER`, a late update
  left a key at an old total. A key with 50,000 updates to 100 on other keys stayed in their shard. A
  flood after 250,000 keys in one window went unseen. A backlog sent without reading replies stalled.

### Also tried, with nothing wrong
All of this was on the built server.
- 100,000 random steps by workers and others, with pauses, takeovers, closes and `LEAVE`, against a
  new model written from README.md's rules.
- Three producers, six workers and random pauses through over 4,000 shards, with 25 kills or stops,
  and again with 25 spells of failed writes. No confirmed update or checkpoint was lost, and each key
  kept its order.
- 4,096 open shards with the longest keys, 3,000 producers, 3,000 consumers, 2 GB of large updates,
  and `PAUSE` and `RESUME` with memory full (64 MB).
- Odd bytes, Unicode, the longest lines, huge numbers, each kind of bad flag, `WAIT map 300`, and a
  stream that always stops partway through a line.
- Two servers on one folder, also through a link, and a small store's files missing, empty or altered.

Not tried: a real power cut, or a stalled disk.

### What's called proved
In a scratch copy, `stet prove` still passed with each page recorded as one update longer than it
was, and with `JOIN` ending all of its consumer's workers. The first would keep an idle shard with a
paused worker, and the second would take a busy one from its holder. The committed code does neither.

## 2027-01-08, of c536173
A second review of the same code, looking where the first didn't. Two more bugs, one on an overloaded
server and one on a failing disk. Neither loses a confirmed update or checkpoint.

### Bugs
**1. A worker that's never silent is timed out when the server itself is slow.**
- *Input:* With 256 open shards and `map` caught up, restart with `--window 1h --worker-timeout 500ms`.
  Three workers of `bars` each send `READY bars` 0.1 s after every reply. Then 2,000 other connections,
  already open, send `WAIT map 60` together.
- *Right answer:* The workers are answered late, and stay. They were never silent for over 0.11 s, and
  NOTES.md says that the time that the server takes over a request doesn't count.
- *What it did:* All three got `ERR ended`, in both runs. With 3,000 waits, so did a worker that was
  checkpointing its page every 0.1 s as README.md advises. Another worker was then given the rest of
  that page, so it was handed out twice.
- *How likely:* It also happened at `100ms` with 500 waits, and at `1s` with 3,000. At the default `30s`,
  freezing the server for 32 seconds (`SIGSTOP`, `SIGCONT`) ended 36 of 100 workers, though each had
  sent a request a second after its last reply. A plain flood ended none of 100, even at `100ms`.

**2. While syncs fail, `WORKER` gets no reply, and its retries can shut out readers.**
- *Input:* `JOIN map`. Make the server's syncs fail, with
  `strace -f -p PID -e inject=fsync,fdatasync:error=EIO`, and send an `APPEND`, which gets `ERR down`.
  On a new connection, send `WORKER map a`.
- *Right answer:* `ERR down` and a close, as NOTES.md says of this very case. `PRODUCER`, `RESUME` and
  `JOIN` each got that in 0.1 s.
- *What it did:* Nothing in 80 seconds. `ERR down` comes only once the disk works again. A worker's
  `READ` got its `ERR down`, but that connection wasn't closed until then either.
- *The harm:* A try keeps its place even after the client has closed. Under `ulimit -n 256`, which has
  room for 160 connections, 200 such tries left a new reader with `ERR busy`. Without them, `READ` works
  while syncs fail. The places were freed when the disk recovered.

### For the owner to decide
Each of these was seen, and neither README.md nor NOTES.md warns of it.
- **Starting a chart afresh can skip updates without warning.** A builder that isn't a worker reads
  five updates. The desk sends `LEAVE map` and `JOIN map`, to redraw from the start. The builder's
  `CHECKPOINT map 1 5` then gets `OK`, and the new chart's `READ map 1` gives none of the five.
- **Waiting is costly even with no traffic.** Over 256 shards, 1,000 `WAIT`s by connections that aren't
  workers took a fifth to a half of the server's core. 3,000 took all of it, and each other request then
  took 0.4 to 1.7 seconds. Over 4,096 shards, 300 took nine tenths.
- **A growing log runs out of open files,** and `APPEND` then gets `ERR down` with disk and memory to
  spare. With a hard limit of 1,024 files and every connection in use, that came at 12 GB. With 256, it
  came at 1 to 1.5 GB, or at 8 to 11 GB with one client. It passed after a rest or a restart, and came
  back as the flood went on. The log's message is "the system reported an error".
- **One damaged bit in a large log stops a chart there.** The server started as usual. After 97,798 of
  200,000 updates, `READ` got `ERR down`, which README.md's loop answers by trying again. The log says to
  copy the file from a backup, and README.md doesn't say how to make one.
- **A stalled disk counts as calm.** In a steady flood with `--window 500ms`, a stall of 7 seconds
  merged 64 shards into 32. They were split again a window later.

### Also tried, with nothing wrong
All of this was on the built server.
- 1,200 windows against a new model of splits and merges, with ties, Unicode keys and no room to split.
  All 886 splits and 857 merges matched.
- Syncs stalled for over a minute, and writes failing as on a full disk. Readers went on and saw nothing
  unsaved, and the server recovered by itself.
- One folder passed through three older builds to this one, and back, after kills and after clean stops.
- The folder or its log files removed, moved or replaced while in use, and one store inside another.
- A 200 MB store with a file missing, cut short or swapped, each of which was refused with exit code 4.
- A restart and then `LEAVE` after memory filled, and 300 workers' last checkpoints at a shutdown.
- 50,000 connections that each named a producer and a worker and left mid-`WAIT`, which leaked nothing.
- A client that floods the server with reads, lists or bad requests, which didn't hold up appends.

Not tried: a real power cut, or a real network's lost packets.
