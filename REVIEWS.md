# Reviews

## 2027-01-08, of dc37450
Two bugs, both at unusual sizes. Neither loses an update or breaks a key's order.

### Bugs
**1. A consumer with a very long history can't leave.**
- *Input:* Start with `--window 10ms --busy-above 2 --quiet-up-to 1 --calm-windows 1 --max-shards 4096`.
  Append to 1,000 keys in bursts, 0.12 s apart, until there have been 520,000 shards (80 seconds).
  Restart with `--window 1h`. `JOIN` with a name of 128 bytes, `FINISH` each closed shard, and `LEAVE`.
- *Right answer:* `OK`, and the place is forgotten. README.md keeps `down` for a failed or full disk
  or full memory, and `LEAVE` is the only way to free a consumer's memory.
- *What it did:* `ERR down`, with disk and memory to spare, and again on a retry and after a restart.
  The consumer stayed. Each try held up appends for 2 seconds, and took 4.7 with 930,000 shards. The
  log said "a change can write at most 67108864 bytes".
- *How likely:* With 400,000 finished shards, or with 520,000 and the name `map`, it gave `OK` and held
  up appends for 1 to 2 seconds. The default flags make shards far more slowly.

**2. A worker's close isn't noticed if it sent about 1 MB behind a `WAIT`.**
- *Input:* With `z` caught up, a worker that's also a producer sends `WORKER z a`. Then it sends
  `WAIT z 20` and 1,000 `APPEND`s of 1,000 bytes without waiting, and closes.
- *Right answer:* It's gone from `WORKERS z` within two seconds, as README.md says of any close while
  the disk works.
- *What it did:* It was listed for the wait's whole 20 seconds. 160 KB behind the `WAIT` was fine.
  The harm is small, since the next update to one of its shards ended it at once.

### For the owner to decide
Each of these was seen, and may be deliberate. The first two are NOTES.md's open questions.
- **`PAUSE` can answer `OK` and leave a shard with the slow worker,** though the ticket says that its
  shards go before the reply. After a's `READ map 2` and `PAUSE map a`, b's `READ map 2` got
  `ERR not_held`. While a kept its checkpoint one update behind its reads, it kept the shard.
- **A paused worker gets every shard when the last unpaused one goes,** and reads them. That hurts if
  it was paused for drawing wrongly, and not for being slow.
- **A slow worker can lift its own pause.** It outlasts `--worker-timeout`, gets `ERR ended`, connects
  again as README.md's loop says, and isn't paused.
- **A worker can bring back a retired chart.** `ERR ended` is the same after `LEAVE` as after a timeout.
  A worker that goes back to the loop's `JOIN` starts the chart again from its very first update.
- **When memory is full, `PRODUCER` and `WORKER` get `ERR down` while `APPEND` and `CHECKPOINT` work**
  (`STET_MEMORY=64M`, and about 1,000 consumers of 511 shards). So a producer that reconnects as
  README.md says is shut out, and a worker that dies can't be replaced.
- **A log that's cut short after a crash opens without its later updates.** After `kill -9`, with
  state.1 cut in half, 133 of 300 confirmed updates were left and the checkpoint was back at 0. The
  server logged only that it removed 21 bytes. After a clean stop, it refused such a log with exit code 4.
- **Four limits that the owner has already accepted still apply.** Without `PRODUCER`, a late update
  left a key at an old total. A key with 50,000 updates to 100 on other keys stayed in their shard. A
  flood after 250,000 keys in one window went unseen. A backlog sent without reading replies stalled.

### Also tried, with nothing wrong
All of this was on the built server.
- 100,000 random steps by workers and others, with pauses, takeovers, closes and `LEAVE`, against a
  new model written from README.md's rules.
- Three producers, six workers and random pauses through over 4,000 shards, with 25 kills or stops,
  and again with 25 spells of failed writes. No confirmed update or checkpoint was lost, and each key
  kept its order.
- 4,096 open shards with the longest keys, 3,000 producers, 3,000 consumers, 2 GB of large updates,
  and `PAUSE` and `RESUME` with memory full (64 MB).
- Odd bytes, Unicode, the longest lines, huge numbers, each kind of bad flag, `WAIT map 300`, and a
  stream that always stops partway through a line.
- Two servers on one folder, also through a link, and a small store's files missing, empty or altered.

Not tried: a real power cut, or a stalled disk.

### What's called proved
In a scratch copy, `stet prove` still passed with each page recorded as one update longer than it
was, and with `JOIN` ending all of its consumer's workers. The first would keep an idle shard with a
paused worker, and the second would take a busy one from its holder. The committed code does neither.
