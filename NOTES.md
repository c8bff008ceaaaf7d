# Notes

## Open questions about the spec
None.

## Rules that must always hold
1. Every key belongs to exactly one open shard.
2. A consumer gets nothing from a shard until it has confirmed the end of all that shard's parents,
   and it can only confirm an end that's really the end.
3. A consumer that follows the server's directions gets every update, and each key's in the order
   that they were accepted. It's never left without a shard to go on with.
4. Traffic on one busy key never causes endless splitting.
5. An update, a checkpoint or a confirmation that got `OK` is never lost, even if the power fails.
6. A busy range is split where its traffic is best balanced, and neighbors are merged only after
   both have stayed quiet.
7. Once `PRODUCER` has got `OK`, no update is accepted from an earlier connection with that name.
8. While a consumer has workers, each shard that it may read is held by exactly one of them, and
   nobody else can read it or move its checkpoint.
9. A shard that isn't idle leaves its worker only by being finished, or by that worker's ending. So
   unless one ends, workers that follow the loop get each update exactly once between them, and each
   key's in order.
10. A worker ends only in the ways that README.md lists, so never by being paused or resumed.
11. While a consumer has a worker that isn't paused, no paused one holds an idle shard. Pausing and
    resuming move no checkpoint.
12. A connection that read for a chart that has left can't move the new chart's place, until it joins
    that one itself.

## Other rules
- Shards are numbered from 1 in the order that they're made, and a split's left half comes first.
- Of two equally even splits, the one at the earlier key is chosen.
- Calm neighbors are paired from the left, and a new shard has to be quiet for the whole
  `--calm-windows` before it's merged.
- Restarting with a lower `--max-shards` stops further splits, but forces no merges.
- Traffic and quiet streaks aren't saved, so a restart measures afresh.
- A split or a merge that can't be saved is dropped, and is decided again after the next window.
- Producers' names have nothing to do with consumers'.
- While a consumer has no workers, several connections may act as it, and share its checkpoints.
  Nothing then stops two of them from reading the same shard.
- A `WORKER` that's refused doesn't use up the connection's one chance.
- To every consumer but its own, a worker is an ordinary connection, even after it has ended. One that
  has ended may still send `PAUSE`, `RESUME` and `WORKERS` for its own.
- A `READ` that returns no updates leaves its shard idle, wherever it starts, but counts as having read
  for a chart. One that's refused doesn't.
- A connection's `JOIN` is for the chart that has the name then, so if that one leaves too, the
  connection has to join the next.
- A consumer with a long history is gone as soon as its `LEAVE` begins, and the `OK` comes once its
  memory is free. A `JOIN` of that name waits for the same. If the disk fails partway, the reply is
  still `OK`, and the rest is freed once the disk works, or after a restart.
- At most 16 workers' requests wait for the store at once, so that appends don't wait behind them all.
  The others wait their turn, and none is refused.
- Any whole request restarts a worker's timeout, even one that's refused, but part of a line doesn't.
  A server that was held up can't tell when a request arrived, so it keeps a worker whose request is
  there when it looks.
- A worker also counts as silent if a reply can't be sent for as long as its timeout, because it isn't
  reading. If the server was held up meanwhile, the worker gets up to a second more.
- A consumer may read from before its checkpoint, until it confirms the shard's end. It may also skip
  updates, since the server takes its word for a position.
- A shutdown answers a worker's `WAIT` with `ERR ended`, and any other early, with whatever there is.
  Other requests that have already arrived are carried out, so a worker's last checkpoint counts.
- A connection is closed after 5 minutes between requests, if a request takes 30 seconds to arrive,
  if it reads none of a reply for a minute, or if its first line looks like HTTP or TLS.

### Limits
- **When memory is full, a new consumer's `JOIN` and a `FINISH` get `ERR down`.** Producers and workers
  then use 2 MB that's set aside for them, and are refused only if that runs out. It holds the workers
  of about ten consumers with 256 shards and the longest names, and far more with short ones. Each
  ending returns most of what it took, and the rest comes back once memory is free. A flood takes
  memory too, so a server that's left full may then drop connections. And one request may then use
  only about 1% of the limit, which at 64 MB isn't enough to start a first worker over 4,096 shards.
- **On a full disk, `CHECKPOINT` and `FINISH` get `ERR down`,** as `APPEND` does, so a consumer can't
  reach updates that are already saved in a successor.
- **Workers wait for the disk.** Starting, ending, reading, pausing and resuming write nothing, but
  take their turn after the writes before them. So a stalled disk delays them, even past the two
  seconds in which an ending is due. While syncs fail, `WORKER`, `PAUSE`, `RESUME` and a worker's `READ`
  get `ERR down` and a close, and a worker that has gone keeps its shards until the disk works again.
  That reply takes a tenth of a second, but workers get theirs 16 at a time, so 1,000 that read
  together wait for up to 7 seconds.
- **A request that has begun waits for a stalled disk,** and keeps its connection's place even if the
  client closes, since it may still be reading. Any other closed connection frees its place at once.
- **Workers share the server's one core with producers.** With 100 of them over 256 shards, a flood
  goes at about half of its rate with no readers. With 1,000, a new connection may wait for seconds.
  Ending 900 at once over 4,096 shards takes about three seconds.
- **A window stops counting once it has seen 250,000 different keys.** Its splits go by what it had
  counted, and no shard counts as quiet in it. So if a backfill of that many comes first, a flood later
  in the same window goes unseen until the next. With the longest keys, this many get a producer cut
  off under a memory limit of 56 MB.
- **A connection remembers each name that it has read for,** until it closes.
- **Waiting costs time even with no traffic.** Over 256 shards, 3,000 `WAIT`s by connections that aren't
  workers take the whole core, and other requests then take a second or so. Over 4,096, 300 nearly do.
- **A stalled disk counts as calm,** so shards may merge in mid-flood. They're split again a window later.
- **A log that's cut short after a crash opens without its later updates and checkpoints.** After a
  clean stop, it's refused with exit code 4.
