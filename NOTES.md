# Notes

## Open questions about the spec
- **What makes a shard busy?** Here it's the updates that it took in one window of time, *not
  counting its busiest key*. A key can't be divided, so a split can't relieve its traffic. The cost
  is that two keys that are each just under the limit stay in one shard. So does a key with
  100,000 updates a window, along with 1,000 others that have one each.
- **Who may connect?** The spec has no accounts, so anyone who can reach the port may append, and may
  act under any consumer's name.
- **How long are updates kept?** The spec doesn't say, so they're kept forever, and a new consumer
  starts from the very first one. A consumer's place in each closed shard stays in memory until it
  leaves: 3,000 consumers of 500 shards take about 35 MB.
- **Should consumers go on when the disk is full?** `CHECKPOINT` and `FINISH` get `ERR down` then, as
  `APPEND` does, so a consumer can't reach updates that are already saved in a successor. The store
  has a small reserve that they could use, at the risk of using it up.
- **Should a window count more than 250,000 keys?** If a backfill of that many comes first, a flood
  later in the same window goes unseen until the next. Counting more takes more memory. With the
  longest keys, this many already get a producer cut off under a memory limit of 56 MB.
- **May a producer send a whole backlog before it reads a reply?** 100,000 short updates worked. With
  400,000, each side waited for the other after about 36,000, and the connection was reset a minute
  later. The server could read further ahead, but any connection could then hold that much memory.
- **May a producer send an update twice?** If it gets no reply, it can't tell whether the update was
  saved. Sending it again may add it a second time, so a chart may step back for a moment.
- **Should every producer have to name itself?** `PRODUCER` is optional, so that a line client or an
  existing producer still works. One that reconnects without it can leave a key at an old total.

## Rules that must always hold
1. Every key belongs to exactly one open shard.
2. A consumer gets nothing from a shard until it has confirmed the end of all that shard's parents,
   and it can only confirm an end that's really the end.
3. A consumer that follows the server's directions gets every update, and each key's in the order
   that they were accepted. It's never left without a shard to go on with.
4. Traffic on one busy key never causes endless splitting.
5. An update, a checkpoint or a confirmation that got `OK` is never lost, even if the power fails.
6. A busy range is split where its traffic is best balanced, and neighbors are merged only after
   both have stayed quiet.
7. Once `PRODUCER` has got `OK`, no update is accepted from an earlier connection with that name.

## Other rules
- Shards are numbered from 1 in the order that they're made, and a split's left half comes first.
- Of two equally even splits, the one at the earlier key is chosen.
- A shard is split or merged at most once a window. Calm neighbors are paired from the left, and a
  new shard has to be quiet for the whole `--calm-windows` before it's merged.
- When `--max-shards` leaves room for only some splits, the shards with the most traffic get them.
  Restarting with a lower limit stops further splits, but forces no merges.
- Traffic and quiet streaks aren't saved, so a restart measures afresh.
- A window stops counting once it has seen 250,000 different keys. Its splits go by what it had
  counted, and no shard counts as quiet in it.
- A split or a merge that can't be saved is dropped, and is decided again after the next window.
- A connection can name its producer only once. One that's replaced finds out at its next `APPEND`.
  Producers' names have nothing to do with consumers'.
- Several connections may act as one consumer, and share its checkpoints. Nothing stops two of them
  from reading the same shard, so they have to divide the shards among themselves.
- A consumer may read from before its checkpoint, until it confirms the shard's end. It may also skip
  updates, since the server takes its word for a position.
- A shutdown answers each `WAIT` early, with whatever there is. So does a client's closing its
  sending side, since that can't be told from its having gone.
- A connection is closed after 5 minutes between requests, if a request takes 30 seconds to arrive,
  if it reads none of a reply for a minute, or if its first line looks like HTTP or TLS.
