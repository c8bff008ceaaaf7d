// Turns each window's traffic into splits and merges.
import ./grouping
import ./keys { Key, Range }
import ./layout { Layout, ShardId }
import ./shards { Reshard }
import ./splitting { KeyCount }
import ./traffic { Traffic }

// Traffic is in updates per window. The gap between the two limits keeps steady traffic from
// undoing a step: a split's halves aren't quiet, and a merged shard isn't busy.
pub data Policy { busy_above: Size, quiet_up_to: Size, calm_windows: Size, max_shards: Size }
  where 2 * quiet_up_to <= busy_above and calm_windows >= 1

spec fn Policy.is_quiet(self, range: Range, traffic: Traffic) -> Bool {
  not traffic.is_partial and traffic.load(range) <= @quiet_up_to
}

// Whether a range would be over the limit without any one of its keys.
spec fn Policy.is_busy(self, range: Range, traffic: Traffic) -> Bool {
  traffic.load(range) > @busy_above and every key, count in traffic.counts {
    if range.covers(key) { traffic.load(range) - count > @busy_above }
  }
}

// Whether a range is busy, no other boundary divides its traffic more evenly, and each half gets
// more than half of the limit.
spec fn Policy.calls_for_split(self, range: Range, traffic: Traffic, boundary: Str) -> Bool {
  whole = traffic.load(range)
  left = traffic.load_before(range, boundary)
  @is_busy(range, traffic)
    and range.covers(boundary)
    and range.low != boundary
    and 2 * left > @busy_above
    and 2 * (whole - left) > @busy_above
    and every other: Text {
      (2 * left - whole).abs() <= (2 * traffic.load_before(range, other) - whole).abs()
    }
}

proof fn one_key_is_never_enough(policy: Policy, range: Range, traffic: Traffic, hot: Key) {
  require every _, count in traffic.counts { count > 0 }
  require policy.is_busy(range, traffic)
  claim traffic.load_without(hot) > policy.busy_above
}

pub type Balancer {
  policy: Policy,
  quiet_streaks: Map<ShardId, Size> = Map(),  // how many windows in a row each has been quiet
}

pub fn Balancer.new(policy: Policy) -> Balancer {
  claim result.policy == policy and every id: ShardId { result.streak(id) == 0 }

  Balancer { policy }
}

spec fn Balancer.streak(self, id: ShardId) -> Int { @quiet_streaks.get(id) else 0 }

// Whether each open shard's streak has grown by one if it was quiet, and has ended if it wasn't. No
// other shard has a streak, so a new one starts from nothing.
spec fn Balancer.has_streaks_after(
  self,
  before: Balancer,
  layout: Layout,
  traffic: Traffic,
) -> Bool {
  (every shard in layout.open {
    @streak(shard.id)
      == if @policy.is_quiet(shard.range, traffic) { before.streak(shard.id) + 1 } else { 0 }
  })
    and every id: ShardId {
      @streak(id) == 0 or any shard in layout.open { shard.id == id }
    }
}

// Whether the shard at `right` and the one before it have both been quiet for long enough.
spec fn Balancer.is_calm_pair(self, layout: Layout, right: Int) -> Bool {
  0 < right < layout.open.size
    and @streak(layout.open[right - 1].id) >= @policy.calm_windows
    and @streak(layout.open[right].id) >= @policy.calm_windows
}

// Whether these steps merge only calm neighbors, and leave two of them apart only because the left
// one is merged with its other neighbor.
spec fn Balancer.merges_calm_pairs(self, layout: Layout, steps: [Reshard]) -> Bool {
  (every step in steps {
    if step is :merge(boundary) {
      any i, shard in layout.open { shard.range.low == boundary and @is_calm_pair(layout, i) }
    }
  })
    and every i in 1..layout.open.size {
      if @is_calm_pair(layout, i) {
        steps.has(:merge(layout.open[i].range.low))
          or steps.has(:merge(layout.open[i - 1].range.low))
      }
    }
}

spec fn is_split(range: Range, steps: [Reshard]) -> Bool {
  any step in steps { step is :split(_) and step.closes(range) }
}

spec fn close_different_shards(steps: [Reshard], layout: Layout) -> Bool {
  every shard in layout.open, i in 0..steps.size, j in 0..i {
    not (steps[j].closes(shard.range) and steps[i].closes(shard.range))
  }
}

// Returns steps that can be taken in order. No two of them close the same shard.
pub fn Balancer.plan(edit self, layout: Layout, traffic: Traffic) -> List<Reshard> {
  // **Splits.** A shard is split only if it's busy, and only where its traffic is best balanced.
  claim every step in result, shard in layout.open {
    if step is :split(boundary) and shard.range.covers(boundary) {
      @policy.calls_for_split(shard.range, traffic, boundary)
    }
  }

  // **One busy key.** Whatever one key gets, it takes more than the limit on others to split
  // anything.
  claim every hot: Key {
    if traffic.load_without(hot) <= @policy.busy_above {
      every step in result { step is not :split(_) }
    }
  }

  // **Merges.** Neighbors are merged when both have stayed quiet, and not before.
  claim @policy == old @policy
  claim if layout.has_distinct_ids() { @has_streaks_after(old self, layout, traffic) }
  claim @merges_calm_pairs(layout, result)

  // **The limit.** Only a restart with a lower limit leaves more shards open, and then none is
  // split.
  spec open_after = layout.open.size + shards.growth(result)
  claim open_after <= @policy.max_shards or every step in result { step is :merge(_) }

  // A busy shard is left alone only if shards with at least as much traffic took all the room.
  claim every shard in layout.open {
    if @policy.is_busy(shard.range, traffic) and not is_split(shard.range, result) {
      open_after >= @policy.max_shards and every other in layout.open {
        if is_split(other.range, result) { traffic.load(other.range) >= traffic.load(shard.range) }
      }
    }
  }

  claim shards.all_fit(result, layout)
  claim if layout.has_distinct_ids() { close_different_shards(result, layout) }

  counts = grouping.counts_by_shard(layout, traffic)
  @update_streaks(counts, layout, traffic)
  merges = @merges(layout)
  room = @policy.max_shards - (layout.open.size - merges.size)
  wanted = @policy.splits(counts, layout, traffic)
  prove every hot: Key {
    wanted.is_empty() or traffic.load_without(hot) > @policy.busy_above
  } by {
    if wanted.first() is some(split) {
      one_key_is_never_enough(@policy, layout.open[split.index].range, traffic, hot)
    }
  }

  splits = wanted.first_items(max(room, 0)).map(split => Reshard.split(split.boundary))

  // Merges close quiet shards and splits close busy ones, so they never meet.
  prove if layout.has_distinct_ids() {
    every step in merges, shard in layout.open {
      if step.closes(shard.range) { @policy.is_quiet(shard.range, traffic) }
    }
  }

  prove every i in 0..splits.size, at in 0..layout.open.size {
    splits[i].closes(layout.open[at].range) == (at == wanted[i].index)
  }

  prove close_different_shards(splits, layout)
  prove shards.growth(merges) == -merges.size
  prove shards.growth(merges + splits) == splits.size - merges.size
  prove every at in 0..layout.open.size {
    is_split(layout.open[at].range, merges + splits)
      == any i in 0..splits.size { wanted[i].index == at }
  }

  merges + splits
}

fn Balancer.update_streaks(edit self, counts: [List<KeyCount>], layout: Layout, traffic: Traffic) {
  proved require grouping.are_by_shard(counts, layout, traffic)
  claim @policy == old @policy
  claim if layout.has_distinct_ids() { @has_streaks_after(old self, layout, traffic) }

  var streaks = Map<ShardId, Size>()
  for index, shard in layout.open {
    invariant every id: ShardId {
      not streaks.has(id) or any i in 0..index { layout.open[i].id == id }
    }

    invariant if layout.has_distinct_ids() {
      every i in 0..index {
        (streaks.get(layout.open[i].id) else 0)
          == if @policy.is_quiet(layout.open[i].range, traffic) {
            @streak(layout.open[i].id) + 1
          } else {
            0
          }
      }
    }

    is_quiet = not traffic.is_partial and splitting.total(counts[index]) <= @policy.quiet_up_to
    if is_quiet {
      streaks[shard.id] = (@quiet_streaks.get(shard.id) else 0) + 1
    }
  }

  @quiet_streaks = streaks
}

fn Balancer.is_calm(self, id: ShardId) -> Bool {
  @quiet_streaks.get(id) is some(streak) and streak >= @policy.calm_windows
}

// Pairs up calm neighbors, from the left.
fn Balancer.merges(self, layout: Layout) -> List<Reshard> {
  claim every step in result { step is :merge(_) }
  claim @merges_calm_pairs(layout, result)
  claim shards.all_fit(result, layout) and close_different_shards(result, layout)

  var steps = List<Reshard>(), right = 1
  while right < layout.open.size {
    invariant every step in steps {
      step is :merge(boundary)
        and any i, shard in layout.open { shard.range.low == boundary and @is_calm_pair(layout, i) }
    }

    invariant every step in steps, i in right - 1..layout.open.size {
      not step.closes(layout.open[i].range)
    }

    invariant shards.all_fit(steps, layout)
    invariant close_different_shards(steps, layout)
    invariant every i in 1..min(right, layout.open.size) {
      if @is_calm_pair(layout, i) {
        steps.has(:merge(layout.open[i].range.low))
          or steps.has(:merge(layout.open[i - 1].range.low))
      }
    }

    if @is_calm(layout.open[right - 1].id) and @is_calm(layout.open[right].id) {
      steps.push(:merge(layout.open[right].range.low))
      right += 2
    } else {
      right += 1
    }
  }

  steps
}

// The shard at `index` in the layout, with its traffic and where to split it.
data Split { index: Size, load: Int, boundary: Key }

// Returns a split for each busy shard. The busiest come first, in case there isn't room for all.
fn Policy.splits(self, counts: [List<KeyCount>], layout: Layout, traffic: Traffic) -> List<Split> {
  proved require grouping.are_by_shard(counts, layout, traffic)
  claim every split in result {
    split.index < layout.open.size
      and split.load == traffic.load(layout.open[split.index].range)
      and @calls_for_split(layout.open[split.index].range, traffic, split.boundary)
  }

  claim every index, shard in layout.open {
    if @is_busy(shard.range, traffic) {
      any split in result { split.index == index }
    }
  }

  claim result.all_distinct(split => split.index)
  claim every i in 0..result.size, j in 0..i { result[j].load >= result[i].load }

  var splits = List<Split>()
  for index, of_shard in counts {
    invariant every split in splits {
      split.index < index
        and split.load == traffic.load(layout.open[split.index].range)
        and @calls_for_split(layout.open[split.index].range, traffic, split.boundary)
    }

    boundary = @split_key(of_shard, layout.open[index].range, traffic) else continue
    splits.push(Split { index, load: splitting.total(of_shard), boundary })
  }

  splits.sort_by(split => -split.load)
  splits
}

fn Policy.split_key(self, counts: [KeyCount], range: Range, traffic: Traffic) -> Key? {
  proved require grouping.are_counts_of(counts, range, traffic)
    and splitting.is_in_key_order(counts)
  claim (result is not none) == @is_busy(range, traffic)
  claim if result is some(boundary) { @calls_for_split(range, traffic, boundary) }

  splitting.split_key(counts, @busy_above)
}
