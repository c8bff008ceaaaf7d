// Turns each window's traffic into splits and merges.
import ./grouping
import ./layout { Layout, ShardId }
import ./shards { Reshard }
import ./splitting { KeyCount }
import ./traffic { Traffic }

// Traffic is in updates per window. The gap between the two limits keeps steady traffic from
// undoing a step: a split's halves aren't quiet, and a merged shard isn't busy.
pub data Policy { busy_above: Size, quiet_up_to: Size, calm_windows: Size, max_shards: Size }
  where 2 * quiet_up_to <= busy_above and calm_windows >= 1

pub type Balancer {
  policy: Policy,
  quiet_streaks: Map<ShardId, Size> = Map(),  // how many windows in a row each has been quiet
}

pub fn Balancer.new(policy: Policy) -> Balancer { Balancer { policy } }

// Returns steps that can be taken in order. No two of them close the same shard.
pub fn Balancer.plan(edit self, layout: Layout, traffic: Traffic) -> List<Reshard> {
  counts = grouping.counts_by_shard(layout, traffic)

  var streaks = Map<ShardId, Size>()
  for index, shard in layout.open {
    is_quiet = not traffic.is_partial and splitting.total(counts[index]) <= @policy.quiet_up_to
    if is_quiet {
      streaks[shard.id] = (@quiet_streaks.get(shard.id) else 0) + 1
    }
  }

  @quiet_streaks = streaks
  merges = @merges(layout)
  room = @policy.max_shards - (layout.open.size - merges.size)
  merges + splits(counts, @policy.busy_above).first_items(max(room, 0))
}

fn Balancer.is_calm(self, id: ShardId) -> Bool {
  @quiet_streaks.get(id) is some(streak) and streak >= @policy.calm_windows
}

// Pairs up calm neighbors, from the left.
fn Balancer.merges(self, layout: Layout) -> List<Reshard> {
  var steps = List<Reshard>(), right = 1
  while right < layout.open.size {
    if @is_calm(layout.open[right - 1].id) and @is_calm(layout.open[right].id) {
      steps.push(:merge(layout.open[right].range.low))
      right += 2
    } else {
      right += 1
    }
  }

  steps
}

// The busiest shards come first, in case there isn't room to split them all.
fn splits(counts: [List<KeyCount>], limit: Size) -> List<Reshard> {
  counts.sorted_by(of_shard => -splitting.total(of_shard)).filter_map(of_shard => {
    index = try splitting.split_index(of_shard, limit)
    Reshard.split(of_shard[index].key)
  })
}
