// The background task that splits and merges shards.
import tasks
import ./balancing { Balancer, Policy }
import ./changes
import ./layout { Layout }
import ./shards { Reshard, Shards }
import ./state { database }
import ./traffic { Meter }

// Runs until it's canceled.
pub fn run(window: Duration, policy: Policy) {
  var balancer = Balancer(policy)
  while tasks.sleep(window) is :woke {
    layout = copy database.state().shards.layout
    steps = balancer.plan(layout, Meter.end_window())
    if steps.is_empty() { continue }

    changes.make(:reshard, (state, _) => carry_out(edit state.shards, steps, layout)) catch e {
      Log.line("couldn't split or merge, and will look again after the next window: {e}")
      continue
    }

    split_count = steps.count(step => step is :split(_))
    open_count = database.state().shards.layout.open.size
    Log.line("splits: {split_count}, merges: {steps.size - split_count}, open shards: {open_count}")
  }
}

data LayoutChanged {}

// Nothing else changes the layout today. Comparing it is what proves that each step still fits.
fn carry_out(edit log: Shards, steps: [Reshard], planned_for: Layout) {
  proved require shards.all_fit(steps, planned_for)

  if log.layout != planned_for { fail LayoutChanged {} }
  log.reshard_all(steps)
}
