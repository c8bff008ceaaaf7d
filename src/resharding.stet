// The background task that splits and merges shards.
import tasks
import server/rules
import ./balancing { Balancer, Policy }
import ./state { database }
import ./traffic { Meter }

// Runs until it's canceled. Nothing else changes the layout, so a plan still fits when it's saved.
pub fn run(window: Duration, policy: Policy) {
  var balancer = Balancer(policy)
  while tasks.sleep(window) is :woke {
    steps = balancer.plan(database.state().shards.layout, Meter.end_window())
    if steps.is_empty() { continue }

    database.change(rules.no_caller(), (state, _) => state.shards.reshard_all(steps)) catch e {
      Log.line("couldn't split or merge, and will look again after the next window: {e}")
      continue
    }

    split_count = steps.count(step => step is :split(_))
    open_count = database.state().shards.layout.open.size
    Log.line("splits: {split_count}, merges: {steps.size - split_count}, open shards: {open_count}")
  }
}
