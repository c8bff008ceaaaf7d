// The stored data, and the rules that every change to it has to follow.
import server/saved_state
import server/store
import ./consumers { Consumers }
import ./editions { Editions }
import ./producers { Producers }
import ./shards { Shards }
import ./spare { Spare }
import ./workers { Workers }

pub type State {
  pub shards: Shards = Shards.new(),
  pub consumers: Consumers = Consumers.new(),
  pub editions: Editions = Editions.new(),
  pub producers: Producers = Producers.new(),
  pub workers: Workers = Workers.new(),
  pub spare: Spare = Spare.new(),
}

pub State is store.Tables

pub const database = saved_state.Database<State>.new()

pub State is saved_state.Stored {
  // This runs after every change, and nothing is saved if a rule is broken.
  fn rules(before: State, after: State, edit tx: saved_state.Tx) {
    shards.check_rules(before.shards, after.shards, edit tx)
    consumers.check_rules(before.consumers, after.consumers, after.shards, edit tx)

    if not tx.skips_proof {
      proof consumers.stays_valid(before.consumers, before.shards, after.shards)
      proved require if before.is_valid() { after.is_valid() }

      // **Nothing is undone.** No change takes back an update, a checkpoint or a confirmation.
      proved require if before.is_valid() { after.shards.follows(before.shards) }
      proved require if before.is_valid() { after.consumers.follows(before.consumers) }

      // Nor does one take a shard from a worker that's busy with it.
      proved require if before.is_valid() { after.workers.follows(before.workers, after.consumers) }

      // Nor does one grow with the length of a consumer's history.
      proved require before.consumers.cursors.size() - after.consumers.cursors.size()
        <= consumers.max_removed_cursors

      // Nor can one pass a new chart off as an earlier one with the same name.
      proved require if before.is_valid() {
        after.editions.follows(before.editions, before.consumers, after.consumers)
      }
    }
  }
}

// A new store is valid, and `rules` proves that every change keeps it so.
pub spec fn State.is_valid(self) -> Bool {
  @shards.is_valid()
    and @consumers.is_valid(@shards)
    and @editions.is_valid()
    and @workers.is_valid(@consumers)
}

pub proof fn new_state_is_valid() { claim State {}.is_valid() }
