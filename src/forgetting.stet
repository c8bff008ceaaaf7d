// Frees the memory of consumers that have left. A long history takes many changes, so a consumer is
// gone after the first, and the rest only remove what nobody can see.
import tasks
import ./changes
import ./consumers { Name }
import ./state { database }

// Several callers may do this at once, and it leaves alone a consumer that has joined since.
pub fn forget(name: Name) {
  loop {
    is_done = changes.make(:forget, (state, _) => {
      state.consumers.forget_some(name)
      not state.consumers.is_being_forgotten(name)
    })

    if is_done { return }
  }
}

// Finishes what a crash or a failed disk has cut short. Runs until it's canceled.
pub fn run() {
  while tasks.sleep(1s) is :woke {
    for name in database.state().consumers.names_to_forget() {
      forget(name) catch _ {}
    }
  }
}
