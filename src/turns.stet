// Ties a producer to its connection, as shifts.stet does a worker.
import ./changes
import ./consumers { Name }
import ./endings { Endings }
import ./producers { Producer }

// The producer ends when this is dropped, even by a panic or a limit. That only frees memory.
pub unique type Turn { pub readonly producer: Producer } cleanup end(producer)

fn end(producer: Producer) { Endings.add(:producer(producer)) }

pub fn begin(name: Name) -> Turn {
  producer = changes.make(:begin_producer, (state, tx) => {
    named = Producer { name, id: tx.new_id() }
    state.producers.begin(named)
    named
  })

  Turn { producer }
}
