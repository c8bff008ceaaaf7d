// A consumer that leaves and is joined again is a new chart under the old name. A position in the
// old one says nothing about what the new one has been given, so each has an edition of its own,
// and a connection remembers which one it read for.
import server/store
import ./consumers { Consumers, Name }
import ./rejection { Rejection }

// Editions are numbered in the order that they began. It's 0 for a consumer that had already joined
// when the server started.
pub type Edition = Int

// A restart ends every connection, so nothing here is saved. That's why `latest` is a table, whose
// only key is 0.
pub type Editions {
  by_name: store.Table<Name, Edition, store.Unsaved> = store.Table(),
  latest: store.Table<Int, Edition, store.Unsaved> = store.Table(),
}

pub Editions is store.Tables

pub fn Editions.new() -> Editions { Editions {} }

pub fn Editions.current(self, name: Name) -> Edition { @by_name.get(name) else 0 }

fn Editions.newest(self) -> Edition { @latest.get(0) else 0 }

// What holds after every change, as state.stet proves.
pub spec fn Editions.is_valid(self) -> Bool {
  every name: Name { 0 <= @current(name) <= @newest() }
}

// **No edition comes back.** A consumer keeps its edition until it leaves, and one that joins gets
// an edition that's newer than any before it.
pub spec fn Editions.follows(self, before: Editions, was: Consumers, now: Consumers) -> Bool {
  @newest() >= before.newest() and every name: Name {
    if now.has_joined(name) {
      if was.has_joined(name) {
        @current(name) == before.current(name)
      } else {
        @current(name) > before.newest()
      }
    }
  }
}

pub fn Editions.begin(edit self, name: Name) {
  edition = @newest() + 1
  @latest.put(0, edition)
  @by_name.put(name, edition)
}

pub fn Editions.end(edit self, name: Name) { @by_name.remove(name) }

// The edition that one connection is on, for each consumer that has given it a page.
pub type Reader { editions: Map<Name, Edition> = Map() }

pub fn Reader.new() -> Reader { Reader {} }

pub fn Reader.record_read(edit self, name: Name, edition: Edition) { @editions[name] = edition }

// A connection that hasn't read is taken at its word, even if it has joined.
pub fn Reader.record_join(edit self, name: Name, edition: Edition) {
  if @editions.has(name) { @editions[name] = edition }
}

// Whether the name now belongs to another chart than the one that this connection read for.
pub spec fn Reader.is_outdated(self, editions: Editions, consumers: Consumers, name: Name) -> Bool {
  consumers.has_joined(name)
    and @editions.get(name) is some(edition)
    and edition != editions.current(name)
}

pub fn Reader.check_current(self, editions: Editions, consumers: Consumers, name: Name) {
  claim fails == @is_outdated(editions, consumers, name)

  edition = @editions.get(name) else return
  if consumers.has(name) and edition != editions.current(name) { fail Rejection.ended }
}
