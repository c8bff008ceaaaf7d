// The shards, their ancestry and their updates. A split or a merge moves no update. It closes
// shards, and opens empty successors that take over their keys.
import server/saved_state
import server/store
import ./keys { Key, Range }
import ./layout { first_shard, Layout, OpenShard, ShardId }
import ./rejection { Rejection }

pub const max_body_size = 64 << 10

// A page ends with the update that reaches either limit.
const max_page_updates = 1_000
pub const full_page_size = 256 << 10

// What a producer says about a key. It's the rest of a line, so it can't hold a line break.
pub type Body = Text
  where 1 <= it.size <= max_body_size and it.bytes.all(byte => byte >= ' ' or byte == '\t')

pub data Update { key: Key, body: Body }

// Its updates have the positions from 0 up to, but not including, `size`.
pub data Shard {
  range: Range,
  parents: List<ShardId>,
  successors: List<ShardId> = [],
  size: Size = 0,
}

pub fn Shard.is_open(self) -> Bool { @successors.is_empty() }

// Where an update was saved.
pub data Place { shard: ShardId, position: Size }

// What comes after a page.
pub type Rest =
  | more  // There are more updates to read already.
  | live  // There are none yet, but the shard is open.
  | end   // There will never be any.

pub data Page { start: Size, updates: List<Update>, rest: Rest }

// A boundary is the first key of the shard on its right. A split makes one, and a merge removes
// one.
pub type Reshard = split(boundary: Text) | merge(boundary: Text)

spec fn Reshard.key(self) -> Text {
  match self {
    :split(boundary) | :merge(boundary) => boundary
  }
}

// A split has to be inside a shard, and a merge has to be where two meet.
pub spec fn Reshard.fits(self, layout: Layout) -> Bool {
  match self {
    :split(boundary) => not layout.has_shard_from(boundary)
    :merge(boundary) => layout.has_shard_from(boundary) and boundary != ""
  }
}

pub spec fn Reshard.closes(self, range: Range) -> Bool {
  match self {
    :split(boundary) => range.covers(boundary)
    :merge(boundary) => range.low == boundary or range.high == some(boundary)
  }
}

// A step changes only its own boundary, so each of these still fits when its turn comes.
pub spec fn all_fit(steps: [Reshard], layout: Layout) -> Bool {
  (every step in steps { step.fits(layout) })
    and every i in 0..steps.size, j in 0..i { steps[j].key() != steps[i].key() }
}

// How many more shards are open after these steps.
pub spec fn growth(steps: [Reshard]) -> Int {
  steps.sum(step => if step is :split(_) { 1 } else { -1 })
}

pub type Shards {
  pub readonly layout: Layout = Layout.new(),
  pub readonly by_id: store.Table<ShardId, Shard> = store.Table(),
  pub readonly updates: store.Table<(ShardId, Int), Update, store.OnDisk> = store.Table(),
}

pub Shards is store.Tables

pub fn Shards.new() -> Shards { Shards {} }

// What holds of every stored Shards, as state.stet proves.
pub spec fn Shards.is_valid(self) -> Bool {
  @updates_fill_shards()
    and if @by_id.row(first_shard) is some(first) {
      first.parents.is_empty()
        and @layout_is_right()
        and @ancestry_is_right()
        and @successors_are_right()
        and @keys_are_handed_down()
    } else {
      @layout.open == Layout.new().open and @by_id.size() == 0
    }
}

// **No gaps.** A shard has an update at every position below its size and at no other, and it
// covers their keys.
spec fn Shards.updates_fill_shards(self) -> Bool {
  every id: ShardId, position: Int {
    if @by_id.row(id) is some(shard) and 0 <= position < shard.size {
      @updates.row((id, position)) is some(update) and shard.range.covers(update.key)
    } else {
      @updates.row((id, position)) is none
    }
  }
}

// The layout lists the open shards, and no others.
spec fn Shards.layout_is_right(self) -> Bool {
  (every listed in @layout.open {
    @by_id.row(listed.id) is some(shard) and shard.is_open() and shard.range == listed.range
  })
    and every id: ShardId {
      if @by_id.row(id) is some(shard) and shard.is_open() {
        any listed in @layout.open { listed.id == id }
      }
    }
}

// Every shard but the first has parents, and they name it as a successor.
spec fn Shards.ancestry_is_right(self) -> Bool {
  every id: ShardId {
    if @by_id.row(id) is some(shard) {
      (id == first_shard or not shard.parents.is_empty()) and every parent in shard.parents {
        @by_id.row(parent) is some(older) and older.successors.has(id)
      }
    }
  }
}

// A shard's successors name it as a parent, are newer than it, and are listed oldest first.
spec fn Shards.successors_are_right(self) -> Bool {
  every id: ShardId {
    if @by_id.row(id) is some(shard) {
      (every next in shard.successors { id < next and @has_parent(next, id) })
        and every i in 0..shard.successors.size, j in 0..i {
          shard.successors[j] < shard.successors[i]
        }
    }
  }
}

pub spec fn Shards.has_parent(self, id: ShardId, parent: ShardId) -> Bool {
  @by_id.row(id) is some(shard) and shard.parents.has(parent)
}

pub spec fn Shards.covers(self, id: ShardId, key: Str) -> Bool {
  @by_id.row(id) is some(shard) and shard.range.covers(key)
}

// The shards that have covered a key form one line of descent, in the order of their ids.
spec fn Shards.keys_are_handed_down(self) -> Bool {
  (every id: ShardId { @by_id.row(id) is none or 1 <= Int(id) <= @by_id.size() })
    and every key: Text, older: ShardId, newer: ShardId {
      if older < newer and @covers(older, key) and @covers(newer, key) {
        @by_id.row(older) is some(closed)
          and not closed.is_open()
          and @by_id.row(newer) is some(shard)
          and any parent in shard.parents { @covers(parent, key) and older <= parent < newer }
      }
    }
}

// A split or a merge keeps that line whole, since a key passes from its open shard to one new one.
proof fn hand_down_keys(before: Shards, after: Shards) {
  require before.keys_are_handed_down()
  require every id: ShardId {
    if before.by_id.row(id) is some(was) {
      after.by_id.row(id) is some(now)
        and now.range == was.range
        and now.parents == was.parents
        and (was.is_open() or not now.is_open())
        and Int(id) <= after.by_id.size()
    } else {
      after.by_id.row(id) is none or before.by_id.size() < Int(id) <= after.by_id.size()
    }
  }

  require every key: Text, id: ShardId {
    if before.by_id.row(id) is none
        and after.by_id.row(id) is some(added)
        and added.range.covers(key) {
      (every other: ShardId {
        other == id or before.covers(other, key) or not after.covers(other, key)
      })
        and any parent in added.parents {
          before.covers(parent, key)
            and before.by_id.row(parent)?.is_open() == true
            and after.by_id.row(parent)?.is_open() == false
        }
    }
  }

  claim after.keys_are_handed_down()
}

// **Coverage.** Once there's a first shard, exactly one stored shard is open and covers each key.
pub proof fn one_open_shard_covers(shards: Shards, key: Key) {
  require shards.is_valid() and shards.by_id.row(first_shard) is not none
  claim every id: ShardId {
    (shards.by_id.row(id) is some(shard) and shard.is_open() and shard.range.covers(key))
      == (id == shards.layout.open[shards.layout.find(key)].id)
  }
}

pub proof fn open_ids_are_distinct(shards: Shards) {
  require shards.is_valid()
  claim shards.layout.has_distinct_ids()
}

// No update has been changed or removed. No shard has been removed, shortened or given other
// parents, no closed one has changed, and each new one has a parent that hadn't been closed.
pub spec fn Shards.follows(self, before: Shards) -> Bool {
  (every place: (ShardId, Int) {
    before.updates.row(place) is none or @updates.row(place) == before.updates.row(place)
  })
    and every id: ShardId {
      if before.by_id.row(id) is some(was) {
        @by_id.row(id) is some(now)
          and now.size >= was.size
          and now.parents == was.parents
          and (was.is_open() or now == was)
      } else if @by_id.row(id) is some(added) {
        id == first_shard or any parent in added.parents {
          before.by_id.row(parent) is not some(older) or older.is_open()
        }
      }
    }
}

// A store's tables start empty, so this has to come before any other change.
pub fn Shards.ensure_first_shard(edit self) {
  claim if (old self).is_valid() { @by_id.row(first_shard) is not none }
  claim if (old self).is_valid() { @is_valid() and @follows(old self) }

  if @by_id.size() == 0 { @add(@layout.open[0], []) }
}

// For an id that a client sent.
pub fn Shards.get(self, id: ShardId) -> Shard { @by_id.get(id) else fail Rejection.no_shard }

// For an id that the server stored. Shards are never removed.
pub fn Shards.at(self, id: ShardId) -> Shard { @by_id.get(id) else panic("the shard exists") }

pub fn Shards.append(edit self, update: Update) -> Place {
  // The update goes at the end of an open shard that covers its key.
  claim if (old self).is_valid() {
    (old self).by_id.row(result.shard) is some(shard)
      and shard.is_open()
      and shard.range.covers(update.key)
      and result.position == shard.size
  }

  // That's the newest shard to cover the key, so a key's updates are in order of shard and
  // position.
  claim if (old self).is_valid() {
    every id: ShardId {
      if @covers(id, update.key) { id <= result.shard }
    }
  }

  claim @updates.row((result.shard, result.position)) == some(update)
  claim every place: (ShardId, Int) {
    place == (result.shard, result.position) or @updates.row(place) == (old @updates).row(place)
  }

  claim @by_id.row(result.shard)?.size == result.position + 1
  claim if (old self).is_valid() { @is_valid() and @follows(old self) }

  id = @layout.open[@layout.find(update.key)].id
  shard = @at(id)
  @updates.insert((id, shard.size), update)
  @by_id.put(id, Shard { ..shard, size: shard.size + 1 })
  Place { shard: id, position: shard.size }
}

// Whether a page is exactly a shard's updates from `start`, and is right about what follows them.
// It's empty only if there's nothing to read, so a reader always gets further.
pub spec fn Shards.has_page(self, id: ShardId, start: Int, page: Page) -> Bool {
  next = start + page.updates.size
  page.start == start
    and (every i in 0..page.updates.size { @updates.row((id, start + i)) == some(page.updates[i]) })
    and @by_id.row(id) is some(shard)
    and match page.rest {
      :more => start < next < shard.size
      :live => next == shard.size and shard.is_open()
      :end => next == shard.size and not shard.is_open()
    }
}

pub fn Shards.page(self, id: ShardId, start: Size) -> Page {
  claim succeeds == (@by_id.row(id) is some(stored) and start <= stored.size)
  claim if @is_valid() and succeeds { @has_page(id, start, result) }

  shard = @get(id)
  if start > shard.size { fail Rejection.ahead }

  var updates = List<Update>(), bytes = 0
  for row in @updates.all().under(id).from((id, start)).limit(max_page_updates) {
    invariant if @is_valid() {
      every i in 0..updates.size { @updates.row((id, start + i)) == some(updates[i]) }
    }

    invariant if @is_valid() {
      every key: (ShardId, Int) {
        _rest.rows_left().get(key)
          == if key.0 == id and key.1 >= start + updates.size { @updates.row(key) } else { none }
      }
    }

    invariant _rest.rows_allowed() == max_page_updates - updates.size

    // The walk goes in key order and the shard has no gaps, so this row is at the next position.
    prove if @is_valid() { row.key().0 == id and row.key().1 >= start + updates.size }
    prove if @is_valid() { @updates.row((id, start + updates.size)) is not none }
    prove if @is_valid() { row.key() == (id, start + updates.size) }
    update = row.value()
    bytes += update.key.size + update.body.size
    updates.push(update)
    if bytes >= full_page_size { break }
  }

  rest: Rest = if start + updates.size < shard.size {
    :more
  } else if shard.is_open() {
    :live
  } else {
    :end
  }

  Page { start, updates, rest }
}

pub fn Shards.reshard_all(edit self, steps: [Reshard]) {
  proved require all_fit(steps, @layout)
  claim if (old self).is_valid() { @is_valid() and @follows(old self) }

  // It takes every step, and changes no other boundary.
  claim @layout.open.size == (old @layout).open.size + growth(steps)
  claim every low: Text {
    @layout.has_shard_from(low)
      == (steps.has(:split(low))
        or ((old @layout).has_shard_from(low) and not steps.has(:merge(low))))
  }

  for done, step in steps {
    invariant @layout.open.size == (old @layout).open.size + growth(steps[..done])
    invariant every low: Text {
      @layout.has_shard_from(low)
        == (steps[..done].has(:split(low))
          or ((old @layout).has_shard_from(low) and not steps[..done].has(:merge(low))))
    }

    @reshard(step)
  }
}

pub fn Shards.reshard(edit self, step: Reshard) {
  proved require step.fits(@layout)

  match step {
    :split(boundary) => @split(boundary)
    :merge(boundary) => @merge(boundary)
  }
}

fn Shards.split(edit self, boundary: Str) {
  proved require not @layout.has_shard_from(boundary)
  claim @layout.open.size == (old @layout).open.size + 1
  claim every low: Text {
    @layout.has_shard_from(low) == ((old @layout).has_shard_from(low) or low == boundary)
  }

  claim if (old self).is_valid() { @is_valid() and @follows(old self) }

  index = @layout.find(boundary)
  parent = @layout.open[index].id
  (left, right) = (ShardId(@by_id.size() + 1), ShardId(@by_id.size() + 2))

  // allow(slow-guard): It compares two keys, once for each split.
  @layout.split(index, boundary, left, right)
  @close(parent, [left, right])
  @add(@layout.open[index], [parent])
  @add(@layout.open[index + 1], [parent])

  spec was = (old self).layout.open
  prove if (old self).is_valid() {
    every i in 0..was.size { i == index or was[i].id != parent }
  }

  prove if (old self).is_valid() { @layout_is_right() }
  prove if (old self).is_valid() { @ancestry_is_right() }
  prove if (old self).is_valid() { @keys_are_handed_down() } by { hand_down_keys(old self, self) }
}

fn Shards.merge(edit self, boundary: Str) {
  proved require @layout.has_shard_from(boundary) and boundary != ""
  claim @layout.open.size == (old @layout).open.size - 1
  claim every low: Text {
    @layout.has_shard_from(low) == ((old @layout).has_shard_from(low) and low != boundary)
  }

  claim if (old self).is_valid() { @is_valid() and @follows(old self) }

  index = @layout.find(boundary)

  // The panic can't be reached.
  prove index > 0 and @layout.open[index].range.low == boundary
  if index == 0 or @layout.open[index].range.low != boundary { panic("two shards meet there") }

  (left, right) = (@layout.open[index - 1].id, @layout.open[index].id)
  merged = ShardId(@by_id.size() + 1)
  @layout.merge(index - 1, merged)
  @close(left, [merged])
  @close(right, [merged])
  @add(@layout.open[index - 1], [left, right])

  spec was = (old self).layout.open
  prove if (old self).is_valid() {
    every i in 0..was.size {
      i == index - 1 or i == index or (was[i].id != left and was[i].id != right)
    }
  }

  prove if (old self).is_valid() { @layout_is_right() }
  prove if (old self).is_valid() { @ancestry_is_right() }
  prove if (old self).is_valid() { @keys_are_handed_down() } by { hand_down_keys(old self, self) }
}

fn Shards.close(edit self, id: ShardId, take successors: List<ShardId>) {
  @by_id.put(id, Shard { ..@at(id), successors })
}

fn Shards.add(edit self, shard: OpenShard, take parents: List<ShardId>) {
  @by_id.insert(shard.id, Shard { range: shard.range, parents })
}

// ## Rules for every change

pub fn check_rules(before: Shards, after: Shards, edit tx: saved_state.Tx) {
  updates_are_fixed = after.updates.all_old_rows(before.updates, _ => false)
  tx.guard_rule("an update is never changed or removed", updates_are_fixed)

  closed_are_fixed = after.by_id.all_old_rows(before.by_id, shard => shard.is_open())
  tx.guard_rule("a closed shard never changes", closed_are_fixed)

  updates_are_placed = after.updates.all_changes(before.updates, ((id, position), _, added) => {
    added is some(update)
      and after.by_id.get(id) is some(shard)
      and shard.range.covers(update.key)
      and (before.by_id.get(id)?.size else 0) <= position < shard.size
  })

  tx.guard_rule("an update goes at the end of a shard that covers its key", updates_are_placed)

  layout_matches = after.by_id.all_changes(before.by_id, (id, _, changed) => {
    changed is some(shard) and shard.is_open() == after.lists(id, shard.range)
  })

  tx.guard_rule("a shard is open exactly when the layout lists it", layout_matches)
}

fn Shards.lists(self, id: ShardId, range: Range) -> Bool {
  @layout.open[@layout.find(range.low)] == OpenShard { id, range }
}
