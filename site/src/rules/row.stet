// The row that finished bells hang in. A hook is a position in it, counted from 0 on the left.
import json { Json }
import ./bell { Bell }
import ./striking { Spot }

pub const hooks = 16

// Only a row that was edited by hand gets past this.
const last_safe_id = Int.max_value() - hooks

// `spot` is where the bell was last struck before it was hung, if anywhere.
pub data Hung { key id: Int, bell: Bell, spot: Spot? = none }

pub type Row { pub readonly hung: List<Hung> = [], next_id: Int = 0 }
  claim @hung.size <= hooks
  claim every entry in @hung { entry.id < @next_id }
  // allow(slow-guard): There are at most 16 bells.
  claim every i, first in @hung {
    every j, second in @hung { i == j or first.id != second.id }
  }

pub Row is Json

pub fn Row.new() -> Row { Row {} }

// One entry of a saved row. Its bell is none if that's damaged.
pub data Found { id: Int, bell: Bell?, spot: Spot? }

// The row without its damaged bells, or none if it would be no row even with them mended.
pub fn Row.of_found(found: [Found], next_id: Int) -> Row? {
  claim never panics
  claim (result is not none)
    == (found.size <= hooks
      and (every entry in found { entry.id < next_id })
      and every i, first in found {
        every j, second in found { i == j or first.id != second.id }
      })

  // Every sound bell hangs, unchanged, with its own spot and in its order, and nothing else does.
  claim if result is some(row) {
    bells_and_spots(row.hung)
      == found.filter_map(entry => entry.bell.map(bell => (bell, entry.spot)))
  }

  if found.size > hooks { return none }
  var hung = List<Hung>()
  for i, entry in found {
    invariant every kept in hung {
      any done in found[..i] { done.id == kept.id }
    }

    if entry.id >= next_id or found[..i].any(other => other.id == entry.id) { return none }
    if entry.bell is some(bell) { hung.push(Hung { id: entry.id, bell, spot: entry.spot }) }
  }

  Row { hung, next_id }
}

pub fn Row.free_hooks(self) -> Int { hooks - @hung.size }

// Hangs all of the bells at the end, each with this spot, or none if they don't all fit.
pub fn Row.hang(edit self, bells: [Bell], spot: Spot?) -> Bool {
  claim never panics
  claim result == (old @hung.size + bells.size <= hooks)
  claim result or identical(self, old self)
  claim if result {
    bells_and_spots(@hung) == bells_and_spots(old @hung) + bells.map(bell => (bell, spot))
  }

  claim if old @next_id <= last_safe_id {
    @hung.size >= old @hung.size and @hung[..old @hung.size] == old @hung
  }

  if bells.size > @free_hooks() { return false }
  if @next_id > last_safe_id { @renumber() }
  first_id = @next_id
  @next_id += bells.size
  @hung.append(List.filled_by(bells.size, i => Hung { id: first_id + i, bell: bells[i], spot }))
  true
}

fn Row.renumber(edit self) {
  claim bells_and_spots(@hung) == bells_and_spots(old @hung) and @next_id == @hung.size

  @hung = List.filled_by(@hung.size, id => Hung { ..@hung[id], id })
  @next_id = @hung.size
}

// Returns the entry and the hook that it had, or none if it has already gone.
pub fn Row.take_down(edit self, id: Int) -> (Hung, Size)? {
  claim never panics
  claim (result is none) == (every entry in old @hung { entry.id != id })
  claim if result is some((taken, hook)) {
    taken.id == id and (old @hung).get(hook) == taken and @hung == without(old @hung, hook)
  } else {
    identical(self, old self)
  }

  // That bell has gone, and no other has.
  claim every entry in @hung { entry.id != id }
  claim every entry in old @hung { entry.id == id or @hung.has(entry) }

  hook = try @hung.find_where(entry => entry.id == id)
  (@hung.remove(hook), hook)
}

// Returns false if the row has filled up meanwhile. If it has grown too short, the bell goes last.
pub fn Row.put_back(edit self, taken: Hung, hook: Size) -> Bool {
  spec reached = min(hook, old @hung.size)
  claim never panics
  claim result == (old @hung.size < hooks)
  claim if result {
    bells_and_spots(@hung).get(reached) == some((taken.bell, taken.spot))
      and bells_and_spots(without(@hung, reached)) == bells_and_spots(old @hung)
  } else {
    identical(self, old self)
  }

  if not @hang([taken.bell], taken.spot) { return false }
  @move(@next_id - 1, hook)
  true
}

// A hook past the end means the last. The other bells keep their order.
pub fn Row.move(edit self, id: Int, hook: Size) {
  spec reached = min(hook, old @hung.size - 1)
  claim never panics
  claim is_permutation(@hung, old @hung)
  claim every start, entry in old @hung {
    if entry.id == id {
      @hung[reached] == entry and without(@hung, reached) == without(old @hung, start)
    }
  }

  claim identical(self, old self) or any entry in old @hung { entry.id == id }

  from = @hung.find_where(entry => entry.id == id) else return
  moved = @hung.remove(from)
  @hung.insert(min(hook, @hung.size), moved)
}

spec fn bells_and_spots(hung: [Hung]) -> [(Bell, Spot?)] {
  hung.map(entry => (entry.bell, entry.spot))
}

spec fn without(hung: [Hung], hook: Int) -> [Hung] {
  require 0 <= hook < hung.size

  hung[..hook] + hung[hook + 1..]
}
