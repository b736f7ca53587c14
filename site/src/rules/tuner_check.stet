// The check behind "Tune it for me". The search's passes are only taken if they keep its promises.
import ./bell { Bell, Cut, ring_count }
import ./true_bell { Goal }
import ./tuner_search

const tolerated_cents = 3.0

// A way to make a bell true.
pub type Way { pub readonly before: Bell, pub readonly passes: List<Cut>, pub readonly after: Bell }
  claim is_made_by(@before, @passes, @after)
  claim every i in 0..ring_count { 2 * @after.rings[i].wall >= @before.rings[i].wall }
  claim every goal: Goal { goal.miss(@after).abs() <= 3.0 }
  claim true_bell.is_true(@after)

// The passes took just the brush's depth from each wall, and nothing else has changed.
spec fn is_made_by(before: Bell, passes: [Cut], after: Bell) -> Bool {
  every i in 0..ring_count {
    after.rings[i].wall == before.rings[i].wall - passes.sum(cut => cut.depth_at(i))
      and after.rings[i].radius == before.rings[i].radius
      and after.rings[i].depth == before.rings[i].depth
  }
}

// The bell as it is after this many of the passes.
pub fn Way.partway(self, passes_made: Size) -> Bell {
  shaved_by(@before, @passes[..passes_made]) else panic("they've been made once already")
}

// It's none if no way was found, though there may be one.
pub fn find_way(bell: Bell) -> Way? uses nothing {
  claim if result is some(found) { found.before == bell }

  checked(bell, tuner_search.passes_for(bell))
}

fn checked(before: Bell, passes: [Cut]) -> Way? {
  claim if result is some(found) { found.before == before }

  after = try shaved_by(before, passes)
  for i, ring in after.rings {
    if 2 * ring.wall < before.rings[i].wall { return none }
  }

  if not Goal.all.all(goal => goal.miss(after).abs() <= tolerated_cents) { return none }
  Way { before, passes, after }
}

// It's none if the brush refuses any of them.
fn shaved_by(before: Bell, passes: [Cut]) -> Bell? {
  claim if result is some(after) { is_made_by(before, passes, after) }

  var shaved = before
  for made, cut in passes {
    invariant is_made_by(before, passes[..made], shaved)

    shaved = try shaved.shaved(cut)
  }

  shaved
}
