// The search behind "Tune it for me". It proposes passes of the fine brush, and tuner_check.stet
// decides. Its effort is counted in rounds and never by the clock, so a bell always gets the same
// answer.
import vectors { Vec3, vec3 }
import ./bell { Bell, Brush, Cut, Ring, RingIndex, ring_count }
import ./pitch
import ./tones
import ./true_bell { Goal }

const most_rounds = 40
const moves_per_round = 8

// A round that gets closer by less than this share hasn't helped.
const least_gain = 0.02

// It aims closer than it has to, which leaves room for recasting.
const close_enough = 1.0

// The cents by which the prime, the tierce and the nominal are sharp of true.
type Misses = Vec3<F64>

// How many passes to make at each ring, and the bell that they'd leave.
data Plan { counts: List<Int>, bell: Bell, misses: Misses }

// More passes at a ring, or fewer if it's negative, and roughly what that adds to the misses.
data Change { ring: RingIndex, passes: Int, effect: Misses }

// The best that it finds, from the crown down. That may be far from true.
pub fn passes_for(bell: Bell) -> List<Cut> uses nothing {
  var plan = Plan { counts: List.filled(ring_count, 0), bell, misses: misses_of(bell) }

  // It starts by an eighth of the wall at a time, and takes less whenever that stops helping.
  var stride = max(bell.rings.sum(ring => Int(ring.wall)) / ring_count / 8 / Brush.fine.depth, 1)
  for _ in 0..most_rounds {
    distance = plan.misses.length()
    if distance <= close_enough { break }
    plan.improve(bell, stride)
    if plan.misses.length() < (1.0 - least_gain) * distance { continue }
    if stride == 1 { break }
    stride = stride.ceil_div(2)
  }

  var passes = List<Cut>()
  for ring, count in plan.counts { passes.grow_by(count, Cut { ring, brush: :fine }) }
  passes
}

// Nearly all of the time goes here, so the hum is only solved once.
fn misses_of(bell: Bell) -> Misses {
  hum = tones.millihertz(bell, :hum)
  misses = Goal.all.map(goal => {
    pitch.cents_between(hum, tones.millihertz(bell, goal.partial)) - F64(goal.cents)
  })

  vec3(misses[0], misses[1], misses[2])
}

// Tries a pass at each ring, and goes by what that did for as long as it's a good guide.
fn Plan.improve(edit self, original: Bell, stride: Int) {
  effects = List.filled_by(ring_count, ring => {
    @bell.shaved(Cut { ring, brush: :fine }).map(after => misses_of(after) - @misses)
  })

  for _ in 0..moves_per_round {
    next = @after_best_pair(original, @choices(effects, stride)) else return
    if next.misses.length() >= @misses.length() { return }
    self = next
  }
}

fn Plan.choices(self, effects: [Misses?], stride: Int) -> List<Change> {
  var choices: List<Change> = [Change { ring: 0, passes: 0, effect: vec3(0.0, 0.0, 0.0) }]
  for ring, entry in effects {
    effect = entry else continue
    for passes in [stride, -min(stride, @counts[ring])] {
      if passes != 0 {
        choices.push(Change { ring, passes, effect: effect * F64(passes) })
      }
    }
  }

  choices
}

// Changes go in pairs, since one that helps a tone often needs another to undo its harm to the
// rest. The first choice changes nothing, so each of the others is also tried alone.
fn Plan.after_best_pair(self, original: Bell, choices: [Change]) -> Plan? {
  var best: (Bell, Change, Change)? = none
  var least = @misses.length_squared()
  for i, first in choices {
    for second in choices[..i] {
      left = (@misses + first.effect + second.effect).length_squared()
      if left < least and changed(@bell, original, first, second) is some(after) {
        (best, least) = ((after, first, second), left)
      }
    }
  }

  (shaved, one, other) = try best
  var counts = @counts
  for change in [one, other] { counts[change.ring] += change.passes }
  Plan { counts, misses: misses_of(shaved), bell: shaved }
}

// It's none if a ring would have less than half of its original wall.
fn changed(bell: Bell, original: Bell, first: Change, second: Change) -> Bell? {
  walls =
    List.filled_by(ring_count, i => bell.rings[i].wall - first.depth_at(i) - second.depth_at(i))
  for i, wall in walls {
    if 2 * wall < original.rings[i].wall { return none }
  }

  Bell { rings: List.filled_by(ring_count, i => Ring { ..bell.rings[i], wall: walls[i] }) }
}

fn Change.depth_at(self, ring: RingIndex) -> Int {
  @passes * Cut { ring: @ring, brush: :fine }.depth_at(ring)
}
