// A tone turns where one ring moves out as the next moves in, and each turn is a still point.
//
// A chain's mode has one turn for each slower mode. But if two stretches of a bell ring alike and
// barely feel each other, rounding can't tell their modes apart, and the solver may give a turn too
// many or too few. This mends that where it changes the tone least.
import ./bell { lip, ring_count }
import ./tones { Sway, Sways }

pub spec fn turns_below(sways: [Sway], ring: Int) -> Bool {
  0 <= ring < sways.size - 1 and sways[ring] * sways[ring + 1] < 0
}

pub spec fn count_turns(sways: [Sway]) -> Int {
  range_list(1, lip).count(ring => turns_below(sways, ring))
}

pub spec fn only_crown_is_still(sways: [Sway]) -> Bool {
  every ring, sway in sways { (sway == 0) == (ring == 0) }
}

// What's between two rings below the crown. `motion` is small if either ring barely moves.
data Gap { is_turn: Bool, motion: Int }

pub fn with_turns(sways: Sways, wanted: Size) -> Sways {
  proved require wanted < lip and only_crown_is_still(sways)
  claim never panics
  claim terminates
  claim count_turns(result) == wanted

  // It changes no ring's loudness, and nothing at all in a tone that was right.
  claim every ring in 0..ring_count { result[ring].abs() == sways[ring].abs() }
  claim if count_turns(sways) == wanted { result == sways }

  var gaps = List.filled_by(lip - 1, i => {
    product = Int(sways[i + 1]) * sways[i + 2]
    Gap { is_turn: product < 0, motion: product.abs() }
  })

  proof counts_alike(sways, gaps, gaps.size)
  if gaps.count(gap => gap.is_turn) == wanted { return sways }
  settle(edit gaps, wanted)
  turned_at(sways, gaps)
}

// Adds or drops a turn at a time, in the gap that moves least.
fn settle(edit gaps: List<Gap>, wanted: Size) {
  proved require wanted <= gaps.size
  claim gaps.size == old gaps.size and gaps.count(gap => gap.is_turn) == wanted

  while gaps.count(gap => gap.is_turn) != wanted {
    decreases (gaps.count(gap => gap.is_turn) - wanted).abs()

    has_too_many = gaps.count(gap => gap.is_turn) > wanted
    least = gaps.filter(gap => gap.is_turn == has_too_many).map(gap => gap.motion).min()
      else panic("there's such a gap")
    faintest =
      gaps.find(Gap { is_turn: has_too_many, motion: least }) else panic("it was just found")
    gaps[faintest].is_turn = not has_too_many
  }
}

fn turned_at(sways: Sways, gaps: [Gap]) -> Sways {
  proved require gaps.size == lip - 1 and only_crown_is_still(sways)
  claim every ring in 0..ring_count { result[ring].abs() == sways[ring].abs() }
  claim every i, gap in gaps { gap.is_turn == turns_below(result, i + 1) }

  var turned = sways[..2].list()
  for i, gap in gaps {
    invariant turned.size == i + 2
    invariant every ring, sway in turned { sway.abs() == sways[ring].abs() }

    // So far, it turns just where the gaps say to.
    invariant every done in 0..i { gaps[done].is_turn == turns_below(turned, done + 1) }

    is_outward = (turned[i + 1] > 0) != gap.is_turn
    size = sways[i + 2].abs()
    turned.push(if is_outward { size } else { -size })
  }

  turned
}

proof fn counts_alike(sways: [Sway], gaps: [Gap], size: Size) {
  require size <= gaps.size
  require every i, gap in gaps { gap.is_turn == turns_below(sways, i + 1) }
  claim gaps[..size].count(gap => gap.is_turn)
    == range_list(1, size + 1).count(ring => turns_below(sways, ring))

  if size > 0 { counts_alike(sways, gaps, size - 1) }
}
