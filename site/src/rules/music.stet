// What the row can play by itself. A piece names a bell by its hook, whatever that bell's pitch.

// Ring this hook's bell, and wait this long before the next.
pub data Cue { hook: Int, length: Duration }

pub table Piece | label: Str     | bells_needed: Int {
  changes       | "Ring changes" | 2
  ode           | "Ode to Joy"   | 5
}

// Each character is half a beat. A digit rings that bell, and a dash holds it.
const ode_to_joy = "3-3-4-5-5-4-3-2-1-1-2-3-3--22---3-3-4-5-5-4-3-2-1-1-2-3-2--11---"
const half_beat = 260ms
const blow = 300ms

pub fn Piece.cues(self, bells: Size) -> List<Cue> {
  if bells < @bells_needed { return [] }
  match self {
    :changes => plain_hunt(bells).flat_map(order => order.map(hook => Cue { hook, length: blow }))
    :ode => read_tune(ode_to_joy)
  }
}

// The simplest method of English change ringing. It starts from the right, which is a scale's
// highest bell, and swaps neighbors in pairs until the first order comes round again.
fn plain_hunt(bells: Size) -> List<List<Int>> {
  var order = List.filled_by(bells, i => bells - 1 - i)
  var orders: List<List<Int>> = [order]
  for change in 0..2 * bells {
    for i in change % 2..bells - 1 by 2 { order.swap(i, i + 1) }
    orders.push(order)
  }

  orders
}

fn read_tune(tune: Str) -> List<Cue> {
  var cues = List<Cue>()
  for mark in tune.bytes {
    if mark.to_digit(10) is some(bell) { cues.push(Cue { hook: Int(bell) - 1, length: 0s }) }
    cues[cues.size - 1].length += half_beat
  }

  cues
}
