import ./pitch
import ./samples { cast, tube }

test "the best ring is the one with the largest shift, up or down" {
  var shifts: List<Int?> = List.filled(ring_count, some(2))
  shifts[0] = none
  shifts[5] = 6
  shifts[9] = -8
  advice = Advice { best: largest(shifts), shifts }
  expect advice.best == 9
  expect advice.strength(9) == -1.0 and advice.strength(5) == 0.75 and advice.strength(0) is none
}

test "thinning a church bell's waist lowers its hum, and lightening its lip raises its prime" {
  expect shift(cast(:church), :hum, Cut { ring: 18, brush: :fine }) is some(size) and size < 0
  expect shift(cast(:church), :prime, Cut { ring: 32, brush: :fine }) is some(size) and size > 0
}

test "the prime is tuned at the shoulder, and the nominal by the lip" {
  expect advise(cast(:church), :prime, :fine).best is some(4..=12)
  expect advise(cast(:church), :nominal, :fine).best is some(27..=32)
}

test "a bell that's thin all over gets no advice" {
  expect advise(tube(wall: 1_000), :hum, :coarse).best is none
  expect advise(tube(wall: 1_000), :hum, :fine).best is not none
}

const octaves = [(Partial.hum, 220_000), (Partial.prime, 440_000), (Partial.nominal, 880_000)]

fn discord(bell: Bell) -> F64 {
  octaves.sum(
    ((partial, note)) => pitch.cents_between(note, tones.millihertz(bell, partial)).powi(2)
  )
}

test "the church bell can be brought into tune, as the page's help suggests" {
  var tuned = cast(:church)
  for _ in 0..80 {
    passes = List
      .filled_by(ring_count, ring => Cut { ring, brush: :fine })
      .filter_map(cut => tuned.shaved(cut))
    tuned = (passes + [tuned]).min_by(discord) else panic("there's one to choose")
  }

  for (partial, _) in octaves {
    expect pitch.of(tones.millihertz(tuned, partial)).is_in_tune()
  }
}
