// Names pitches as a piano tuner would. A cent is a hundredth of a semitone.
import ./bell { Bell }
import ./tones

const letters: List<Text> = ["C", "C♯", "D", "E♭", "E", "F", "F♯", "G", "G♯", "A", "B♭", "B"]
const concert_a_millihertz = 440_000
const concert_a_semitones = 57
const tolerated_cents = 5

// The nearest note, in semitones above C0, and how far the pitch is above that.
pub data Pitch { semitones: Int, cents: Int }

pub fn of(millihertz: Int) -> Pitch {
  above_a = cents_between(concert_a_millihertz, millihertz).round().to_int()
    else panic("a tone has a pitch")
  steps = (above_a + 50).floor_div(100)
  Pitch { semitones: concert_a_semitones + steps, cents: above_a - 100 * steps }
}

// A bell is named for its hum.
pub fn name_of(bell: Bell) -> Text { of(tones.millihertz(bell, :hum)).note() }

pub fn cents_between(from_millihertz: Int, to_millihertz: Int) -> F64 {
  1200.0 * (F64(to_millihertz) / F64(from_millihertz)).log2()
}

pub fn cents_above_note(millihertz: Int, semitones: Int) -> F64 {
  cents_between(concert_a_millihertz, millihertz) - 100.0 * F64(semitones - concert_a_semitones)
}

pub fn Pitch.note(self) -> Text { note_name(@semitones) }

pub fn note_name(semitones: Int) -> Text {
  "{letters[semitones.floor_mod(12)]}{semitones.floor_div(12)}"
}

pub fn Pitch.is_in_tune(self) -> Bool { @cents.abs() <= tolerated_cents }

// Writes a number of cents with its sign, unless it rounds to zero.
pub fn signed(cents: F64, places: Int = 0) -> Text {
  rounded = cents.round_to(places)
  sign = if rounded > 0.0 { "+" } else if rounded < 0.0 { "−" } else { "" }
  "{sign}{rounded.abs().to_fixed(places)}¢"
}

expect of(440_000).note() == "A4" and of(440_000).cents == 0
expect of(261_626).note() == "C4" and of(246_942).note() == "B3"
expect of(450_000).note() == "A4" and of(450_000).cents == 39
expect of(455_000).note() == "B♭4" and of(455_000).cents == -42
expect of(441_300).is_in_tune() and not of(441_600).is_in_tune() and not of(438_400).is_in_tune()
expect signed(12.0) == "+12¢" and signed(-2.46, places: 1) == "−2.5¢" and signed(-0.2) == "0¢"
