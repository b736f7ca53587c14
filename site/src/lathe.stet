// The tuning brush, and where it would do most.
import ./bench
import ./rules/bell { Brush }
import ./rules/tuning { Advice }

pub live advice: Advice? = if bench.bell is some(bell) and bench.chosen is some(partial) {
  tuning.advise(bell, partial, Brush.fine)
} else {
  none
}
