// The bell that's being worked on, each way of changing it, and Undo.
import extra/undo { History }
import ./ringing
import ./rules/bell { Bell, Cut }
import ./rules/curve { Point }
import ./rules/founding
import ./rules/recasting { Note }
import ./tuner

// While there's none, the page shows the sheet to draw on.
pub var bell: Bell? = none

pub var history = History<Bell?>.new(max_steps: 200)

// All the passes of one press of the brush are one step to undo.
pub var is_mid_press = false

// While the bell is still in its mold, this is where on the sheet its crown was drawn.
pub var casting_at: F64? = none

// The bell that's seen and heard.
pub live shown: Bell? = tuner.replayed_bell else @bell
pub live is_open = ringing.chosen is not none or tuner.is_replaying

pub fn put(next: Bell?) {
  @history.change(edit @bell, it => it = copy next)
  ringing.choose_none()
  settle()
}

// Puts a saved bell on the bench, which isn't a step to undo.
pub fn restore(saved: Bell?) {
  @bell = saved
  settle()
}

pub fn cast(stroke: [Point]) {
  made = founding.cast(stroke)
  put(made.bell)
  @casting_at = made.crown_y
}

pub fn finish_casting() {
  @casting_at = none
  ringing.strike_usual_spot()
}

pub fn recast(note: Note) {
  put(recasting.at(@bell else return, note))
  ringing.strike_usual_spot()
}

// Returns false if the cut is refused.
pub fn shave(cut: Cut) -> Bool {
  after = @bell?.shaved(cut) else return false
  if not @is_mid_press { @history.record(@bell) }
  @is_mid_press = true
  @bell = after
  ringing.hush()
  ringing.scrape()
  true
}

pub fn end_press() { @is_mid_press = false }

pub live can_undo = tuner.is_searching or @history.can_undo()

// The tuner's search isn't a step yet, but it's the last thing that was asked for.
pub fn undo() {
  if tuner.is_searching { return tuner.call_off() }
  if @history.undo(edit @bell) { settle() }
}

pub fn redo() {
  if @history.redo(edit @bell) { settle() }
}

// Ends whatever was going on with the bell that was here before.
fn settle() {
  @casting_at = none
  end_press()
  tuner.call_off()
  if @bell is none { ringing.choose_none() }
  ringing.hush()
}
