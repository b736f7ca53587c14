// How far the bell is from true, and the offer to make it so.
import icons { Icon }
import /site/src/rules/bell { Bell }
import /site/src/rules/pitch
import /site/src/rules/true_bell { Goal, tolerated_cents }
import /site/src/tuner { Setback }

pub view Goals(bell: Bell) {
  live is_true = true_bell.is_true(bell)

  // The section takes the focus when its button goes.
  <section aria-labelledby="goals-title" tabindex="-1" class.met={@is_true}>
    <h3 id="goals-title">"How far from true"</h3>
    <p id="verdict" role="status">
      if @is_true { <Icon name={icons.badge_check}/>"This bell is true" }
    </p>
    if not @is_true {
      <button class="small" aria-busy={tuner.is_at_work} on.click={tuner.start()}>
        "Tune it for me"
      </button>
    }
    <dl>
      for goal in Goal.all {
        <div class.met={goal.is_met_by(bell)}>
          <dt>{goal.partial.label}</dt>
          <dd class="figure">{pitch.signed(goal.figure(bell))}</dd>
        </div>
      }
    </dl>
    <p>
      "In a true bell, the prime is an octave above the hum ({Goal.prime.cents}¢), the tierce an "
      "octave and a minor third ({Goal.tierce.cents}¢), and the nominal two octaves "
      "({Goal.nominal.cents}¢), each to within {tolerated_cents}¢."
    </p>
  </section>
  if tuner.setback is some(setback) {
    <p class="refusal" role="alert">{explanation(setback, bell)}</p>
  }
}

fn explanation(setback: Setback, bell: Bell) -> Text {
  furthest = true_bell.furthest(bell)
  match setback {
    :no_way => "No way was found to tune this bell, so it's unchanged. Its {furthest.name} is furthest from true, at {pitch.signed(furthest.figure(bell))}."
    :not_loaded => "The tuner couldn't be loaded. Check your connection, and try again."
  }
}
