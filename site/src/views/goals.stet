// How far the bell is from true.
import icons { Icon }
import /site/src/rules/bell { Bell }
import /site/src/rules/pitch
import /site/src/rules/trueness { Goal, tolerated_cents }

pub view Goals(bell: Bell) {
  live is_true = trueness.is_true(bell)

  <section aria-labelledby="goals-title" class.met={@is_true}>
    <h3 id="goals-title">"How far from true"</h3>
    <p id="verdict" role="status">
      if @is_true { <Icon name={icons.badge_check}/>"This bell is true" }
    </p>
    <dl>
      for goal in Goal.all {
        <div class.met={goal.is_met_by(bell)}>
          <dt>{goal.partial.label}</dt>
          <dd class="figure">{pitch.signed(goal.figure(bell))}</dd>
        </div>
      }
    </dl>
    <p>
      "In a true bell, the prime is an octave above the hum ({Goal.prime.cents}¢), the tierce an "
      "octave and a minor third ({Goal.tierce.cents}¢), and the nominal two octaves "
      "({Goal.nominal.cents}¢), each to within {tolerated_cents}¢."
    </p>
  </section>
}
