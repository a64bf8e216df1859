// The buttons under the bowl.
import icons { Icon }
import ./cook
import ./rules/heat { Flame }
import ./rules/portion { units_per_gram }
import ./rules/pouring { Pour }

pub view Controls() {
  <div class="controls">
    <PourControl/>
    <FlameControl/>
    <RescueControl/>
    <SeasonControl/>
  </div>
}

view PourControl() {
  live grams_left = cook.attempt.bowl.jug.ceil_div(units_per_gram)

  <section class="pouring" tabindex="-1">
    <h2>"Butter " <small id="jug">"{@grams_left} g in the jug"</small></h2>
    if cook.attempt.can_refill() {
      <button on.click={cook.refill()}>"Melt another jug"</button>
    } else {
      <div class="segmented" role="group" aria-label="Pour">
        for pour in Pour.all {
          <button
            aria-pressed={cook.attempt.pour == pour}
            disabled={@grams_left == 0}
            on.click={cook.set_pour(pour)}
          >
            {pour.label}
          </button>
        }
      </div>
    }
  </section>
}

view FlameControl() {
  <section>
    <h2>"Flame " <small id="warmth">"{cook.summary.warmth.floor().to_fixed(0)} °C"</small></h2>
    <div class="segmented" role="group" aria-label="Flame">
      for flame in Flame.all {
        <button aria-pressed={cook.attempt.flame == flame} on.click={cook.set_flame(flame)}>
          {flame.label}
        </button>
      }
    </div>
  </section>
}

view RescueControl() {
  live spoonfuls = cook.attempt.counter.left(:spoonful)
  live yolks = cook.attempt.counter.left(:yolk)

  <section>
    <h2>
      "Rescue "
      <small id="spares">
        "{@spoonfuls.with_noun("spoonful", "spoonfuls")}, {@yolks.with_noun("egg", "eggs")}"
      </small>
    </h2>
    <div class="row">
      <button disabled={@spoonfuls == 0} on.click={cook.add(:spoonful)}>
        <Icon name={icons.droplet}/>"Water"
      </button>
      <button disabled={@yolks == 0} on.click={cook.add(:yolk)}>
        <Icon name={icons.egg}/>"Fresh yolk"
      </button>
    </div>
  </section>
}

view SeasonControl() {
  live squeezes = cook.attempt.counter.left(:squeeze)
  live pinches = cook.attempt.counter.left(:pinch)

  <section class="seasoning">
    <h2>
      "Season "
      <small id="seasonings">
        "{@squeezes.with_noun("squeeze", "squeezes")}, {@pinches.with_noun("pinch", "pinches")}"
      </small>
    </h2>
    <div class="row">
      <button disabled={@squeezes == 0} on.click={cook.add(:squeeze)}>
        <Icon name={icons.citrus}/>"Lemon"
      </button>
      <button disabled={@pinches == 0} on.click={cook.add(:pinch)}>
        <Icon name={icons.sparkles}/>"Salt"
      </button>
    </div>
  </section>
}
