// The panel that shows one patch of sauce, close up and in figures.
import browser
import ./cook
import ./frames { each_frame }
import ./picture/lens
import ./rules/droplets { Grade }
import ./rules/grid
import ./rules/mixture { Trouble, scrambling_point }
import ./rules/slide { Slide }

const lens_pixels = 560.0

table verdict(split: Trouble?) -> Str {
  none                    => "Holding"
  some(:too_hot)          => "Split by heat"
  some(:too_little_yolk)  => "Split for lack of yolk"
  some(:too_little_water) => "Split for lack of water"
}

pub view Magnifier() {
  live contents = cook.magnified.mixture
  live degrees = @contents.warmth.to_int_clamped()

  <section class="magnifier" class.broken={cook.magnified.is_split()}>
    <header>
      <h2>"Magnifier"</h2>
      <span id="verdict">{verdict(cook.magnified.split)}</span>
    </header>
    <div class="eyepiece">
      <canvas
        id="lens"
        width={lens_pixels}
        height={lens_pixels}
        role="img"
        aria-label="Every droplet in one patch of sauce"
        on.mount={await animate(element)}
      ></canvas>
    </div>
    <p class="caption">
      "Every droplet in one patch, among specks of unused yolk. Click the sauce to look somewhere else."
    </p>
    <ul class="legend" aria-label="Signs of trouble">
      <li id="bare"><i></i>"Bare: no coat, so it rejoins"</li>
      <li id="curds"><i></i>"Curds: cooked yolk"</li>
    </ul>
    <ul class="tally" aria-label="Butter in this patch">
      <Tally name="pool" count={@contents.pool} label="Pooled" each="units"/>
      for grade in Grade.all {
        <Tally
          name={grade.name}
          count={@contents.droplets.count(grade)}
          label={grade.label}
          each="× {grade.butter}"
        />
      }
    </ul>
    <div class="all-yolk">
      <Supply name="yolk" label="Yolk" has={@contents.yolk} needs={cook.magnified.yolk_needed()}/>
      <p id="lost">"{@contents.spent_yolk} lost to grease, {@contents.curds} to curds"</p>
    </div>
    <div class="all-water">
      <Supply
        name="water"
        label="Water"
        has={@contents.water}
        needs={cook.magnified.water_needed()}
      />
      <p id="flavor">"with {@contents.lemon} of lemon, {@contents.salt} of salt"</p>
    </div>
    <Gauge
      name="heat"
      label="Warmth"
      level={@contents.warmth / 100.0}
      mark={scrambling_point / 100.0}
      is_wrong={@contents.warmth >= scrambling_point}
    >
      "{@degrees} °C, scrambles at {scrambling_point}"
    </Gauge>
  </section>
}

view Tally(name: Literal, count: Int, label: Str, each: Str) {
  <li id={name}>
    <i></i>
    <b>{count.with_commas()}</b>
    <span>{label}</span>
    <small>{each}</small>
  </li>
}

view Supply(name: Literal, label: Str, has: Int, needs: Int) {
  live scale = F64(max(max(has, needs), 180))
  live purpose = if cook.magnified.is_split() { " to mend" } else { "" }

  <Gauge
    name={name}
    label={label}
    level={F64(has) / @scale}
    mark={F64(needs) / @scale}
    is_wrong={has < needs}
  >
    "has {has}, needs {needs}{@purpose}"
  </Gauge>
}

// A bar, with a mark at the limit that it mustn't cross.
view Gauge(name: Literal, label: Str, level: F64, mark: F64, is_wrong: Bool, children: view()) {
  <div id={name} class="gauge" class.wrong={is_wrong}>
    <span>{label}</span>
    <small>children()</small>
    <div class="bar">
      <div style.width="{(level * 100.0).round()}%"></div>
      <i style.left="{(mark * 100.0).round()}%"></i>
    </div>
  </div>
}

fn animate(canvas: HTMLCanvasElement) {
  pen = canvas.get_context("2d") else return
  var seen = Slide()
  await each_frame(seconds => {
    agitation = cook.attempt.whisk.agitation(grid.center_of(cook.lens_place))
    seen.show(cook.magnified, agitation, seconds)
    lens.draw(pen, seen, lens_pixels)
  })
}
