// The sauce, just as it is, spooned over a poached egg.
import widgets/dialog { Dialog }
import ./cook
import ./picture/color
import ./rules/summary { mean }
import ./rules/tasting { Serving }
import ./rules/texture
import ./rules/vector { Vector }

pub view Served() {
  live serving = Serving.of(cook.attempt.bowl)

  <Dialog class="served" aria-label="Breakfast" on.close={cook.resume()}>
    <svg
      viewBox="0 0 400 235"
      role="img"
      aria-label="Your sauce on a poached egg, ham and a muffin"
    >
      <Breakfast serving={@serving}/>
    </svg>
    <h2>{@serving.taste().title}</h2>
    <p>{@serving.taste().remark}</p>
    if not @serving.faults().is_empty() {
      <ul class="faults" aria-label="What to put right">
        for fault in @serving.faults() { <li class="badge warning">{fault.label}</li> }
      </ul>
    }
    <div class="row">
      <button on.click={cook.resume()}>"Back to the bowl"</button>
      <button class="primary" on.click={cook.start_over()}>"Make another"</button>
    </div>
  </Dialog>
}

view Breakfast(serving: Serving) {
  live paleness = F64(mean(cook.attempt.bowl, it => texture.paleness(it))) / 100.0
  live sauce_color = if serving.is_greasy { color.melted_butter } else { color.of_sauce(@paleness) }
  live thickness = F64(cook.summary.thickness) / 100.0
  live puddle = 150.0 - 42.0 * @thickness

  <radialGradient id="sauce" cx="0.38" cy="0.25" r="0.8">
    <stop offset="0.3" stop-color="{@sauce_color.css()}"/>
    <stop offset="1" stop-color="{@sauce_color.lit(Vector(0.7, 0.0), 0.0).css()}"/>
  </radialGradient>
  <ellipse cx="200" cy="165" rx="190" ry="64" fill="#f7f5ec" stroke="#27539c" stroke-width="7"/>
  <ellipse cx="200" cy="168" rx="156" ry="48" fill="#e4e4dc"/>
  <ellipse cx="200" cy="172" rx={@puddle} ry={@puddle * 0.28} fill="url(#sauce)"/>
  <MuffinAndEgg/>
  <Blanket thickness={@thickness}/>
  if serving.shows_butter() {
    <Flecks count={9} size={9.0} fill="#dfa812" turn={0.0}/>
  }
  if serving.has_curds {
    <Flecks count={22} size={4.5} fill="#fff4c8" turn={1.0}/>
  }
  <Flecks count={12} size={2.6} fill="#3f8a35" turn={2.0}/>
}

view MuffinAndEgg() {
  <path d="M110 140 q-7 16 1 30 c20 32 158 32 178 0 q8 -14 1 -30 z" fill="#e0b678"/>
  <ellipse cx="200" cy="140" rx="91" ry="28" fill="#b97a38"/>
  <path
    d="M100 130 q10 -26 100 -26 t102 26 q-2 14 -26 14 q-14 18 -46 12 q-28 12 -58 0 q-34 4 -46 -12 q-24 0 -26 -14"
    fill="#e58f86"
    stroke="#c2655f"
    stroke-width="3"
  />
  <path d="M123 104 c2 -40 37 -69 79 -69 s75 31 77 69 c2 54 -158 54 -156 0" fill="#fffdf6"/>
}

// A thick sauce hides the egg, and a thin one only stains it.
view Blanket(thickness: F64) {
  <path
    id="blanket"
    d="M122 104 c2 -40 38 -70 80 -70 s76 32 78 70 c2 20 6 44 -6 44 s-6 -26 -18 -26 s-4 20 -18 20 s-10 -14 -20 -12 c-12 4 2 54 -15 54 s-5 -52 -19 -54 c-8 -2 -8 8 -18 6 s-6 -16 -16 -14 s0 38 -14 36 s-15 -34 -14 -54"
    fill="url(#sauce)"
    opacity={min(0.35 + thickness, 1.0)}
  />
  <path
    d="M144 82 q12 -26 40 -34"
    fill="none"
    stroke="#ffffffb0"
    stroke-width="6"
    stroke-linecap="round"
  />
}

// They're scattered over the egg in a sunflower's spiral.
view Flecks(count: Int, size: F64, fill: Literal, turn: F64) {
  for i in 0..count {
    at = Vector.at_angle(F64(i) * 2.4 + turn) * ((F64(i) + 0.5) / F64(count)).sqrt()
    <ellipse
      cx={202.0 + at.x * 56.0}
      cy={80.0 + at.y * 32.0}
      rx={size}
      ry={size * 0.65}
      fill={fill}
    />
  }
}
