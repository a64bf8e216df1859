// The panel about the sauce as a whole: how thick it is, and where all its butter has got to.
import ./cook

pub view Progress() {
  live thickness = cook.sauce.thickness

  <section>
    <header>
      <h2 id="stage">{cook.sauce.stage().label}</h2>
      <small id="thickness">
        if cook.sauce.split > 0 { <b>"{cook.sauce.split}% split, "</b> }
        "{@thickness}% thick"
      </small>
    </header>
    <div class="bar"><div style.width="{@thickness}%"></div></div>
    <dl id="ledger">
      <Entry label="In the jug" units={cook.attempt.bowl.jug}/>
      <Entry label="+ pools" units={cook.sauce.in_pools}/>
      <Entry label="+ droplets" units={cook.sauce.in_droplets}/>
      <Entry label="= butter units" units={cook.attempt.bowl.melted}/>
    </dl>
  </section>
}

view Entry(label: Str, units: Int) {
  <div>
    <dt>{label}</dt>
    <dd>{units.with_commas()}</dd>
  </div>
}
