// The panel about the sauce as a whole: how thick it is, how it's seasoned, and where all its
// butter has got to.
import ./cook
import ./rules/seasoning { Seasoning, Standing }

pub view Progress() {
  live thickness = cook.summary.thickness

  <section>
    <header>
      <h2 id="stage">{cook.summary.stage().label}</h2>
      <small id="thickness">
        if cook.summary.split > 0 { <b>"{cook.summary.split}% split, "</b> }
        "{@thickness}% thick"
      </small>
    </header>
    <div class="bar"><div style.width="{@thickness}%"></div></div>
    <dl id="finish">
      for seasoning in Seasoning.all { <Tasted seasoning={seasoning}/> }
      <div>
        <dt>"Steamed off"</dt>
        <dd id="steam">"{cook.attempt.steam.with_commas()} units"</dd>
      </div>
    </dl>
    <dl id="ledger">
      <Entry label="In the jug" units={cook.attempt.bowl.jug}/>
      <Entry label="+ pools" units={cook.summary.in_pools}/>
      <Entry label="+ droplets" units={cook.summary.in_droplets}/>
      <Entry label="= butter units" units={cook.attempt.bowl.melted}/>
    </dl>
  </section>
}

view Tasted(seasoning: Seasoning) {
  live standing = Standing.of(seasoning, cook.attempt.bowl)

  <div class="tasted" class.right={@standing.is_right()}>
    <dt>{seasoning.label}</dt>
    <dd>
      {@standing.amount.label}
      if @standing.is_uneven { ", uneven" }
    </dd>
  </div>
}

view Entry(label: Str, units: Int) {
  <div>
    <dt>{label}</dt>
    <dd>{units.with_commas()}</dd>
  </div>
}
