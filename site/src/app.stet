import site
import ./coach { Coach }
import ./controls { Controls }
import ./cook
import ./magnifier { Magnifier }
import ./progress { Progress }
import ./worktop { Worktop }

const config = site.Config { wasm: ["site/src/picture/sauce_top"] }

view Page() {
  <main class="dark">
    <header>
      <h1>"Whisking " <em>"Hollandaise"</em></h1>
      <label>
        <input
          type="checkbox"
          role="switch"
          checked={cook.is_whisking_itself}
          on.change={cook.toggle_whisking()}
        />
        "Whisk for me"
      </label>
    </header>
    <div class="stove">
      <Coach/>
      <div class="picture"><Worktop/></div>
      <Controls/>
    </div>
    <aside>
      <Progress/>
      <Magnifier/>
    </aside>
  </main>
}
