import icons { Icon }
import site
import ./coach { Coach }
import ./controls { Controls }
import ./cook
import ./help { Help }
import ./keys
import ./magnifier { Magnifier }
import ./progress { Progress }
import ./stopwatch { Stopwatch }
import ./worktop { Worktop }

const config = site.Config { wasm: ["site/src/picture/sauce_top"] }

view Page() {
  <main class="dark" on.keydown={keys.press(event)}>
    <header>
      <h1>"Whisking " <em>"Hollandaise"</em></h1>
      <Stopwatch/>
      <label>
        <input
          type="checkbox"
          role="switch"
          checked={cook.is_whisking_itself}
          on.change={cook.toggle_whisking()}
        />
        "Whisk for me"
      </label>
      <button class="icon" aria-label="How it works" on.click={cook.pause_for(:help)}><Icon name={icons.circle_question_mark}/></button>
      <button on.click={cook.start_over()}><Icon name={icons.rotate_ccw}/>"Start over"</button>
    </header>
    <div class="stove">
      <Coach key={cook.attempt_number}/>
      <div class="picture"><Worktop key={cook.attempt_number}/></div>
      <Controls/>
    </div>
    <aside>
      <Progress/>
      <Magnifier/>
    </aside>
    if cook.interlude == :help { <Help on.close={cook.resume()}/> }
  </main>
}
