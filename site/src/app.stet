import icons { Icon }
import site
import ./coach { Coach }
import ./controls { Controls }
import ./cook
import ./fingers
import ./help { Help }
import ./keys
import ./magnifier { Magnifier }
import ./plate { Served }
import ./progress { Progress }
import ./rules/bowl { Bowl }
import ./rules/kitchen { Kitchen }
import ./rules/patch { Patch }
import ./stopwatch { Stopwatch }
import ./take_back { TakeBack }
import ./worktop { Worktop }

const config = site.Config { wasm: ["site/src/picture/sauce_top"] }

// No handler pours or cooks behind the back of the kitchen's claims.
claim never uses Bowl.pour except [Kitchen.advance]
claim never uses Patch.advance except [Kitchen.advance]

view Page() {
  <main class="dark" on.keydown={keys.press(event)} on.mount={fingers.listen()}>
    <TopBar/>
    <div class="stove">
      <Coach key={cook.attempt_number}/>
      <div class="picture">
        <Worktop key={cook.attempt_number}/>
        <TakeBack/>
      </div>
      <Controls/>
    </div>
    <aside>
      <Progress/>
      <Magnifier/>
    </aside>
    if cook.interlude == :help { <Help on.close={cook.resume()}/> }
    if cook.interlude == :serving { <Served/> }
  </main>
}

view TopBar() {
  <header>
    <h1>"Whisking " <em>"Hollandaise"</em></h1>
    <Stopwatch/>
    <label>
      <input
        type="checkbox"
        role="switch"
        checked={cook.is_whisking_itself}
        on.change={cook.toggle_whisking()}
      />
      "Whisk for me"
    </label>
    <button class="icon" aria-label="How it works" on.click={cook.pause_for(:help)}>
      <Icon name={icons.circle_question_mark}/>
    </button>
    <button on.click={cook.start_over()}><Icon name={icons.rotate_ccw}/>"Start over"</button>
    <button class.primary={cook.summary.stage() == :peaks} on.click={cook.pause_for(:serving)}>
      <Icon name={icons.utensils}/>"Serve"
    </button>
  </header>
}
