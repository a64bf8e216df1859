import ./controls { Controls }
import ./worktop { Worktop }

view Page() {
  <main class="dark">
    <header><h1>"Whisking " <em>"Hollandaise"</em></h1></header>
    <div class="stove">
      <div class="picture"><Worktop/></div>
      <Controls/>
    </div>
  </main>
}
