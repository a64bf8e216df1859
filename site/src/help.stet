import widgets/dialog { Dialog }
import widgets/shortcuts
import ./keys

pub view Help(on.close) {
  <Dialog class="help" aria-label="How it works" on.close={on.close()}>
    <section>
      // A dialog opens scrolled to its focus, which would otherwise be the button at the end.
      <h2 tabindex="-1" autofocus on.keydown.enter.prevent={on.close()}>"How it works"</h2>
      <p>
        "Hollandaise is melted butter, broken into droplets so many and so small that they jam "
        "together. Each droplet needs a coat of yolk, and a film of water to keep it off the next."
      </p>
      <p>
        <b>"Whisking"</b>
        " breaks a droplet in three. That makes more surface, which takes more yolk, scatters "
        "more light and thickens the sauce. It never changes how much butter there is."
      </p>
      <p>
        <b>"Pouring too fast"</b>
        " crowds the bowl with large droplets, which need far more water than fine ones."
      </p>
      <p>
        <b>"A patch splits"</b>
        " when it's too hot, or has too little yolk or water for its droplets. Splitting strips "
        "their coats, and the bare droplets run together into grease, which swallows some of the yolk."
      </p>
      <p>
        <b>"To rescue it,"</b>
        " add a spoonful of water and a fresh yolk, and whisk. Mending puts the coats back."
      </p>
      <p>
        <b>"Season it"</b>
        " with one squeeze of lemon and one pinch of salt for every 50 to 100 g of butter in the "
        "bowl, and whisk until no patch has under half or over twice its share. More butter cures "
        "too much. A squeeze also brings 5 g of water, which can thin a sauce or rescue it."
      </p>
      <p>
        <b>"Take back a slip"</b>
        " within five seconds, with the button above the bowl or with Z. Your latest pinch, "
        "squeeze, spoonful or yolk goes back on the counter, though that doesn't warm the sauce "
        "again. Taking back a yolk may split a sauce that has come to rely on it. Butter can't be "
        "taken back."
      </p>
      <p>
        <b>"Serve it warm."</b>
        " From the first peaks on, each patch at 50 °C or more loses water as steam, about 3 g a "
        "minute in all, so a forgotten sauce splits. Off the flame it goes cold instead, under "
        "40 °C, and warming cures that."
      </p>
      <p>
        <b>"Done right"</b>
        " takes peaks without curds or pools, a sauce that isn't cold, and lemon and salt that "
        "are both right and even. The plate overlooks curds under a mean of 5 units a patch."
      </p>
      <button class="primary" on.click={on.close()}>"Back to the bowl"</button>
    </section>
    <section>
      <h2>"Keys"</h2>
      <shortcuts.Sheet commands={keys.commands}/>
    </section>
  </Dialog>
}
