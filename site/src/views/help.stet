// The small print under the machine.
import widgets/shortcuts
import ../commands

pub view Explanation() {
  <section class="sheet" aria-labelledby="explanation">
    <h2 id="explanation">"How does it stop the shaking?"</h2>
    <p>
      "Any push sets the finger wobbling. Half a wobble later the tip is swinging the other way, so "
      "a second push, timed just then, sets off a mirror image that cancels the first. Engineers "
      "call this " <em>"input shaping"</em> ", and use it to steady cranes and 3D printers."
    </p>
    <p>
      "The machine can't see what you clip on. It only feels how far its finger is bent, so it has "
      "to time a wobble's peaks for itself. Fool it twice and it moves on to three pushes, which "
      "are slower but more forgiving."
    </p>
  </section>
}

pub view HowToDuel() {
  <section class="sheet" aria-labelledby="how-to-duel">
    <h2 id="how-to-duel">"How do I duel?"</h2>
    <p>
      "Press "
      <b>"Duel"</b>
      ", flip a switch, and wait for the finger to stand in the middle. Press "
      <b>"Push"</b>
      " to set it off, and watch its tip. Press again just before it turns back, half "
      "a wobble later. A weight slows the wobble, which gives you longer to see it."
    </p>
    <p>
      "Each switch goes to whoever's jab pushes it off. You get one jab, and if you miss, the machine "
      "gets three. Changing the weight or wiping its memory before its turn is perfectly fair."
    </p>
  </section>
}

pub view Keys() {
  <section class="sheet keys" aria-labelledby="keys">
    <h2 id="keys">"Keys"</h2>
    <shortcuts.Sheet commands={commands.all}/>
    <p class="note">"While Hold it has the finger:"</p>
    <shortcuts.Sheet commands={commands.arrows}/>
  </section>
}
