// What the machine believes, the pushes that it plans, and what they'll really do.
import ../rules/finger { wobble_seconds }
import ../rules/forecast { combined, leftover, start_seconds, wobble_from }
import ../rules/memory { Memory }
import ../rules/moves { Push }
import ../rules/stroke { Timing }
import ../rules/vector { Vector }
import ./drawing { points }

const shown_seconds = 2.4
const left = 22.0
const width = 326.0
const height = 34.0
const label_width = 36.0

fn x_of(seconds: F64) -> F64 { left + width * seconds / shown_seconds }

fn curve(wobble: fn(F64) -> F64) -> Text {
  points(List.filled_by(193, step => {
    seconds = shown_seconds * F64(step) / 192.0
    Vector { x: x_of(seconds), y: -height * wobble(seconds) }
  }))
}

table title(pushes: Int) -> Str {
  1    => "Next move: one big shove"
  2    => "Next move: two timed pushes"
  else => "Next move: three wary pushes"
}

pub view Plan(memory: Memory, grams: Int) {
  live pushes = memory.style().pushes()
  live shaking = 100.0 * leftover(@pushes, grams)

  <section class="sheet" aria-labelledby="plan">
    <h2 id="plan">{title(@pushes.size)}</h2>
    <dl class="figures">
      <div>
        <dt>"Wobble it timed"</dt>
        <dd>
          if memory.wobble is some(wobble) { "{wobble.seconds().to_fixed(2)} s" } else { "Not yet" }
        </dd>
      </div>
      <div>
        <dt>"Real, with {grams} g"</dt>
        <dd>"{wobble_seconds(grams).to_fixed(2)} s"</dd>
      </div>
      <div>
        <dt>"Shaking left"</dt>
        <dd class={if @shaking < 5.0 { "calm" } else { "shaky" }}>
          "{@shaking.to_fixed(0)}%"
        </dd>
      </div>
    </dl>
    <Waves pushes={@pushes} grams={grams} label="The wobbles that the pushes will set off"/>
  </section>
}

// The same chart for the player's swing. It's flat until there's a second push.
pub view YourSwing(timing: Timing?) {
  <section class="sheet your-swing" aria-labelledby="your-swing">
    <header>
      <h2 id="your-swing">"Your last swing"</h2>
      if timing is some(it) {
        <p>
          "With {it.grams} g, {(100.0 * leftover(it.pushes, it.grams)).to_fixed(0)}% shaking left"
        </p>
      }
    </header>
    <Waves
      pushes={timing?.pushes else []}
      grams={timing?.grams else 0}
      label="The wobbles that your pushes set off"
    />
  </section>
}

view Waves(pushes: [Push], grams: Int, label: Str) {
  <svg viewBox="0 -50 350 102" role="img" aria-label={label}>
    for i, push in pushes key i {
      x = x_of(start_seconds(push))
      label_x = max(x, left + label_width * F64(i))
      <path class="moment" d="M {x} -36 V 38"/>
      <text class="share" x={label_x} y="-40">"{(push.share + 5) / 10}%"</text>
      <text class="start" x={label_x} y="50">"{start_seconds(push).to_fixed(2)} s"</text>
      <polyline class="each" points={curve(seconds => wobble_from(push, grams, seconds))}/>
    }
    <polyline class="sum" points={curve(seconds => combined(pushes, grams, seconds))}/>
  </svg>
  <ul class="legend">
    <li style.--color="var(--root)">"Each push's wobble"</li>
    <li style.--color="var(--tip)">"All of them added up"</li>
  </ul>
}
