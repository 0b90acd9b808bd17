// How the machine is doing, and how the player is.
import icons { Icon }
import ../rules/diary { Diary, Entry, Mischief, swings_kept }

// A bar is full at this many degrees off the mark.
const worst_degrees = 45.0

pub view Swings(diary: Diary) {
  <section class="sheet" aria-labelledby="swings">
    <header>
      <h2 id="swings">"How far off it was"</h2>
      <p class="tally">
        "{diary.switched_off} switched off, {diary.misses.with_noun("jab", "jabs")} missed"
      </p>
    </header>
    if diary.swings.is_empty() {
      <p class="note no-swings">"Each swing will leave a bar here. Shorter is steadier."</p>
    } else {
      <ol class="bars" style.grid-template-columns="repeat({swings_kept}, 1fr)">
        for swing in diary.swings { <Bar swing={swing}/> }
      </ol>
    }
    <ul class="legend">
      <li style.--color="var(--root)">"Hit"</li>
      <li style.--color="var(--tip)">"No hit"</li>
      <li class="dot">"One dot for each push"</li>
    </ul>
  </section>
}

view Bar(swing: Entry) {
  live degrees = swing.stray.to_degrees()
  live outcome = if swing.is_hit { "hit" } else { "no hit" }
  live subject = if swing.side == :player { "Your swing at switch" } else { "Switch" }

  <li
    class.hit={swing.is_hit}
    class.yours={swing.side == :player}
    aria-label="{@subject} {swing.switch + 1}, {swing.pushes.with_noun("push", "pushes")}, {@outcome}, {@degrees.to_fixed(0)}° off"
  >
    <span>"{@degrees.to_fixed(0)}°"</span>
    <div
      class="bar"
      style.height="{(2.0 + 36.0 * min(@degrees / worst_degrees, 1.0)).round()}px"
    ></div>
    if swing.side == :player {
      <span class="you">"You"</span>
    } else {
      <span class="dots">{"●".repeat(swing.pushes)}</span>
    }
  </li>
}

pub view MischiefList(diary: Diary, children: view()) {
  <section class="sheet" aria-labelledby="mischief">
    <header>
      <h2 id="mischief">"Mischief to get up to"</h2>
      <p class="managed">"{diary.managed.size} of {Mischief.all.size}"</p>
    </header>
    <ul class="mischief">
      for mischief in Mischief.all {
        is_managed = diary.managed.has(mischief)
        <li class.done={is_managed}>
          <Icon name={if is_managed { icons.circle_check } else { icons.circle }}/>
          {mischief.label}
          if is_managed { <span class="sr-only">" (done)"</span> }
        </li>
      }
    </ul>
    children()
  </section>
}
