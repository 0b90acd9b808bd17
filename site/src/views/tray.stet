// The weights on the desk. Pressing one clips it on or takes it off, and it can also be dragged
// onto the finger.
import ../play
import ../rules/weights { Weight }
import ./echo { Echo }
import ./scene { point_of }
import ./trinkets { Trinket }

// A press that moves fewer pixels than this is a click.
const drag_threshold = 8.0

pub view Tray() {
  <div class="tray" role="group" aria-label="Weights for the fingertip">
    for weight in Weight.all { <WeightButton weight={weight}/> }
  </div>
}

view WeightButton(weight: Weight) {
  var pressed_at: (F64, F64)? = none
  var was_dragged = false
  var echo = Echo()
  live is_clipped = play.toy.weights.has(weight)

  fn follow(event: PointerEvent) {
    (x, y) = @pressed_at else return
    if (event.client_x - x).hypot(event.client_y - y) > drag_threshold { @was_dragged = true }
    if @was_dragged { play.carry(weight, point_of(event)) }
  }

  <button
    class="plain"
    aria-label="{weight.label}, {weight.grams} g"
    aria-pressed={@is_clipped}
    on.pointerdown={
      @was_dragged = false
      if event.button == 0 { @pressed_at = (event.client_x, event.client_y) }
    }
    on.pointermove={follow(event)}
    on.pointerup={
      @pressed_at = none
      if @was_dragged { @echo.expect_after(event) }
      play.drop(weight)
    }
    on.pointercancel={
      @pressed_at = none
      play.put_back(weight)
    }
    on.click={if not @echo.absorbs(event) { play.toggle_weight(weight) }}
  >
    <svg viewBox="-32 -3 64 68" aria-hidden="true"><Trinket weight={weight}/></svg>
    <span>
      <b>{weight.label}</b>
      <small>
        if @is_clipped { "Take off" } else { "Clip on {weight.grams} g" }
      </small>
    </span>
  </button>
}
