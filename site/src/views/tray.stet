// The weights on the desk. Pressing one clips it on or takes it off, and it can also be dragged
// onto the finger.
import ../play
import ../rules/weights { Weight }
import ../world
import ./echo { Echo }
import ./glide
import ./scene { point_of }
import ./trinkets { Trinket }

// A press that moves fewer pixels than this is a click.
const drag_threshold = 8.0

data Press { pointer: Int, x: F64, y: F64, stops_glide: Bool }

pub view Tray() {
  <div class="tray" role="group" aria-label="Weights for the fingertip">
    for weight in Weight.all { <WeightButton weight={weight}/> }
  </div>
}

view WeightButton(weight: Weight) {
  // The first pointer to press it keeps it.
  var press: Press? = none
  var echo = Echo()
  live is_clipped = world.toy.weights.has(weight)
  live is_carried = play.carried.has(weight)

  fn begin(event: PointerEvent) {
    if event.button != 0 or (@press is some(first) and first.pointer != event.id) { return }
    @press = Press {
      pointer: event.id,
      x: event.client_x,
      y: event.client_y,
      stops_glide: glide.is_gliding,
    }
  }

  fn follow(event: PointerEvent) {
    Press { pointer, x, y, .. } = @press else return
    has_moved = (event.client_x - x).hypot(event.client_y - y) > drag_threshold
    if pointer == event.id and (has_moved or @is_carried) { play.carry(weight, point_of(event)) }
  }

  // This can't be left to the click, which a second touch doesn't get.
  fn finish(event: PointerEvent) {
    Press { pointer, stops_glide, .. } = @press else return
    if pointer != event.id { return }
    @press = none
    if stops_glide and not @is_carried { return }
    @echo.expect_after(event)
    if @is_carried { play.drop(weight) } else { play.toggle_weight(weight) }
  }

  fn cancel(event: PointerEvent) {
    if @press?.pointer != event.id { return }
    @press = none
    play.put_back(weight)
  }

  <button
    class="plain"
    aria-label="{weight.label}, {weight.grams} g"
    aria-pressed={@is_clipped}
    on.pointerdown={begin(event)}
    on.pointermove={follow(event)}
    on.pointerup={finish(event)}
    on.pointercancel={cancel(event)}
    on.click={if not @echo.absorbs(event) { play.toggle_weight(weight) }}
  >
    <svg viewBox="-32 -3 64 68" aria-hidden="true"><Trinket weight={weight}/></svg>
    <span>
      <b>{weight.label}</b>
      <small>
        if @is_clipped { "Take off" } else { "Clip on {weight.grams} g" }
      </small>
    </span>
  </button>
}
