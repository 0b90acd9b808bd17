// The weights on the desk. Pressing one clips it on or takes it off, and it can also be dragged
// onto the finger.
import ../play
import ../rules/weights { Weight }
import ../world
import ./frame { point_of }
import ./press { DragPress }
import ./trinkets { Trinket }

pub view Tray() {
  <div class="tray" role="group" aria-label="Weights for the fingertip">
    for weight in Weight.all { <WeightButton weight={weight}/> }
  </div>
}

view WeightButton(weight: Weight) {
  var press = DragPress()
  live is_clipped = world.toy.weights.has(weight)

  <button
    class="plain"
    aria-label="{weight.label}, {weight.grams} g"
    aria-pressed={@is_clipped}
    on.pointerdown={@press.down(event)}
    on.pointermove={if @press.move(event) { play.carry(weight, point_of(event)) }}
    on.pointerup={match @press.up(event) {
      :press => play.toggle_weight(weight)
      :drop => play.drop(weight)
      :nothing => {}
    }}
    on.pointercancel={if @press.cancel(event) { play.put_back(weight) }}
    on.click={if @press.click(event) { play.toggle_weight(weight) }}
  >
    <svg viewBox="-32 -3 64 68" aria-hidden="true"><Trinket weight={weight}/></svg>
    <span>
      <b>{weight.label}</b>
      <small>
        if @is_clipped { "Take off" } else { "Clip on {weight.grams} g" }
      </small>
    </span>
  </button>
}
