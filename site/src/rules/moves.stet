// Splitting a move into timed pushes.
//
// Every push sets off a wobble. Half a period later that wobble is swinging the other way, so a
// second push sets off its mirror image, and the two cancel. The second is a little smaller, since
// the first wobble has faded by then. Engineers call this input shaping.
import math { tau }
import ./blueprint { gravity }
import ./gauge { Carry, Wobble }

// A push's share of a move is in thousandths.
pub const whole = 1000
pub const push_ticks = 38

pub data Push { start: Int, share: Int }

// Three pushes take longer than two, but forgive a timing that's slightly out.
pub type Style = one_shove | two_pushes(Wobble) | three_pushes(Wobble)

pub fn Style.pushes(self) -> List<Push> {
  // The pushes add up to the whole move, and none of them goes backward.
  claim result.sum(push => push.share) == whole
  claim every push in result { push.share > 0 }

  // They're half a wobble apart, and what's left of their wobbles comes to at most 0.3% of the
  // move.
  claim match self {
    :one_shove => result == [Push { start: 0, share: whole }]
    :two_pushes(wobble) => result.size == 2
      and keeps_time(result, wobble)
      and (result[0].share * wobble.carry - result[1].share * whole).abs() <= 3 * whole
    :three_pushes(wobble) => result.size == 3
      and keeps_time(result, wobble)
      and (
        result[0].share * wobble.carry * wobble.carry
          - result[1].share * wobble.carry * whole
          + result[2].share * whole * whole
      ).abs() <= 3 * whole * whole
  }

  match self {
    :one_shove => [Push { start: 0, share: whole }]
    :two_pushes(wobble) => {
      (first, second) = split(whole, wobble.carry)
      [Push { start: 0, share: first }, Push { start: wobble.half_period, share: second }]
    }
    :three_pushes(wobble) => {
      // Each of the two pushes is split again, and the middle two of the four fall together.
      (early, late) = split(whole, wobble.carry)
      (first, second) = split(early, wobble.carry)
      (third, fourth) = split(late, wobble.carry)
      [
        Push { start: 0, share: first },
        Push { start: wobble.half_period, share: second + third },
        Push { start: 2 * wobble.half_period, share: fourth },
      ]
    }
  }
}

spec fn keeps_time(pushes: [Push], wobble: Wobble) -> Bool {
  every i, push in pushes { push.start == i * wobble.half_period }
}

// Splits a share in two, so that the second part is what's left of the first after one swing.
fn split(share: Int, carry: Carry) -> (Int, Int) {
  first = share * whole / (whole + carry)
  (first, share - first)
}

// How far the finger droops when it's level. On any spring that goes with the square of the period,
// so the machine can allow for it without knowing what it carries.
fn Style.droop(self) -> F64 {
  match self {
    :one_shove => 0.0
    :two_pushes(wobble) | :three_pushes(wobble) => gravity * (wobble.seconds() / tau).powi(2)
  }
}

// A turn of the finger's root.
pub data Move { from: F64, to: F64, pushes: List<Push> }

// The move that should leave the fingertip at `goal`.
pub fn plan(style: Style, from: F64, goal: F64) -> Move {
  rough = goal - style.droop() * goal.sin()
  Move { from, to: goal - style.droop() * rough.sin(), pushes: style.pushes() }
}

pub fn Move.ticks(self) -> Int { (@pushes.last()?.start else 0) + push_ticks }

pub fn Move.angle_at(self, tick: Int) -> F64 {
  done = @pushes.sum(push => F64(push.share) * eased(tick - push.start, push_ticks))
  @from + (@to - @from) * done / F64(whole)
}

// Goes smoothly from 0 to 1 as `ticks` goes from 0 to `duration`.
pub fn eased(ticks: Int, duration: Int) -> F64 {
  part = (F64(ticks) / F64(duration)).clamp(0.0, 1.0)
  part * part * (3.0 - 2.0 * part)
}
