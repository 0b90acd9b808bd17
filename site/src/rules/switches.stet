// The toggle switches, and the line in which they wait to be turned off.

pub const switch_count = 6
pub type Switch = Int where 0 <= it < switch_count

// A lever rests at -throw when it's on, and at +throw when it's off. Its spring pulls it to the
// nearer end, so it changes sides only if it's pushed all the way to the middle.
pub const throw = 220
pub type Position = Int where -throw <= it <= throw

// How far a lever can travel in a tick. A fingertip that only brushes past can't get it over.
const lever_speed = 14

// The fingertip is pressing on a lever, and leaves no room for it short of `to`.
pub data Press { switch: Switch, to: Int }

pub type Panel { pub readonly levers: List<Position>, pub readonly waiting: List<Switch> }
  claim @levers.size == switch_count
  // Every switch that's on is in the line just once, and no other is.
  claim every switch in 0..switch_count { @waiting.has(switch) == (@levers[switch] < 0) }
  claim every later in 0..@waiting.size {
    every earlier in 0..later { @waiting[earlier] != @waiting[later] }
  }

pub fn Panel.new() -> Panel {
  Panel { levers: List.filled(switch_count, throw), waiting: [] }
}

pub fn Panel.is_on(self, switch: Switch) -> Bool { @levers[switch] < 0 }

pub fn Panel.is_still(self) -> Bool { @levers.all(lever => lever.abs() == throw) }

// The player pushes a lever just past its middle, and its spring does the rest.
pub fn Panel.flip(edit self, switch: Switch) {
  claim every other: Switch { (@is_on(other) != old @is_on(other)) == (other == switch) }
  claim every other: Switch { other == switch or @levers[other] == old @levers[other] }
  claim if @is_on(switch) {
    @waiting == old @waiting + [switch]
  } else {
    @waiting == (old @waiting).filter(other => other != switch)
  }

  if @is_on(switch) {
    @levers[switch] = 1
    @waiting.retain(other => other != switch)
  } else {
    @levers[switch] = -1
    @waiting.push(switch)
  }
}

// Moves the levers on by a tick, and returns the switch that was pushed over, if any.
pub fn Panel.advance(edit self, press: Press?) -> Switch? {
  claim every switch: Switch { @is_on(switch) == (old @is_on(switch) and result != switch) }
  claim @waiting == (old @waiting).filter(switch => @is_on(switch))
  claim match result {
    some(switch) => press is some(it)
      and it.switch == switch
      and it.to >= 0
      and @waiting == (old @waiting).filter(other => other != switch)
    none => @waiting == old @waiting
  }

  // No lever jumps, and one that's on moves toward its middle only as far as it's pressed.
  claim every switch: Switch {
    (was, now) = (old @levers[switch], @levers[switch])
    (now - was).abs() <= 14
      and (was >= 0 or now <= was or (press is some(it) and it.switch == switch and now <= it.to))
  }

  // A press that does take a lever to its middle always flips it.
  claim if press is some(it) and it.to >= 0 and -14 <= old @levers[it.switch] < 0 {
    result == it.switch
  }

  before = copy @levers
  @levers = before.map(sprung)
  Press { switch, to } = press else return none
  if before[switch] >= 0 { return none }

  @levers[switch] = max(@levers[switch], min(to, before[switch] + lever_speed))
  if @levers[switch] < 0 { return none }
  @waiting.retain(other => other != switch)
  switch
}

fn sprung(lever: Position) -> Position {
  if lever < 0 { max(lever - lever_speed, -throw) } else { min(lever + lever_speed, throw) }
}
