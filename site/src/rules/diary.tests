import ./contact { knob }
import ./finger { Grip }
import ./vector { Vector }

type Session { machine: Machine = Machine(), diary: Diary = Diary() }

fn Session.run(edit self, ticks: Int, hand: Vector? = none) {
  for _ in 0..ticks {
    events = @machine.advance(hand.map(at => Grip { from_tip: 0.0, at }))
    @diary.record(events, @machine)
  }
}

fn Session.pester(edit self, switches: [Switch]) {
  for switch in switches { @machine.flip(switch) }
  while not @machine.is_asleep() { @run(1) }
}

fn Session.managed(self) -> List<Mischief> { Mischief.all.filter(it => @diary.managed.has(it)) }

test "a first switch takes a wild swing and a steady one" {
  var session = Session {}
  session.pester([5])
  expect session.diary.swings.map(it => (it.number, it.pushes, it.is_hit, it.is_steady()))
    == [(1, 1, false, false), (2, 2, true, true)]
  expect session.diary.switched_off == 1 and session.diary.misses == 3
  expect session.managed() == [:miss, :steady] and session.diary.next_mischief() == :fooled
}

test "changing the weight twice fools it into three pushes" {
  var session = Session {}
  session.pester([5])
  session.machine.set_clipped(:duck, true)
  session.pester([5])
  expect session.managed() == [:miss, :steady, :fooled]
  session.machine.set_clipped(:duck, false)
  session.pester([5])
  expect session.managed() == [:miss, :steady, :fooled, :wary]
  expect session.diary.swings.last()?.pushes == 3
}

test "a switch that the player turns off isn't a hit" {
  var session = Session {}
  session.machine.flip(0)
  session.run(100)
  session.pester([0])
  expect session.diary.swings is [Swing { is_hit: false, .. }]
  expect session.diary.switched_off == 0 and session.diary.misses == 0
}

test "working the finger by hand earns mischief, but no score for the machine" {
  var session = Session {}
  session.machine.flip(3)
  session.run(200, hand: knob(3, 0) * 0.7)
  session.run(200, hand: knob(3, 0))
  session.run(200, hand: Vector { x: -150.0, y: -150.0 })
  session.pester([])
  expect session.managed() == [:twanged, :puppet] and session.diary.switched_off == 0
}

test "with every switch on, a wild finger can flip the wrong one" {
  var accidents = 0
  for first in 0..switch_count {
    var session = Session {}
    session.pester(List.filled_by(switch_count, i => (first + i) % switch_count))
    expect session.diary.switched_off == switch_count and session.diary.managed.has(:all_on)
    if session.diary.managed.has(:accident) { accidents += 1 }
  }

  expect accidents > 0
}

test "only the latest swings are kept" {
  var session = Session {}
  for _ in 0..14 { session.pester([5]) }
  expect session.diary.swings.map(it => it.number) == List.filled_by(12, i => i + 4)
}
