const here = Vector { x: 10.0, y: -60.0 }
const there = Vector { x: 150.0, y: -100.0 }

test "a second pointer can't move the finger, or let it go" {
  var hand = Hand()
  hand.grab(1, Finger(), here)
  hand.grab(2, Finger(), there)
  hand.drag(2, there)
  hand.release(2)
  expect hand.grip?.at == here
  hand.release(1)
  expect hand.grip is none
}

test "a pinned finger stays where it's dragged" {
  var hand = Hand()
  hand.toggle_pin(Finger())
  hand.grab(1, Finger(), here)
  hand.drag(1, there)
  hand.release(1)
  expect hand.grip?.at == there
  hand.toggle_pin(Finger())
  expect hand.grip is none
}

test "a twang lets go by itself, unless the finger is caught first" {
  is_caught = each(false, true)
  var hand = Hand()
  hand.twang(Finger())
  if is_caught { hand.grab(1, Finger(), here) }
  for _ in 0..twang_ticks { hand.advance() }
  expect (hand.grip is not none) == is_caught
}

test "a pull is kept when the hold passes between a pointer and Hold it" {
  var hand = Hand()
  hand.grab(1, Finger(), here)
  hand.drag(1, there)
  hand.toggle_pin(Finger())
  hand.release(1)
  hand.grab(2, Finger(), here)
  hand.release(2)
  hand.toggle_pin(Finger())
  expect hand.grip is none and hand.has_pulled
}

test "a hold that catches a twang hasn't pulled" {
  var hand = Hand()
  hand.twang(Finger())
  if each(false, true) { hand.grab(1, Finger(), here) } else { hand.toggle_pin(Finger()) }
  expect not hand.has_pulled
}
