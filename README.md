# The Floppy Off Switch

This is a toy for a web browser: a desk machine that wants only to be left off. When you flip one of
its switches, a limp rubber finger comes out to flip it back. Its first swing is one big shove, so
it wobbles and usually misses. Then it times the wobble, and splits its next move into pushes that
cancel the shaking, until you change the weight on its tip. Engineers call this input shaping, and
use it to steady cranes.

## How to run it

The toy is written in Stet. You need the `stet` command and Node 22.15 or later, and the tests also
need Chromium. Run the first of these commands in this folder, and open http://127.0.0.1:8080.

    stet run --watch       # serves the page
    stet test --scripts    # runs all the tests
    stet prove             # proves the claims
    stet release           # writes the finished site to site/dist

## How to play

Try this on a fresh page.

1. Press **1**, and wait 12 seconds. The finger misses three times, stops to time its wobble, and
   then hits. The tally says "1 switched off, 3 jabs missed", and it has timed 0.58 s.
2. Press **D** to clip on the rubber duck, press **1** again, and wait 12 seconds. The duck has
   spoiled its timing, so it has to learn afresh. The tally says "2 switched off, 6 jabs missed",
   and it has timed 0.92 s.
3. Look under "How far off it was". The bars are 38°, 0°, 30° and 0°, which is a wild swing and a
   steady one for each load. The list of mischief says "3 of 9", and suggests what to try next.

These are all the things that you can do.

- You flip a switch by clicking it, or with the keys 1 to 6.
- You clip on a weight by clicking it, by dragging it onto the finger, or with C, D or P.
- You bend the finger by dragging it, or with Twang it (T). Hold it (H) keeps hold of the finger,
  and the arrow keys then steer it.
- Slow-mo (S) slows everything down, and Wipe memory makes the machine forget what it has timed.
- Duel (V) challenges it to [a duel](#the-duel), in which you time the pushes yourself with Push
  (N).
- [Start over](#starting-over), under the list of mischief, gets the toy ready for a friend.

The sheets beside the machine show what it has timed, what its pushes will really do, and where the
finger went.

## What is proved, and what is only tested

Stet's prover checks a claim for every possible input. It has proved that a switch flips only when
something pushes it over, that switches are tried in order, and that the machine times its pushes
from its own measurements and never reads the weights. It has also proved who can win a switch in a
duel, what Start over resets, and which controls can change what. Under [The rules](#the-rules),
each item that begins **Proved** says just how much.

Only tests check the other rules. The proved ones also rest on some things that are only tested.

- The physics is only tested, including where the knobs are, which side of one is behind it, how
  deep a touch presses, and whether a swing is aimed the right way.
- The machine is only tested to miss no peak of a wobble, to find how fast they fade, and to turn
  its pushes into the right angles.
- Only tests show that each control and key does the right thing, that a hold starts and ends when
  it should, and that the list of mischief is told of your real hold.
- All that the page draws and says is only tested, including that the fingertip and the knobs are
  drawn where the rules have them. Its layout is tested on seven phones' screens, both ways up, and
  on five short laptops'.

A referee with its own line, measurements and scorecard also checks every tick of generated play. A
test runs the sounds, but nothing checks how they sound.

**Where the proofs stop.** They cover calls that return, and don't show that nothing panics. Those
about the page rest on Stet's experimental model of pages. They cover controls that are added later,
with two gaps, where the tests might notice a slip on one of today's controls, but not on a new one.
Nothing proves that only a weight's own controls and Start over move it. And a new function in
world.stet, if it had no claims, could swap the machine or the hand for an earlier one. No rule is
left to a check at run time.

## The rules

The machine runs in steps of 1/240 s, called ticks.

### The switches

- **Proved:** Your flip changes just that switch. Otherwise a lever moves only as time passes, and
  never jumps. One that's on moves toward its middle only while the fingertip overlaps its knob. It
  goes off exactly when it's pressed all the way there, and never comes on by itself. A fingertip
  that has got behind a knob presses nothing until it's clear of it.
- **Proved:** The line holds each switch that's on just once. A new one joins at the back, and the
  others keep their places. A swing, the machine's or yours, begins only for the switch at the
  front, and jabs only for that one, while it's still there. The machine isn't asleep while a switch
  is on.
- After any pranks it gets every switch off, unless it's waiting for your turn in a duel.
- A wild swing may knock off a switch out of turn, and you can push one off with the finger
  yourself. Your straight push works at any speed, and no pull away does. Near the switches, you can
  stretch the finger no faster than a lever gives way.
- Only the fingertip pushes. The rest of the finger passes over the knobs.

### The wobble

- **Proved:** A weight changes only how the finger swings. The machine decides from just the front
  of the line, the finger's bend and reach, whether you have hold, and whether a switch was left on
  at Start over. In a duel, it's also told whether it's your turn, or where your swing puts the
  motors.
- **Proved:** Its memory changes only by a wipe, or to what it has just measured. Each measurement
  starts afresh, with the finger's root still and nobody holding it. It notes a peak only where the
  bend turned back, and the timing is within a tick of each of the last three gaps between peaks.
- **Proved:** A swing's pushes come from that memory, or a copy of it while it clears up. They add
  up to the whole move, come half a measured wobble apart, and cancel that wobble on paper to within
  0.3%. Unless you take hold, the motor follows the planned move to its end.
- **Proved:** It has been fooled when a wobble's time is more than a sixtieth of a second from the
  last one. It uses three pushes in place of two just when that has happened twice.
- After three missed jabs, or a shaky hit, it stops to time the wobble. It then ducks into its
  sleeve to stop the shaking, and tries the switch at the front of the line. After a steady hit it
  doesn't time it again, so the sheet can show an old timing beside the real one.
- It also times the wobble after any hold. It watches for up to 4 s, or 8 s after a twang or any
  hold that bends it by more than about 11°. Left alone after one of those, it always has a timing
  before it swings again, since it twitches to make a wobble if there's none.
- Once it has timed any of the eight loads, it swings from any switch to any other and hits at the
  first jab, with two pushes or three. Whenever it times a new load, it says rightly whether that's
  slower or quicker. A change of load costs it at most one shaky try. A small change may go
  unnoticed: taught 30 g, it hits switch 3 steadily with 45 g.
- It allows for the finger's droop from the wobble's period alone.
- The finger is a model with two ways to bend, and its period doesn't depend on how far out it is,
  except near the sleeve. The weights' dangling is only drawn.

### Holds and mischief

- **Proved:** The finger is held just while a pointer, Hold it or a twang has it, and the machine
  feels that at its next tick. Time ends no hold but a twang.
- **Proved:** A pull is Twang it, or a drag or an arrow that moves the hold, however little. The
  list of mischief ticks off no twang unless it's told of a pull.
- A timing that follows a pull is ticked off as a twang, and no other is. No timing after a hold
  ticks off "Spoil its timing with a weight". Only the latest hold counts.
- A twang takes the finger from whatever was holding it, and catching a twang starts a new hold.
- The machine, the tally and the mischief start afresh at each visit. Only the sound setting and
  your count of duels outlast a reload.

### The duel

In a duel you flip switches on as usual, and you and the machine each try to push them off.

- **Proved:** A switch is won only in the tick that pushes it off, by the side that's jabbing at it
  or drawing back from that jab. If it's that side's turn, it does win it. It then stays won until
  Duel or Start over is pressed. A duel has a result just when all six are won.
- **Proved:** Neither side starts a swing on the other's turn. Your swing has at most one jab, and
  any press but the first and the second does nothing. The machine learns nothing during your swing,
  and then ducks unless you take hold.
- **Proved:** Your second push is set to follow the first by the gap that the rules are given, up to
  1.5 s, however far the swing has got.
- You swing first at each switch, and your first press uses up your turn. If you miss, the machine
  has one try, and after three missed jabs it's you again. Flipping the switch off and on doesn't
  change whose turn it is. If you flip it off during your swing, that finishes without a jab.
- A switch that goes off in any other way is still to be won, and one that's already won is left to
  the machine. A try from before the duel scores nothing.
- The scoreboard says "Your turn" once the finger is waiting in the middle, and an earlier press
  does nothing. Your two pushes are sized for the real load at your first press, and the second
  comes by itself after 1.5 s. The duck afterward brings it back to the middle, with no trace of
  your swing.
- Your gap is the time between your two presses, to a tick, by touch, mouse or key. Your swing runs
  1/30 s behind them, to give each time to reach the page. The best gap is half the real wobble, and
  it lands a steady hit at any switch under any load, even a tick out.
- Your gap, the best gap, the difference between those as they're shown, and a chart stay until your
  next swing. Your swings get bars marked "You", and leave the tally and the first eight mischiefs
  alone. Winning a duel ticks the ninth.
- Dirty tricks all work. A hold ends a swing, yours or its own, and the machine times the wobble and
  swings next. A swing of yours that's ended so gets no bar, and has no figures unless its second
  push had come. A hold before your first press leaves the turn yours, even during a try from before
  the duel.
- Whoever wins more switches wins the duel, which goes in your count. The result stays until the
  next duel. Pressing Duel midway, or reloading, abandons one uncounted. Duel then also ends your
  swing, unless its jab has begun, which finishes and scores nothing.

### Starting over

Start over asks no question, and works at any moment. It leaves the toy as a first-time visitor
finds it, apart from the sound setting.

- **Proved:** The press wipes the memory, takes off the weights, lets go of the finger, ends
  Slow-mo, and drops your last swing and the duel, which then never ends. It puts the tally, the
  bars, the mischief, the pen chart and the machine's remarks back as they began. It moves no lever,
  and not the finger.
- **Proved:** The machine then clears up, and jabs only while a switch that was left on heads the
  line. It times its pushes from a scratch copy of its memory, which learns as the real one does.
  Clearing up changes neither the real memory, the weights nor a duel, and the pen stays up.
  Clearing a switch that was left on adds nothing to the tally or the bars, and such a switch is
  nobody's turn in a new duel.
- **Proved:** Unless a hold interrupts it, the machine ends up knowing only what a newcomer has
  taught it. Once it has settled, it never starts over by itself.
- The press also puts back a weight in mid-drag, and zeroes your count of duels in every tab. Other
  tabs' machines are left alone. The page doesn't scroll back up, so that a second press can't land
  on a switch.
- A swing of the machine's that has begun plays out. Anything else stops, and the finger ducks. The
  page says "Starting over…" until it has settled, with the finger too still to tell from a new one.
  That takes about 3 s with no switch on, and 11 s with all six, and ticks no mischief.
- Play that comes before it has settled counts, and stays. A new switch waits behind those that were
  left on, and is then tried as on a fresh page. A new hold interrupts the clearing up, and is timed
  as usual.
- While it clears up it gives up a shaky jab, so that it can't knock off a newcomer's switch. One
  that's flipped straight into the fingertip does go off again, and is tallied without a bar.
- A switch that was left on becomes the newcomer's if they flip it off and on. Until then it doesn't
  help toward "Get all six switches on at once". Pushing it off with the finger is their mischief.

### The controls

- **Proved:** Only the six toggles, a pointer that lands on or by the finger, and a switch's own key
  can flip a switch. Only Twang it, Hold it, their keys and a pointer on the finger or a switch can
  take hold. As a pointer lands, it takes hold or flips one switch, and never both.
- **Proved:** Only Wipe memory and Start over wipe the memory. Only Duel, Push and their keys start
  a duel, abandon one or push, though Start over drops one. Only its own button starts over, and
  only the page's clock moves time on.
- **Proved:** The switches, the memory, your hold and the duel each answer only to their own
  controls, to Start over and to time passing. So handling a weight changes none of them, and
  neither a flip nor a wipe ends your hold.
- A weight is never both in your hand and on the finger.
- The switches, the finger and Push answer as a touch lands, even one that only stops the page
  gliding. Such a touch presses no other button and no weight. Any button can be tapped while
  another touch holds the finger.
- On the box, the middle of a press decides, however wide it is. On a switch's knob, plate, lamp or
  number it flips that switch, even under the finger. Anywhere else on the finger, as it's drawn, it
  takes hold. One that's on neither goes to whichever is near, with switches first. The click that
  follows flips nothing.
- Start over, Duel and Wipe memory don't keep the focus after a click or a tap, so Space and Enter
  press one only when Tab has reached it.

### The screen

- The page fits a phone from 320 pixels wide. Held sideways, the speech and the desk go beside the
  box, so that you can play without scrolling, and the sheets go below.
- A whole duel fits on one screen at 1280 by 800, 390 by 800 and 844 by 390. On a phone the weights
  lose their pictures to make room for the scoreboard. On a laptop of 1366 by 650, the switches and
  the whole desk are in sight.
- In high contrast, the bars, the charts and their legends keep their colors.

## Known limits

- Stet's pages are experimental, and this one has been tried only in Chromium. Touches, a screen
  reader's click and high contrast were only imitated, and no real phone was tried.
- If a device takes over 60 ms to tell the page of your second press, that push may be swung more
  than a tick late, though the gap that's shown is still right. Past about 30 ms, a gap that only
  just wins may miss.
- About one twang in 30,000 grazes the box, and is timed about 0.01 s short.
- Some screens have to scroll. A duel may on a small phone, and at 960 by 650 it puts Push and the
  four buttons below the window's edge. Slow-mo and Wipe memory are mostly below it at 1280 by 800,
  if there's both a touch screen and a scrollbar.
- The pushes' shares are rounded one by one, and can show 101% in all.
- A drag stays stuck if the mouse's release is lost.
- On a French keyboard the digits need Shift, and on a Russian one the letters may do nothing.

## The code

The page is in site/src/, and the claims about the whole of it are in app.stet.

- rules/ has no vars or views. machine.stet joins the switches, the finger and the brain, which
  measures with gauge.stet and plans with moves.stet. duel.stet keeps a duel's score, and your swing
  is a `Stroke`, to which the brain lends the motors. report.stet has what the page tells of all
  that. A method such as `after_advance` runs `advance` on a copy, for claims to use.
- world.stet holds the machine and the player's hand, and alone can change them. play.stet has the
  rest of the page's state, and its loop.
- views/ has the drawings and the controls. press.stet says what counts as a press of each, and
  scene_controls.stet answers those on the box.
- Tests of the rules drive the machine with rules/rig.tests, and page tests share helpers.tests. The
  project's test/ folder has the scripts that need more of a browser than a page test has.

The page uses Stet's look, icons and shortcuts. It leaves out widgets/toasts, since the machine's
speech bubble already reports what happens, and a toast would cover the charts or the weights. It
leaves out extra/data_table too, since the scoreboard is one row of six chips, with nothing to sort.
