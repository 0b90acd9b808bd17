# The Floppy Off Switch

A desk machine that wants only to be left off. Flip a switch, and a limp rubber finger comes out to
flip it back. Its first swing is one big shove, so it wobbles and usually misses. Then it times the
wobble, and splits its next move into pushes that cancel the shaking, until you change the weight.

- **Flip a switch** by clicking it, or with the keys 1 to 6.
- **Bend or hold the finger** by dragging it, or with Twang it and Hold it. While Hold it has
  it, the arrow keys steer it.
- **Clip on a weight** by clicking it, or by dragging it onto the finger.
- **Duel it,** and time the pushes yourself (see below).
- **Start over** when you hand it to a friend (see below).
- The sheets beside the machine show what it has timed, what its pushes will really do, and where the
  finger went. There's also slow motion, a memory wipe, and a list of mischief to get up to.

It fits a phone from 320 pixels wide. Held sideways, the speech and the desk go beside the box, so
that you can play without scrolling, and the sheets go below. A whole duel fits on one screen at 1280
by 800, 390 by 800 and 844 by 390. On a phone the weights lose their pictures to make room for the
scoreboard, and a smaller one may have to scroll. On a laptop of 1366 by 650, the switches and the
whole desk are in sight. In high contrast, the bars, the charts and their legends keep their colors.

It's written in Stet, whose pages are experimental. It has been tried only in Chromium.

    stet run --watch       # serves it at http://127.0.0.1:8080, and needs Node 22.15 or later
    stet test --scripts    # runs the tests, and those in test/, which drive Chromium
    stet prove             # proves the claims
    stet release           # writes the site to site/dist

## The duel

Duel (V) starts one, and you flip switches on as usual. Each of the six is won once, by whoever's jab
at it pushes it off. One that goes off otherwise is still to be won, and one that's already won is
left to the machine.

- **Turns.** You swing first at each switch. If you miss, the machine has one try, and then it's you
  again. Flipping the switch off and on doesn't change whose turn it is. A try from before the duel
  scores nothing.
- **Your swing.** The finger waits in the middle. Press Push (N) once for each of two pushes, which
  are sized for the real load at your first press. The second comes by itself after 1.5 s. The best gap
  is half the real wobble. The finger then jabs once, and ducks without being timed.
- **How you did** shows until your next swing: your gap, the best gap, how early or late you were, and
  a chart. Your swings get bars marked "You", and leave the machine's tally and the first eight
  mischiefs alone. Winning a duel ticks the ninth.
- **Dirty tricks** all work. A hold ends a swing, yours or its own, and the machine swings next. A hold
  before your first press leaves the turn yours.
- **The end** comes when all six are won, and the result stays until the next duel. Your count of duels
  outlasts a reload. Pressing Duel midway, or reloading, abandons one uncounted.

## Starting over

Start over is under the list of mischief. It has no key, asks no question and works at any moment. It
leaves the toy as a first-time visitor finds it, and keeps only the sound setting.

- **At once,** the weights come off, any hold ends, Slow-mo stops, the memory is wiped and the sheets
  are emptied. A duel is dropped uncounted, and your count of duels goes back to zero.
- **Switches that were left on** still go off only by a real push. The machine clears them with its
  finger, in their order, and the page says "Starting over…" until it has settled. That takes about
  3 s with none on, and 11 s with all six.
- **Clearing up leaves no trace.** The machine times its pushes on a scratch copy of its memory, which
  it then throws away. Nothing goes on the sheets, and nothing scores.
- **Play that comes before it has settled** counts, and stays. A new switch waits behind those that
  were left on, and is then tried as on a fresh page. A new hold interrupts the clearing up, and is
  timed as usual. In a new duel, a switch that was left on is nobody's turn until it has gone off.

## What counts as a press

- **A touch that only stops the page gliding** presses no button and no weight. The switches, the
  finger and Push answer as a touch lands, even then. Any button can be tapped while another touch
  holds the finger.
- **Start over, Duel and Wipe memory** don't keep the focus after a click or a tap, so Space and Enter
  press one only when Tab has reached it.
- **On the box, the middle of a press decides,** however wide it is. On a switch's knob, plate, lamp or
  number it flips that switch, even under the finger. Anywhere else on the finger, as it's drawn, it
  takes hold and flips nothing. One that's on neither goes to whichever is near, with switches first.
- **Your gap is the time between your two presses,** to a tick, by touch, mouse or key. Your swing runs
  1/30 s behind them, to give each time to reach the page. A slow device has a limit (see below).

## Known limits

- If a device takes over 60 ms to tell the page of your second press, that push may be swung more than
  a tick late, though the gap that's shown is still right. Past about 30 ms, a gap that only just wins
  may miss.
- About one twang in 30,000 grazes the box, and is timed about 0.01 s short.
- At 1280 by 800, with both a touch screen and a scrollbar, Slow-mo and Wipe memory are mostly below
  the window's edge. So are Push and the four buttons in a duel at 960 by 650.
- The pushes' shares are rounded one by one, and can show 101% in all.
- A drag stays stuck if the mouse's release is lost.
- On a French keyboard the digits need Shift, and on a Russian one the letters may do nothing.
- Nothing checks that every other control leaves the weights alone, though today's do.

## The rules that it keeps

The machine runs in steps of 1/240 s, called ticks.

**A switch flips only when something really pushes it over.**

- Proved: your flip changes just that switch. Otherwise a lever moves only as time passes, and never
  jumps, even at Start over. One that's on moves toward its middle only while the fingertip overlaps
  its knob. It goes off exactly when it's pressed all the way there, and never comes on by itself. A
  fingertip that has got behind a knob presses nothing until it's clear of it.
- Proved of the page: only the six toggles, a pointer that lands on or by the finger, and a switch's
  own shortcut can flip one, and only the page's clock moves time on. As a pointer lands, it takes
  hold or flips one switch, and never both.
- Only tested: where the knobs are, which side is behind, how deep a touch presses, and that the
  fingertip and the knobs are drawn where the rules have them. So is that your own straight push flips
  a switch at any speed, that no pull away does, and that each toggle and key reaches the right switch.
  So is which of the two a pointer does, and that the click that follows it flips nothing.

**Waiting switches are tried in the order they were turned on.**

- Proved: the line holds each switch that's on just once, a new one joins at the back, and the others
  keep their places. The machine begins a swing only for the switch at the front, and jabs only for
  the one that it swung for, while that's still at the front. It isn't asleep while a switch is on.
  Your own swing also begins only for the switch at the front, and jabs only while that's still there.
- Only tested: that either of you is aiming the right way, and that after any pranks it does get every
  switch off, unless it's waiting for your turn.

**In a duel, a switch is won only by the side whose jab really pushed it off, and only once.**

- Proved: a switch is won only in the tick that pushes it off, by the side that's jabbing at it or
  drawing back from that jab. If it's that side's turn, it does win it. It then stays won until Duel
  or Start over is pressed. The machine starts no swing on your turn, and you start none on its turn.
  (A switch that was left on at Start over is nobody's turn yet.) Your swing has at most one jab, and
  any press but the first and the second does nothing. A duel has a result just when all six are won.
- Proved of the page: only Duel, Push and their own shortcuts start a duel, abandon one or push,
  except that Start over drops one.
- Only tested: that you do get your turn, when it passes, the sizes of your pushes, that the second
  comes by itself, and the figures. So is adding up the score, and with it who wins the duel and what
  goes in your saved count. So is that the best gap lands a steady hit at each switch under each load,
  even a tick out.
- Proved: your second push is set to follow the first by the gap that the rules are given, up to
  1.5 s, however far the swing has got. Working that gap out from your presses is only tested, and so
  is the swing when a press is heard of late.

**The machine times its pushes from wobbles that it has measured, and never reads the weights.**

- Proved, of the weights: a weight changes only how the finger swings. The machine decides from just
  the front of the line, the finger's bend and reach, whether you have hold, and whether a switch was
  left on at Start over. In a duel, it's also told whether it's your turn, or where your swing puts
  the motors.
- Proved, of the timing: its memory changes only by a wipe, or to what it has just measured. Each
  measurement starts afresh, with the finger's root still and nobody holding it. It notes a peak only
  where the bend turned back, and the timing is within a tick of each of the last three gaps between
  those peaks. Its scratch memory starts as a copy, and learns in the same way.
- Proved, of the pushes: a swing's pushes come from that memory, or the scratch one while it clears
  up, and there are three just when it has been fooled twice. They add up to the whole move, come half
  a measured wobble apart, and cancel that wobble on paper to within 0.3%. Unless you take hold, the
  motor follows the planned move to its end.
- Proved, of your swings, which are sized from the weights: it learns nothing during one. Unless you
  take hold, the next thing that it does is to duck, and not to time the wobble or swing on. That the
  duck brings it back to the middle, with no trace of your swing, is only tested.
- Proved of the page: only Wipe memory and Start over wipe the memory, and only Twang it, Hold it
  and a pointer on the finger or a switch can take hold, so handling a weight does neither.
- Only tested: the finger's physics, that it misses no peak and finds how fast they fade, and how its
  pushes become angles. So is that it gets a timing at all: left alone after a twang or a hard pull,
  it has one before it swings again, with any load and any switch on.
- Only tested, of its aim: once it has timed any of the eight loads, it swings from any switch to any
  other and hits at the first jab, with two pushes or three. A change of load costs it at most one
  shaky try. A small one may go unnoticed: taught 30 g, it hits switch 3 steadily with 45 g. Whenever
  it times a new load, it says rightly whether that's slower or quicker.

**Each control changes only what it's for.**

- Proved: the switches, the memory, your hold and the duel each answer only to their own controls,
  to Start over and to time passing. So handling a weight changes none of them, and neither a flip nor
  a wipe ends your hold.
- Proved: the finger is held just while a pointer, Hold it or a twang has it, and the machine feels
  that at its next tick. Time ends no hold but a twang.
- Only tested: which key does what, that a hold starts and ends when it should, how long a twang
  lasts, and that a weight is never both in your hand and on the finger.
- Not proved, and only partly tested: that the other controls leave the weights alone.

**The list of mischief ticks off a twang only after a pull.**

- Proved: a pull is Twang it, or a drag or an arrow that moves the hold. Just taking hold isn't one.
  The list ticks off no twang unless it's told of a pull.
- Only tested: that the page tells it of your real hold, that a timing after a pull is ticked off and
  no other is, and that no timing after a hold ticks off "Spoil its timing with a weight".

**Start over leaves nothing from before, and undoes nothing that comes after.**

- Proved, of the press: it wipes the memory, takes off the weights, lets go of the finger, drops the
  duel and your last swing, ends Slow-mo, and puts the tally, the bars, the mischief, the pen chart
  and the machine's remarks back as they began. It moves no lever, and not the finger. Only its own
  button does this. It has no shortcut.
- Proved, of the clearing up: it jabs only while a switch that was left on heads the line. It changes
  neither the real memory, the weights nor a duel, and the pen stays up. Clearing a switch that was
  left on adds nothing to the tally or the bars. Unless a hold interrupts it, the machine ends up
  knowing only what a newcomer has taught it. Once it has settled, it never starts over by itself.
- Proved: only a duel that's on can end, so one that Start over dropped never does.
- Only tested: that it does settle, with the finger too still to tell from a new one, and ticks no
  mischief on the way. So is that a newcomer's switch, twang or duel then goes as on a fresh page,
  that a weight in mid-drag goes back, that the saved count is zeroed and grows only at a duel's
  end, and that the sound setting stays.

All that the page draws and says is only tested, and its layout on seven sizes of phone, both ways up,
and on five short laptop screens. So is what counts as a press of any control, where the focus goes,
and what shows in high contrast. Touches, a screen reader's click and forced colors are only imitated,
and no real phone was tried. A test runs the sounds, but nothing checks how they sound. A referee with
its own line, measurements and scorecard checks every tick of generated play.

**Where the proofs stop.** They cover calls that return, and don't show that nothing panics. Those of
the page rest on Stet's experimental model of pages. They cover controls that are added later, with
one gap: a new function in world.stet, if it had no claims, could swap the machine or the hand for an
earlier one. The tests might notice that on one of today's controls, but not on a new one. No rule is
left to a check at run time.

## Where the brief was silent

- The tally and the list of mischief start afresh at each visit, with an untaught machine. Only the
  mute setting and your count of duels outlast a reload.
- A wild swing may knock off a switch out of turn, and you can push one off with the finger yourself.
  Both are real pushes, so they count, though they win nothing in a duel.
- Only the fingertip pushes, and only toward off. The rest of the finger passes over the knobs. Near
  the switches, your hand can stretch it no faster than a lever gives way.
- A twang takes the finger from whatever was holding it.
- After three missed jabs, or a hit that was shaky, it stops to time the wobble. It then ducks into
  its sleeve to stop the shaking, and tries the switch at the front of the line.
- After a steady hit it doesn't time the wobble again, even if the load has changed. So the sheet can
  show an old timing beside the real one.
- It watches a wobble for up to 4 s, or 8 s after a twang or a hard pull, which is any hold that bends
  it by more than about 11°. If one of those leaves no wobble to time, it twitches to make one.
- It learns from a twang too. It has been fooled when a wobble's time is more than a sixtieth of a
  second from the last one. Once that has happened twice, it uses three pushes in place of two.
- The list of mischief ticks a twang only for a timing that follows a pull: Twang it, or a hold that
  a drag or an arrow moved, however little. A timing after a hold that never moved ticks neither that
  nor "Spoil its timing with a weight". Only the latest hold counts, and catching a twang before it
  lets go starts a new one.
- It allows for the finger's droop from the wobble's period alone.
- The finger is a model with two ways to bend, and its period doesn't depend on how far out it is,
  except near the sleeve. The weights' dangling is only drawn.

In a duel:

- Your first press uses up your turn. If you then flip the switch off, your swing finishes without a
  jab, and the machine is next, so you can't dodge a miss. The machine's turn is used up only by three
  missed jabs, so you can't flip that away either.
- The scoreboard says "Your turn" only once the finger is waiting. An earlier press does nothing.
- A hold during a try from before the duel leaves the first swing yours.
- A hold that ends your swing is timed afterward, like any hold. That swing gets no bar, and has no
  figures unless its second push had come.
- Abandoning a duel ends your swing, unless its jab has begun. That finishes, and scores nothing.
- How early or late you were is the difference of the two gaps as they're shown.

In starting over:

- A swing of the machine's that has begun plays out. Anything else stops, and the finger ducks.
- It gives up a shaky jab while it clears up, so that it can't knock off a newcomer's switch. One
  that's flipped straight into the fingertip does go off again, and is tallied without a bar.
- A switch that was left on becomes the newcomer's if they flip it off and on. Until then it doesn't
  help toward "Get all six switches on at once". Pushing it off with the finger is their mischief.
- The page doesn't scroll back up, so that a second press can't land on a switch.
- Every tab shares the count of duels, so that goes to zero in all. Their machines are left alone.

## The code

site/src/rules/ has no vars or views. machine.stet joins the switches, the finger and the brain, which
measures with gauge.stet and plans with moves.stet. In a duel, duel.stet keeps the score, and the
brain lends the motors to stroke.stet, which is your swing. site/src/world.stet holds the machine and
the player's hand, and alone can change them. site/src/play.stet has the rest of the page's state and
its loop, and site/src/views/ has the drawings. The claims about the whole page are in
site/src/app.stet. test/ has the tests that need more of a browser than a page test has.

The page uses Stet's look, icons and shortcuts. It leaves out widgets/toasts, since the machine's
speech bubble already reports what happens, and a toast would cover the charts or the weights. It
leaves out extra/data_table too, since the scoreboard is one row of six chips, with nothing to sort.
