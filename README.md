# The Floppy Off Switch

A desk machine that wants only to be left off. Flip a switch, and a limp rubber finger comes out to
flip it back. Its first swing is one big shove, so it wobbles and usually misses. Then it times the
wobble, and splits its next move into pushes that cancel the shaking, until you change the weight.

- **Flip a switch** by clicking it, or with the keys 1 to 6.
- **Bend or hold the finger** by dragging it, or with Twang it and Hold it.
- **Clip on a weight** by clicking it, or by dragging it onto the finger.
- The sheets beside the machine show what it has timed, what its pushes will really do, and where the
  finger went. There's also slow motion, a memory wipe, and a list of mischief to get up to.

It's written in Stet, whose pages are experimental. It has been tried only in Chromium.

    stet run --watch    # serves it at http://127.0.0.1:8080, and needs Node 22.15 or later
    stet test           # runs the tests
    stet prove          # proves the claims
    stet release        # writes the site to site/dist

## The rules that it keeps

**A switch flips only when something really pushes it over.**

- Proved: your flip changes that one switch. In a tick of the machine, a switch changes only by going
  off, and only while the fingertip overlaps its knob. A lever goes over only under a press that
  reaches its middle.
- Only tested: how deep a touch presses, that a brief or shallow one just rattles the lever, and that
  the fingertip and the knob are drawn where the rules have them.

**Waiting switches are tried in the order they were turned on.**

- Proved: the line holds each switch that's on just once, a new one joins at the back, and the others
  keep their places. The machine jabs only for the switch at the front. Its controller begins a swing
  only for the switch that it's told is next.
- Only tested: that it's aiming the right way, and that after any pranks it does get every switch off.

**The machine times its pushes from wobbles that it has measured, and never reads the weights.**

- Proved: clipping on a weight changes nothing else, and two machines that differ only in their
  weights make the same next decision. In a tick, its memory changes only to what its gauge has just
  measured, while nobody holds the finger, and that timing is within a tick of each of the last three
  gaps between the peaks that it noted. A swing's pushes come from that memory. They add up to the
  whole move, come half a measured wobble apart, and cancel that wobble on paper to within 0.3%.
- Only tested: that the gauge finds the true peaks and how fast they fade, that the pushes steady the
  simulated finger under each of the eight loads, and that a new weight spoils them.

It's also proved that the finger is held just while a pointer, Hold it or a twang has it. All that the
page draws and says is only tested. A test runs the sounds, but nothing checks how they sound.

## Where the brief was silent

- A wild finger can knock over a different switch that's on, and you can push one off with the finger
  yourself. Both are real pushes, so they count.
- After three missed jabs, or a hit that was shaky, it stops to time the wobble. It then ducks into
  its sleeve to stop the shaking, and tries the switch at the front of the line.
- It learns from a twang too. Once it has been fooled twice, it uses three pushes in place of two.
- It allows for the finger's droop from the wobble's period alone.
- The finger is a model with two ways to bend, and its period doesn't depend on how far out it is,
  except near the sleeve. The weights' dangling is only drawn.
- Only the mute setting outlasts a reload.

## The code

site/src/rules/ has no vars or views. machine.stet joins the switches, the finger and the brain, which
measures with gauge.stet and plans with moves.stet. site/src/play.stet has the page's state and its
loop, and site/src/views/ has the drawings.

The page uses Stet's look, icons and shortcuts. It leaves out widgets/toasts, since the machine's
speech bubble already reports what happens, and a toast would cover the charts or the weights.
