# Reviews

## 2027-01-09, of b42ccdd

Tried on the page, in Chromium: real mouse, key and touch events, a duel timed by the real clock,
twenty sizes of window with and without touch, two tabs, and storage that's full or damaged. Tried on
the rules: every change of load from every switch to every other, a twang or a weight at many moments
of a try, every gap in a duel, and 21,500 random sessions with duels and Start over. The machine always
got every switch off. In the 1,500 sessions that kept one load, it never took that for a new one.

### Bugs, worst first

**1. Touching the screen to stop a scroll presses Start over, and erases the count of duels.**

- Input: a touch screen of 390 by 800, with 3 won, 1 drawn and 2 lost saved. Flick the page up toward
  the list of mischief. While it's still gliding, put a finger down to stop it, where Start over is
  passing, and lift it. (Sent as DevTools touch events: a swipe of 84 pixels in 70 ms, and a touch of
  60 ms that comes 200 ms later. The page glided about 10 pixels during that touch.)
- Right: the page stops, and nothing is pressed. That's how a phone treats this touch, and Chromium
  sent no click for it. The ticket wants the button "where I won't hit it", since it asks no question.
- Seen: it starts over. The timing and the ticks are gone, and it says "Duels: 0 won, 0 drawn, 0 lost",
  also after a reload. Stopping a scroll on Wipe memory wipes the memory in the same way.

**2. With a heavy load and an end switch on, a twang teaches it nothing.**

- Input: on a fresh page, press C, D, P and 6. A second later, press T. Any wait that was tried from
  0.3 to 2 s does the same.
- Right: it times about 1.40 s, ticks "Teach it its wobble with a twang", and hits with two pushes.
  README.md says "It learns from a twang too", with no exception.
- Seen: it says "Wait. Let me time this wobble.", watches the finger swing for 4 s, and gives up
  without a word. The sheet still says "Not yet", and the twang isn't ticked. It then makes one big
  shove and misses three more times. On the rules, the same happens with 80 g and at switch 5, and
  after a hard pull by hand at switches 1, 2 and 6.

**3. At 1280 by 800 on a touch laptop, Slow-mo and Wipe memory are mostly off the screen.**

- Input: a window of 1280 by 800, with a touch screen and an ordinary scrollbar 15 pixels wide. Press V.
- Right: the whole desk is in sight. README.md says that a whole duel fits at this size, where wiping
  the memory is one of the tricks.
- Seen: the four buttons drop below the weights, and leave most of that row bare. Slow-mo and Wipe
  memory run from 788 to 832 pixels down. It's the look that the ticket calls ugly at 1366 by 650.
  The desk fits without the touch screen, or in a window 15 pixels wider.

### For the owner to decide

- **Should Start over keep the focus?** Click it, win a duel by the keys alone, and press Space, as if
  to scroll or to push. It starts over again, and the new count is lost. Any button acts so, but the
  ticket says that this one has no key. Likewise, after a click on Duel, Space abandons the duel.
- **Should a duel fit in half of a laptop's screen?** At 960 by 650, Push and the four buttons are
  below the window's edge. The keys still work.
- **Should something check that only a weight's own controls move it?** In a scratch copy, a Wipe
  memory that also took off the weights passed the proofs, and all 197 tests. Today's code doesn't do
  that.
