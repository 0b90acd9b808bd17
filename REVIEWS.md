# Reviews

These say what was found at the time. Bugs 1, 2 and 4 to 7 have since been mended, as has the focus on
Start over and Duel. README.md has the rest, under Known limits.

## 2027-01-09, of b42ccdd

Tried on the page, in Chromium: real mouse, key and touch events, a duel timed by the real clock,
twenty sizes of window with and without touch, two tabs, and storage that's full or damaged. Tried on
the rules: every change of load from every switch to every other, a twang or a weight at many moments
of a try, every gap in a duel, and 21,500 random sessions with duels and Start over. The machine always
got every switch off. In the 1,500 sessions that kept one load, it never took that for a new one.

### Bugs, worst first

**1. Touching the screen to stop a scroll presses Start over, and erases the count of duels.**

- Input: a touch screen of 390 by 800, with 3 won, 1 drawn and 2 lost saved. Flick the page up toward
  the list of mischief. While it's still gliding, put a finger down to stop it, where Start over is
  passing, and lift it. (Sent as DevTools touch events: a swipe of 84 pixels in 70 ms, and a touch of
  60 ms that comes 200 ms later. The page glided about 10 pixels during that touch.)
- Right: the page stops, and nothing is pressed. That's how a phone treats this touch, and Chromium
  sent no click for it. The ticket wants the button "where I won't hit it", since it asks no question.
- Seen: it starts over. The timing and the ticks are gone, and it says "Duels: 0 won, 0 drawn, 0 lost",
  also after a reload. Stopping a scroll on Wipe memory wipes the memory in the same way.

**2. With a heavy load and an end switch on, a twang teaches it nothing.**

- Input: on a fresh page, press C, D, P and 6. A second later, press T. Any wait that was tried from
  0.3 to 2 s does the same.
- Right: it times about 1.40 s, ticks "Teach it its wobble with a twang", and hits with two pushes.
  README.md says "It learns from a twang too", with no exception.
- Seen: it says "Wait. Let me time this wobble.", watches the finger swing for 4 s, and gives up
  without a word. The sheet still says "Not yet", and the twang isn't ticked. It then makes one big
  shove and misses three more times. On the rules, the same happens with 80 g and at switch 5, and
  after a hard pull by hand at switches 1, 2 and 6.

**3. At 1280 by 800 on a touch laptop, Slow-mo and Wipe memory are mostly off the screen.**

- Input: a window of 1280 by 800, with a touch screen and an ordinary scrollbar 15 pixels wide. Press V.
- Right: the whole desk is in sight. README.md says that a whole duel fits at this size, where wiping
  the memory is one of the tricks.
- Seen: the four buttons drop below the weights, and leave most of that row bare. Slow-mo and Wipe
  memory run from 788 to 832 pixels down. It's the look that the ticket calls ugly at 1366 by 650.
  The desk fits without the touch screen, or in a window 15 pixels wider.

### For the owner to decide

- **Should Start over keep the focus?** Click it, win a duel by the keys alone, and press Space, as if
  to scroll or to push. It starts over again, and the new count is lost. Any button acts so, but the
  ticket says that this one has no key. Likewise, after a click on Duel, Space abandons the duel.
- **Should a duel fit in half of a laptop's screen?** At 960 by 650, Push and the four buttons are
  below the window's edge. The keys still work.
- **Should something check that only a weight's own controls move it?** In a scratch copy, a Wipe
  memory that also took off the weights passed the proofs, and all 197 tests. Today's code doesn't do
  that.

## 2027-01-09, of 36bb4f9

The code is the same as above, so this looked at input and displays that the first review left out.
Tried on the released page, in Chromium: touches as wide as a real fingertip, 660 random taps, a pen,
about 190 timed swings by key, mouse and touch, a slow processor, other keyboard layouts, Tab, a focused
button that's disabled or removed, dark mode, high contrast, large text, and Back. A drag was tried
outside the window, with text selected, with a second mouse button, and while the screen turned. The
rules were read, but not run at random again. Touches were DevTools events, and not a real phone's.

### Bugs, worst first

They're numbered on from the three above, which are still open.

**4. On a phone, touching the fingertip while it's out flips a switch, and doesn't take hold.**

- Input: a touch screen of 390 by 800. Start a duel, flip switch 1, and wait for your turn. Touch the
  very middle of the fingertip, at (195, 175), with a touch 28 pixels wide, and drag it down and left.
- Right: it holds the finger, and no switch changes. README.md says "Bend or hold the finger by
  dragging it", and SPEC.md that a switch flips only when something really pushes it over. A mouse
  or a touch 2 pixels wide does take hold of the fingertip.
- Seen: switch 4 comes on, and the finger isn't held. Out of a duel, a touch of 32 pixels on the
  fingertip as it rests under switch 1, 2, 3 or 6 turns that switch back on, also at 844 by 390. At
  360 by 640, 24 pixels is enough for that. At 320 by 568, even 2 pixels flips switch 4 in the duel.

**5. A touch on Push is timed to a frame, and not to a tick, so a swing that should win can miss.**

- Input: 390 by 800, with no weights. Start a duel and flip switch 1. On your turn, tap Push twice,
  0.28 s apart. This was done 30 times by touch and 30 by mouse, each 279 or 280 ms apart by the
  events' own clock.
- Right: the same swing every time. README.md says "A press is timed to a tick, which is 1/240 s, since
  with no load a swing that's a frame out can be shaky." By mouse, all 30 showed 0.28 s and won.
- Seen: 4 of the 30 by touch showed "Your gap 0.27 s", and missed. The best gap, 0.29 s, was shown as
  0.28 or 0.30 in all of 20 more. With the processor slowed six times, the best gap itself missed in
  2 of 20 by touch, once shown as 0.25 s, and in 3 of 20 by the N key.

**6. One tap between two switches flips them both.**

- Input: a fresh page on a touch screen of 390 by 800. Put a touch 28 pixels wide down at (292, 183),
  between switches 5 and 6. Let it roll to (294, 186), and lift it after 60 ms.
- Right: one tap flips one switch at most, as it does with a narrower touch.
- Seen: the line reads 5, 6. It also happens between 1 and 2, and at 320 by 568. It's rare: 7 of 150
  such taps near a border, and none of 72 that were still and on a switch's own knob, lamp or number.

**7. In high contrast, a weight that's clipped on loses its words, and the bars vanish.**

- Input: turn on forced colors, as Windows' contrast themes do, and click Rubber duck. Press 1 and 3,
  and wait 9 s.
- Right: the button reads "Rubber duck" and "Take off", and each swing has a bar.
- Seen: the words are white on white, or black on black in a dark theme, so only a faint duck is left.
  "How far off it was" has figures but no bars, so a hit looks like a miss. No legend has its colors.

**8. The pushes on the sheet can add up to 101%.**

- Input: press C, D, P and T, and wait 8 s.
- Right: two shares that make 100%, since README.md says that they add up to the whole move.
- Seen: 52% and 49%. Three pushes come to 101% with 0, 80 and 95 g, as in 29%, 50% and 22%.

### For the owner to decide

- **Should a drag end if the mouse's release is lost?** A right click in mid-drag asks for the
  browser's menu, which could swallow the release. That was only imitated, by moving on with no button
  down. The finger stayed held, even after a click elsewhere, and a weight stayed in the air.
- **Should the keys work on other layouts?** On a French one the digits need Shift, and on a Russian
  one the C key did nothing. With Shift down, nor did P. Caps Lock and the number pad are fine.
