# Reviews

## 2027-01-09, at 1c4c131

Two small bugs, both with held steering keys in a hunt. I found no break in SPEC.md's three rules,
in the feathers or in the arrow's choice of bird.

### Bugs

README.md says that the fox stops as a hunt begins or ends, or as it lies low, and that "a key that
was already down then does nothing until a steering key is pressed afresh". It also says that a
steering key gets a low fox up. Both bugs were seen on the page, in Chromium.

1. **With two opposite keys down, letting one go counts as a press, and pressing one doesn't.**
   - Press H. Hold Right and Left together, as happens for a moment when turning around, and press
     C. Then let go of Right. The fox should stay low, since no key was pressed. It got up and
     sprinted left, some 30 m in five seconds, and birds hear a running fox.
   - Press H, hold Right, and press C. Then press Left as well. The fox should get up, since that's
     a fresh steering key. It stayed low.
2. **A key that's held from one hunt into the next steers the fox.** Hold Right as time runs out,
   and keep it down, so that it repeats. Click "Hunt again". The fox should stand until a key is
   pressed afresh. It sprinted right at once, and was some 40 m off when the clock read 1:54.

### For the owner to decide

README.md names both of these.

- **Where the arrow lies over a button, a tap on it presses that button.** In a window of 360 by
  640, hold Down for 12 seconds, and then tap it every nine seconds to keep the fox at the meadow's
  bottom edge. With 235 families together, the arrow read "26 m" and lay on "Flush the field". A tap
  on its middle flushed the field, and the search was lost. The ticket says that a tap on the arrow
  goes through to the meadow. Should the arrow keep off the buttons?
- **In a hunt, the arrow leads away from a lost bird that's beside the fox.** It passes over hidden
  birds, so as not to give them away. In three hunts with a still fox, it showed for about half of
  the time that 20 families or fewer were searching, and a lost bird was nearly always within 10 m
  meanwhile. Once it read "101 m" with one 4 m off. In that hunt it came, went or changed family 33
  times in 33 seconds. Is that better than no arrow in a hunt?

### What else I tried

None of this went wrong.

- An hour of the meadow left alone. The fox flushed it again every two to three minutes.
- An hour of random taps, holds, hunts and zooms. Outside the hunts, whether the arrow showed, and
  its distance, matched a plain search for the nearest lost bird.
- Ten more minutes of random play, checking each tick against the proved rules: what changes a
  bird's memory, who is at a meeting place, silence beside the fox, and the fog's total.
- Giving up 40 hunts. The fox went back to its own hunting after twelve seconds each time.
- A saved best of `null`, `{}` or 1,920, one damaged during a visit, and a higher one that another
  tab saved during a hunt.
- Losing the GPU during a hunt, and with the panel open.
- Shortcuts while the help is open, and opening it while the mouse or a finger is down.
- A huge turn of the wheel, a pinch whose fingers meet, and 150 random steps on the page.
- Pictures of the arrow at a phone's size, either way up.

I didn't try a real GPU, a real phone or the sound.

### What's called proved

In a copy, all 84 claims were still proved with these five slips in at once: a held pointer restarts
the hunt's clock, the meadow runs at twice its speed, the arrow points the opposite way, the arrow's
code asks for a flush, and the tally counts the searching families. The program has none of them.
README.md called the first, second and fourth ruled out by proof, or read that way.
