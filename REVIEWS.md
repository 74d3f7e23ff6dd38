# Reviews

## 2027-01-09, at 1c4c131

Two small bugs, both with held steering keys in a hunt. I found no break in SPEC.md's three rules,
in the feathers or in the arrow's choice of bird.

### Bugs

README.md says that the fox stops as a hunt begins or ends, or as it lies low, and that "a key that
was already down then does nothing until a steering key is pressed afresh". It also says that a
steering key gets a low fox up. Both bugs were seen on the page, in Chromium.

1. **With two opposite keys down, letting one go counts as a press, and pressing one doesn't.**
   - Press H. Hold Right and Left together, as happens for a moment when turning around, and press
     C. Then let go of Right. The fox should stay low, since no key was pressed. It got up and
     sprinted left, some 30 m in five seconds, and birds hear a running fox.
   - Press H, hold Right, and press C. Then press Left as well. The fox should get up, since that's
     a fresh steering key. It stayed low.
2. **A key that's held from one hunt into the next steers the fox.** Hold Right as time runs out,
   and keep it down, so that it repeats. Click "Hunt again". The fox should stand until a key is
   pressed afresh. It sprinted right at once, and was some 40 m off when the clock read 1:54.

### For the owner to decide

README.md names both of these.

- **Where the arrow lies over a button, a tap on it presses that button.** In a window of 360 by
  640, hold Down for 12 seconds, and then tap it every nine seconds to keep the fox at the meadow's
  bottom edge. With 235 families together, the arrow read "26 m" and lay on "Flush the field". A tap
  on its middle flushed the field, and the search was lost. The ticket says that a tap on the arrow
  goes through to the meadow. Should the arrow keep off the buttons?
- **In a hunt, the arrow leads away from a lost bird that's beside the fox.** It passes over hidden
  birds, so as not to give them away. In three hunts with a still fox, it showed for about half of
  the time that 20 families or fewer were searching, and a lost bird was nearly always within 10 m
  meanwhile. Once it read "101 m" with one 4 m off. In that hunt it came, went or changed family 33
  times in 33 seconds. Is that better than no arrow in a hunt?

### What else I tried

None of this went wrong.

- An hour of the meadow left alone. The fox flushed it again every two to three minutes.
- An hour of random taps, holds, hunts and zooms. Outside the hunts, whether the arrow showed, and
  its distance, matched a plain search for the nearest lost bird.
- Ten more minutes of random play, checking each tick against the proved rules: what changes a
  bird's memory, who is at a meeting place, silence beside the fox, and the fog's total.
- Giving up 40 hunts. The fox went back to its own hunting after twelve seconds each time.
- A saved best of `null`, `{}` or 1,920, one damaged during a visit, and a higher one that another
  tab saved during a hunt.
- Losing the GPU during a hunt, and with the panel open.
- Shortcuts while the help is open, and opening it while the mouse or a finger is down.
- A huge turn of the wheel, a pinch whose fingers meet, and 150 random steps on the page.
- Pictures of the arrow at a phone's size, either way up.

I didn't try a real GPU, a real phone or the sound.

### What's called proved

In a copy, all 84 claims were still proved with these five slips in at once: a held pointer restarts
the hunt's clock, the meadow runs at twice its speed, the arrow points the opposite way, the arrow's
code asks for a flush, and the tally counts the searching families. The program has none of them.
README.md called the first, second and fourth ruled out by proof, or read that way.

## 2027-01-09, a second review, at 30475dc

One bug that stops the page for good, and a small one at the meadow's edge. I looked where the first
review didn't: a hidden tab, the sound, and the built site in Chromium with real input events.

### Bugs

1. **If the GPU is lost while the tab is hidden, the page panics and never moves again.**
   - Press H, and switch to another tab. Take the GPU away, as a long sleep or a driver's reset can.
     I used DevTools' `Browser.crashGpuProcess`. Come back ten seconds later.
   - The hunt should carry on, as it does if the tab is only hidden, or the GPU is only lost.
     app.stet says that the world outlives the GPU, and names a long sleep as the case.
   - The page said "Something went wrong.", the clock stayed at 1:56, and Escape did nothing. The
     console had "this Buffer was lost when the GPU was last started". A reload loses the meadow and
     the hunt.
   - It needs no hunt. In a page test, with a GPU and the page running, this panics:
     `tab.hide(); tab.lose_gpu(missing_for: 0s); wait(3s); tab.show(); wait(10s)`. With `wait(1s)`
     in place of `wait(3s)`, the page carries on.
2. **A drag that's let go outside the window can leave the fox running on the spot.** Press H. Drag
   the mouse below the window by about a sixth of its height, hold it until the fox is at the
   meadow's edge, and let go. The fox should come to rest and fall silent, as it does when the drag
   ends just inside the window. It went on running against the edge, and churning the fog. In a
   `World` given the same drag, it was still doing 5.5 m/s a minute later, and birds could hear it
   from 8 m. In a hunt, that lasts until the next order.

### For the owner to decide

- **A pounce that's a moment late can close "Time's up" unread.** Its buttons open just below the
  fox, where the viewer is tapping. In a window of 360 by 640, I tapped (125, 400) about twice a
  second as time ran out. The panel was gone within a second, and a new hunt had begun. The best was
  saved, but that hunt's count can't be seen again. Should the buttons wait a moment?
- **Shift does nothing once the fox has been sent.** In a `World`, tap 30 m away, and press Shift a
  second later. The fox kept to 8 m/s, and could be heard from 15 m. README.md says "press Shift to
  creep". Should that slow a fox that's on its way?
- **Space in mid-leap gives a short second leap.** In a `World`, two presses 0.2 seconds apart took
  the fox 6 m and then 1.8 m. The hunt's ticket says that Space leaps 6 m.
- **"Flush the field" takes the place of "Give up",** in a window of 700 by 420, so the second click
  of a double click would land on it.
- **The help says that each family has its own color,** but 240 families share 144 hues. Families 0
  and 144 have the same one, and diagonal neighbors such as 0 and 21 are only 7 degrees apart.

### What else I tried

None of this went wrong.

- Six minutes with the sound on, measured at the output. It never passed 0.18 of full scale, and M
  silenced it. The page's JavaScript heap leveled off at about 12 MB.
- Nine runs of 1, 11 or 21 flushes in quick succession, with the fox in a corner. All 240 families
  met again within about six minutes, and within three after a single flush.
- A drag let go over the buttons, two mouse buttons at once, a second click on "Start a hunt", Caps
  Lock, and Escape on a tooltip during a hunt.
- Windows of 1 by 1, 3,000 by 20 and 20 by 3,000.

I didn't try a real GPU, a real sleep or a real phone, and nobody has listened to the sound yet. As
the issue asked, I didn't go over what README.md calls proved.
