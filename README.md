# Calling Through the Fog

This is a meadow to watch and to play in, seen from above in a browser. Its 240 families of quail
have been flushed into thick fog. Each bird remembers where it last saw or heard its relatives, and
chooses whether to call, answer, walk or keep still. Their calls clear the only patches in the fog,
and they also guide a fox. You are the fox.

## Start it

Run this from the project's top, and open http://127.0.0.1:8080 in a browser that has WebGPU.

    stet run

| To | Do this |
|-|-|
| Prowl | Hold the pointer down, or use the arrow keys or WASD. |
| Creep | Hold the pointer close to the fox, or hold Shift. |
| Pounce | Tap, or press Space. |
| Roll the fog | Drag, or run or pounce through it. |
| See what one bird knows | Press Q, and then Escape to go back. |
| Hunt for feathers | Press H. Then C lies low, and Escape gives up. |
| Flush the field | Press F. |
| Zoom | Turn the wheel, or pinch. |
| Hear the calls | Press M. |

## Play a first hunt

1. Press H. The birds fly up, and a card reads "2:00" and "0 feathers".
2. Press C to lie low, and wait until the clock reads 1:45. The birds land and begin to call.
3. Find the nearest ring whose bird has no red mark, and tap a fox's length short of that bird.
4. The fox creeps up and pounces, and a line such as "3 flushed, 2 feathers" gives the result.
5. When time's up, a panel gives your feathers, and says "There was no best to beat, so this hunt
   sets it."

site/src/app.tests plays these steps.

## What is proved, and what is only tested

The proofs cover the meadow's logic, including the three rules in SPEC.md. The picture, the controls
and the page's words are only tested. Each rule below is under one of three labels, and the files
that are named are in site/src.

- **Proved** means that `stet prove` shows it for every input. It takes about a minute.
- **Only tested** means that `stet test` tries it on examples. That takes about 15 minutes, and
  needs Chromium.
- **Unchecked** means that the program does it on purpose, but no proof or test says so.

The proofs don't rule out a panic. They take the code's word for how a distance is measured, and for
a bird's path through the air. No rule rests on a check at run time, though an index or a number's
range may be checked then. The tests' GPU is drawn in software, so the frame rate on a real one
hasn't been measured. The sound plays without a fault in tests, but nobody has listened to it.

## The rules

### The birds

The meadow moves in steps. Every sixth step is a tick, when the birds act and then look and listen.

**Proved** for all 240 families, with the meadow's own fog, and the place and noise that its fox
reports (rules/promises.stet and field/field.stet):

- A bird knows a relative's position only from its last sighting or call. At each tick, it places a
  relative that's in sight exactly, and one that calls within 40 m roughly. For a call from 16 m
  across and 8 m down, it's off by at most 3 m each way, which is an eighth of their sum. Nothing
  else changes its memory, not even a flush. Birds in the air don't sense their family, and aren't
  seen by it.
- A bird steers only by what it knows, wherever its relatives and the fox really are. It does what
  it chose, unless that would take it away from its family's meeting place, and then it keeps still.
- A family stops searching only when every member is present, each counted once. It stops exactly
  when all of its birds are on the ground, within 2.5 m of one of them, and in sight of each other.
  Where that one stands is the meeting place, and they all stay that close until they're flushed.
- A bird knows of the fox only by sight or by ear. It sees the fox half as far again as it sees a
  quail, and places it roughly from as far as its footsteps carry. It forgets after ten seconds,
  however near the fox was.
- A nearer known fox never makes a bird more willing to call. If a bird calls or answers, then with
  the same luck it also would if it believed the fox farther off, or knew of none. It never calls
  when it believes the fox within 6 m. It goes by what it knew as the tick began, so it may call at
  the tick when it first notices the fox.
- All else that can happen to a bird is to be flushed, and a family that's together goes up as one.
  No family gains or loses a bird, so the fox never catches one. A bird has one memory for each
  member.

**Only tested:**

- Birds do call, choose sensible ways to walk, and find each other. The young go to their elders,
  who mostly wait. After two minutes with no news of those that it's looking for, a bird goes back
  to the nest where its family began. Families at roost still murmur now and then.
- With no fox about, most families meet within a minute and a half of a flush, and all within six
  minutes. However far and often one has been scattered, it meets within ten minutes of peace.
- Luck doesn't favor a near fox. The proof is about one roll of the dice, and tests count many.
- The fox flushes the birds that it treads or pounces on, and running past flushes no others.
  Flushing the field sends the alarm across all of it. The proofs only say this of lost birds that
  give a feather. They would allow any other to be sent into the air, where it's silent, and any
  bird to land anywhere.

### The fog

**Proved:** Fog is only moved. Its total never changes, and no part of the meadow has less than a
quarter of the usual amount. A bird sees from 3 to 7 m, by the fog where it stands, and never
farther in thicker fog.

**Only tested:** The wind, the fox and a drag roll the fog. No proof says how they move it, or just
how far a bird sees in a given fog.

**Unchecked:** A call's patch is clear only to the viewer, and birds see no farther in it.

### The fox and its steering

The fox is stopped as a hunt begins or ends, and as it lies low.

**Proved** (world.stet): From then on, the steering keys are ignored exactly until one is pressed
afresh, which always gets the fox up. Meanwhile, a change in the keys that are down changes nothing
in the field.

**Only tested:**

- A stopped fox stays where it is. A fresh press is a steering key going down while the panel isn't
  open, and not a repeat, letting go or Shift. After one, all the keys that are down steer together,
  and opposite ones cancel.
- Opening the help, or leaving the window, makes the page forget the held keys until they repeat.
- WASD go by their place on the keyboard. Where one of them types a shortcut, as Q does on a French
  keyboard, it only steers, and that shortcut's button has to be used.
- A drag may leave the window. If it points beyond the meadow, the fox goes as near as it can, and
  comes to rest within about 2 m of the edge. A steering key that's held against the edge keeps it
  running.
- A press of a quarter of a second is a tap, and one of half a second isn't. The right mouse button
  does nothing to the fox.
- The fox reports where it really is, and birds hear it run but not creep. It keeps the pace that it
  was sent at, so Shift doesn't change a fox that's on its way.
- Space leaps 6 m. In mid-leap it aims from where the fox is then, so the second leap can be short.
- In a hunt, C or "Lie low" makes the fox crouch. A drag then only rolls the fog, and a tap beyond
  its leap makes it creep within reach, low and silent, and pounce. C, the button, a pounce and the
  hunt's end get it up too.
- The fox does nothing by itself in a hunt. Otherwise it goes wild about twelve seconds after it has
  done as you said, or a hunt has ended. It then hunts by ear, and flushes the field once that's
  calm.

### A hunt

**Proved** (field/field.stet, field/hunt.stet and world.stet):

- A hunt lasts 7,200 steps, unless it's given up. A press or a tap never adds time, and asking to
  flush, follow a quail or start again changes nothing.
- A lost bird on the ground gives a feather when the fox lands within 4 m of it, if it had had no
  news of the fox for ten seconds when the leap began. The leap has to begin and land in this hunt,
  and no bird gives two in it. Nothing else wins a feather, and a bird that gives one always gets
  into the air.

**Only tested:**

- H, or "Start a hunt", brings the view back to the fox and flushes the field. Escape, or "Give up",
  ends the hunt with no result.
- The steps come 60 to the second, and so make two minutes. Holding the pointer or a key adds no
  time, and the help doesn't stop the clock. The clock has a warning color from 0:10.
- A card counts the feathers, and for three seconds a line says what came of a pounce.
- **Nothing gives away a bird on the ground where no call has cleared the fog** (scene/hiding.stet).
  Such a bird, and its loose footprints, show only in a call's patch. Birds in the air, and a
  reunion's lit threads, show as ever. Tests compare the pixels of two hunts with different birds,
  and run the shaders' code on every bird and on the thinnest fog.
- In a hunt, and only then, a bird in a patch wears a mark of alarm if it knows of the fox.

**Unchecked:** Rings and knots show as ever. A mark of alarm shows whenever its bird does, even if
it reaches past the edge of the patch. Only a hunt's pounces get a line. "Flush the field" may take
the place of "Give up".

### The panel and the best

**Proved** (best.stet): A first hunt sets the best, even with no feathers. After that, only more
feathers make a new best, and no result lowers it.

**Only tested:**

- When time's up, a panel gives the feathers and the best so far. It takes the help's place if
  that's open. H hunts again, and Escape closes it, both at once.
- Its buttons wait a second and a half, and look unavailable meanwhile. A press that begins in that
  time does nothing, even if it's let go later.
- Only a hunt that ran its time counts. The browser saves the best at once, and one that can't be
  saved lasts for the visit. If none can be read, or it's damaged, there's no best to begin with.
  More than 1,920, which is more birds than the field can have, counts as damaged.

### The arrow

A small arrow beside the fox points to a lost bird, on the ground or in the air.

**Proved** (arrow.stet and field/lost_bird.stet):

- Its bird is the nearest lost one that a hunt doesn't hide, and never of a family that's together.
  It has one exactly when 20 families or fewer are searching and that bird is at least 10 m off,
  except that it never shows while a quail is followed.
- In a hunt, that bird is in the air or in a call's patch. A hidden bird neither draws the arrow nor
  puts it out by being near, since either would give that bird away.

**Only tested:**

- The arrow shows whenever it has a bird, and goes by where the fox is. It has the bird's direction,
  its family's color, and its distance to the nearest meter.
- It passes over no bird outside a hunt. In one, it finds the patches, in the window or beyond it,
  and only counts the part of each where a bird shows plainly.
- It's the same size at any zoom, and stays inside the window wherever the fox is. Taps and drags go
  through it.
- It changes nothing that the birds, the fox or the fog do. Its code can only read the world, but no
  claim stops it from sending an order.

**Unchecked:** It may lie over the tally or a button, and a tap there presses the button.

### Following a quail

**Proved** (diary.stet): A bird's card is made from just that bird and its meeting place, and only
marks a relative as present while the bird can see it.

**Only tested:**

- The card is the followed bird's own, and its words match what that bird knows. A family at home
  doesn't search again when fog hides one of it, so the card can then read "5 of 6 together".
- Dashed marks show where the bird believes each relative and the fox to be, and a white circle is
  its sight. A relative's mark has its name, and names that would cover each other are stacked below
  their marks.

### The picture and the page

**Only tested,** mostly by running a twin of the world beside the page, and looking where it says
to:

- Each call makes one ring in its family's color, where its caller stands, and uncovers the grass
  and flowers for a moment. Only calls clear the picture, but outside a hunt, birds, footprints and
  knots show faintly through the fog.
- When a family is whole again, its footprints light up and it treads them into a knot. A tally
  counts the families that are together.
- A bird that the fox flushes leaves feathers in the air, and a won feather rises golden.
- The light goes from dawn to moonlight and back in about five minutes.
- The meadow and any hunt wait while the tab is hidden or the browser has lost its GPU, for however
  long, and then carry on. No claim stops the page from starting a new field.
- The page's words fit a phone either way up.

**Unchecked:** Families that nest far apart may share a color.

## The code

| In site/src | What it has |
|-|-|
| rules/ | One family, with its birds' senses and choices. Start with family.stet. |
| field/ | All the families, with the fox, the wind, the trails, the hunt and the arrow's bird. |
| scene/ | The shaders, and what a hunt hides. Each shape is cut out of a quad, so there are no images. |
| world.stet, camera.stet | The field, the view of it, and what the viewer's input does. |
| controls.stet, keys.stet, touch.stet, actions.stet | The way from a key, a pointer or a button to the fox. Start with controls.stet. |
| app.stet, pacer.stet, gpu_watch.stet | The page, its time and its GPU. |
| hud.stet, help.stet, ending.stet | The words and buttons, the help, and the panel that ends a hunt. |
| score.stet, best.stet, diary.stet, labels.stet, arrow.stet | What those words say, and where they go. |
| sound.stet, whistles.stet | How the calls sound. |
| testing/ | The tests' helpers, for playing a World, viewing the page and reading its words. |

A file's tests are in it, or beside it under the same name. hunting.tests, steering.tests and
following.tests each follow one subject across the page.

The page uses Stet's look, icons, dialog, tooltips, shortcuts and gestures. It leaves four parts.

- extra/zoomable pans a fixed picture, but here a drag leads the fox and the GPU draws each zoom.
- extra/data_table is for tables, and a followed bird's relatives are a short list.
- Toasts stack up and take the pointer, but the line after a pounce goes by the meadow's time and
  replaces the last one.
- widgets/floating puts a box on one of its anchor's four sides, but the arrow has to circle the
  fox.
