# Calling Through the Fog

A meadow seen from above, where 240 families of quail have been flushed into thick fog. Each bird
remembers where it last saw or heard its relatives, and chooses whether to call, answer, walk or
keep still. A call spreads as a ring in the family's color, and clears the fog for a moment. When a
family is whole again, its footprints light up and it treads them into a knot. The light goes from
dawn to moonlight and back in about five minutes.

    stet run     # serves it at http://127.0.0.1:8080, for a browser that has WebGPU
    stet test    # runs the tests, some of them in Chromium
    stet prove   # proves the claims

You are the fox. Left alone, it hunts by ear, and flushes the field again once that has calmed down.

| To | Do this |
|-|-|
| Prowl | Hold the pointer down, or use the arrows or WASD. Birds hear a running fox, so hold close to it or press Shift to creep. |
| Pounce | Tap, or press Space. The quail always get away. |
| Roll the fog | Drag, or run or pounce through it. The thicker it lies on a bird, the less that bird can see. |
| See what one bird knows | Press Q, and Escape to go back. Dashed marks show where it believes each relative, by name, and the fox to be. The white circle is its sight. |
| Hunt for feathers | Press H. Then C lies low, and Escape gives up. |
| Flush the field, zoom, or hear the calls | Press F, use the wheel or a pinch, or press M. |

WASD go by their place on the keyboard. Where one of them types a shortcut, as Q does on a French
keyboard, it only steers, and that shortcut's button has to be used.

A drag may leave the window. If it points beyond the meadow, the fox goes as near as it can, and
comes to rest within about 2 m of the edge. A steering key that's held against the edge keeps the fox
running. Opening the help, or leaving the window, makes the page forget the held keys until they
repeat.

The meadow and any hunt wait while the tab is hidden or the browser has lost its GPU, for however
long, and then carry on from where they were.

## The arrow

When 20 families or fewer are still searching, a small arrow beside the fox points to the nearest
lost bird, on the ground or in the air. It has that family's color, and gives the distance to the
nearest meter. There's none while that bird is less than 10 m away, while a quail is followed, or
when every family is together. It's the same size at any zoom, and taps and drags go through it.

It never leads to a family that's together, and changes nothing that the birds, the fox or the fog
do. In a hunt, it takes no notice of hidden birds.

## A hunt

H, or "Start a hunt", brings the view back to the fox, stops it, and flushes the field. For two
minutes of the meadow's time, the fox does only as you say, and you can't flush the field, follow a
quail or start another hunt.

- **Birds are hidden.** One on the ground, and its loose footprints, show only in a patch that a call
  has cleared. There it wears a mark of alarm if it knows of the fox. Birds in the air, rings, knots
  and a reunion's lit threads show as ever.
- **A pounce wins a feather** from each bird that its landing flushes, if that bird knew of no fox
  when the fox left the ground, its family was still searching just before the landing, it hasn't
  yet given one in this hunt, and the leap began and landed within the hunt. Nothing else wins one.
  For three seconds, a line says what came of the pounce.
- **C, or "Lie low", stops the fox and makes it crouch.** A drag then only rolls the fog, and a tap
  beyond its leap makes it creep within reach and pounce. It gets up at C or the button again, a
  fresh press of a steering key, a pounce or the hunt's end.
- **The fox stops as a hunt begins or ends, or as it lies low.** No steering key then moves it until
  one is pressed afresh. Only a steering key going down counts, and not a repeat, letting go or
  Shift. After that, all the keys that are down steer together, and opposite ones cancel.
- **When time's up,** a panel gives the feathers and the best so far, which the browser remembers.
  If it can't, or what it holds is damaged, there's no best to begin with. Escape or "Give up" ends
  a hunt with no result. Either way, the fox hunts by itself again about twelve seconds later.
- **The panel's buttons wait a second and a half,** and look unavailable meanwhile. A press that
  begins in that time does nothing, even if it's let go later. H and Escape work at once, and the
  best is saved at once.

## The rules

These are proved, apart from the parts that say otherwise. The claims are in site/src/rules, where
promises.stet puts them most plainly, or in the file that's named. The meadow moves in steps, and
every sixth step is a tick, when the birds act and then look and listen.

- **A bird knows a relative's position only from its last sighting or call.** At each tick, it
  places a relative that's within sight exactly, and one that calls within 40 m roughly. For a call
  from 16 m across and 8 m down, it's off by at most 3 m each way, which is an eighth of their sum.
  Nothing else changes its memory, not even a flush. Birds in the air don't sense their family, and
  aren't seen by it.
- **A bird steers only by what it knows.** It does the same wherever its relatives and the fox
  really are. It does what it chose, unless that would take it away from its family's meeting place,
  and then it keeps still.
- **A family stops searching only when every member is present, each counted once.** It stops
  exactly when all of its birds are on the ground, within 2.5 m of one of them, and in sight of each
  other. Where that one stands is the meeting place, and they all stay that close to it until
  they're flushed. A bird has one memory for each member, and no family gains or loses a bird.
- **A nearer known fox never makes a bird more willing to call.** If a bird calls or answers, then
  with the same luck it also would if it believed the fox farther off, or knew of none. It never
  calls when it believes the fox within 6 m. It goes by what it knew as the tick began.
- **A bird knows of the fox only by sight or by ear.** It sees the fox half as far again as it sees
  a quail, and places it roughly from as far as its footsteps carry. It forgets after ten seconds,
  however near the fox was.
- **Fog is only moved.** Its total never changes, and no part of the meadow has less than a quarter
  of the usual amount. A bird sees from 3 to 7 m, by the fog where it stands, and never farther in
  thicker fog.
- **These rules hold for all 240 families** (field/field.stet), with the meadow's own fog, and the
  place and noise that its fox reports. All else that can happen to a bird is to be flushed, and a
  family that's together goes up as one.
- **A followed bird's card only marks a relative as present while the bird can see it.** The card is
  made from just that bird and its meeting place (diary.stet).
- **Feathers are won exactly as the four conditions say** (field/field.stet and field/hunt.stet). A
  lost bird on the ground gives one when the fox lands within 4 m of it, if it had had no news of
  the fox for ten seconds when the leap began. The leap has to begin and land in this hunt, and no
  bird gives two. Nothing else wins a feather, and a bird that gives one always gets into the air.
- **A hunt lasts 7,200 steps, unless it's given up** (field/field.stet and world.stet). A press or a
  tap never adds time, and asking to flush, follow or start again changes nothing. No claim says
  that holding the pointer or a key leaves the clock alone, or that the steps come 60 to the second
  and so make two minutes.
- **A stopped fox waits for a fresh steering key** (world.stet). The keys are ignored from a hunt's
  start or end, or from lying low, exactly until a fresh press, which always gets the fox up.
  Meanwhile, a change in the keys that are down changes nothing in the field. Telling a fresh press
  from a repeat, letting go or Shift is only tested, and so is that the fox then stays where it is.
- **Only more feathers make a new best,** and no result lowers it (best.stet). Saving it, reading it
  back, and counting just the hunts that ran their time are only tested.
- **The arrow never leads to a family that's together,** or shows while a quail is followed
  (arrow.stet). Its bird is the nearest lost one that a hunt doesn't hide, and it has one exactly
  when 20 families or fewer are searching and that bird is at least 10 m off (field/lost_bird.stet). In a
  hunt, that bird is in the air or in a call's patch. The proofs only cover choosing the bird.
  Finding the patches, and showing an arrow that points at the bird, are only tested.

The proofs don't rule out a panic. They take the code's word for how a distance is measured, and for
a bird's path through the air. No rule rests on a check at run time, though an index or a number's
range may be checked then.

These are only tested:

- Birds do call, choose sensible ways to walk, and find each other. With no fox about, most families
  are together within a minute and a half of a flush, and all 240 within six minutes. However
  far and often a family has been scattered, it meets within ten minutes of being left in peace.
- Luck doesn't favor a near fox. The proof compares two beliefs under one roll of the dice. Tests
  count the calls over many rolls, with a noisy fox on each side.
- The fox reports where it really is, and is heard when it runs but not when it creeps. No drag
  that's been let go leaves it running on the spot.
- Which birds are flushed, apart from the lost ones under a pounce. The proofs would allow any other
  bird to be sent into the air, where it's silent, and any bird to land anywhere. Tests see that the
  fox flushes those that it treads or pounces on, that running past flushes no others, and that the
  alarm crosses the whole field.
- The page keeps to one field, and carries on with it however the tab is hidden and its GPU is lost.
  No claim stops it from starting a new one.
- The controls, the tally of families, and that the page's words fit a phone either way up.
- In a hunt, the fox does nothing by itself, lies low as it's told, and is silent as it stalks. The
  clock, the count, the line after a pounce and the panel say what happened, and the panel's buttons
  wait.
- **In a hunt, the picture gives away no bird on the ground where no call has cleared the fog.** A
  test draws two hunts that have the same fog and different birds. Where one has a bird or its
  footprints and the other has none, the pixels are the same. Others run the shaders' code on every
  bird of the field, and on the thinnest fog.
- The arrow shows whenever a bird is chosen, goes by where the fox is, and has the right direction,
  color, distance and size. A tap goes through it. It passes over no bird outside a hunt, and in
  one, it only counts the part of a patch where a bird shows plainly.
- The arrow changes nothing that the birds, the fox or the fog do. Its code can only read the world,
  but no claim stops it from sending an order, as a key does.
- Each call makes one ring, where its caller stands, and the wild fox goes by those.
- The card is the followed bird's own, and its words, the marks on the meadow and their names match
  what that bird knows.
- Just how far a bird sees in a given fog, and how the fox and the wind move.
- The picture, including that only calls clear it. Tests run a twin of the world beside the page,
  and look where it says to for birds, rings, grass, flowers, fog, footprints, knots, feathers, the
  fox and a followed bird's marks. They pick places that nothing else is drawn over, so as not to
  depend on where the birds happen to go. They read the page's text too.

The tests' GPU is drawn in software, so the frame rate on a real one hasn't been measured. The sound
is tested to play without a fault, but nobody has listened to it.

## What was decided

The owner has settled these.

- A bird may call at the tick when it first notices the fox, since it acts and then looks.
- A family at home doesn't search again when fog hides one of it. A bird's card goes by what that
  bird sees, so it can then read "5 of 6 together".
- A call's patch is clear only to the viewer. Birds see no farther in it.
- The arrow may lie over the tally or a button, and a tap there presses the button.
- In a hunt, the arrow passes over hidden birds. It goes only by the lost birds that are in the air
  or well inside a call's patch, in the window or beyond it. A hidden bird doesn't draw the arrow,
  and doesn't put it out by being near, since either would give that bird away.
- A fox keeps the pace that it was sent at, so Shift doesn't slow one that's already on its way.
- Space in mid-leap aims 6 m from where the fox is then, so the second leap can be short.
- "Flush the field" may take the place of "Give up".
- Families that nest far apart may share a color.

The brief leaves these open.

- The fox never catches a bird, since that bird's family could then never stop searching.
- A family stops searching once it stands around one bird and each bird can see all the others.
- The fox goes back to hunting about twelve seconds after it has done as the viewer said.
- A bird forgets the fox ten seconds after it last saw or heard it.
- The young go to their elders, who mostly wait. Families at roost still murmur now and then.
- After two minutes with no news of those that it's looking for, a bird goes back to the nest where
  its family began.
- Shadows of birds, footprints and knots show faintly through the fog, though the meadow is hidden.
  A hunt takes away the first two.

The hunt's ticket leaves these open.

- A steering key that goes down while the panel is open isn't a fresh press, but is among the keys
  that are down if it's still held at the next one.
- A fox that's sent to a far place while it lies low stays low until it leaps, so the fog can be
  rolled on the way.
- The line after a pounce and the marks of alarm only come with a hunt. A mark shows whenever its
  bird does, even if it reaches just past the edge of the patch.
- The help doesn't stop the clock. The panel takes its place when time's up, and H hunts again.
- A first hunt sets the best, even with no feathers. A saved best of more than 1,920, which is more
  birds than the field can have, counts as damaged. One that can't be saved lasts for the visit.
- Names that would cover each other are stacked below their marks.

The arrow's ticket leaves this open.

- The arrow stays inside the window when the fox is at its edge, or the view is still on its way
  back from a quail.

## The code

| In site/src | |
|-|-|
| rules/ | One family: its birds, their senses and their choices, in whole numbers where it matters. Start with family.stet. |
| field/ | All the families, with the fox, the wind, the trails, the hunt and the arrow's bird. |
| scene/ | The shaders. There are no images, since each shape is cut out of a quad. |
| world.stet | The field, the camera and the viewer's input. |
| score.stet, best.stet | A hunt's clock and count in words, and the best so far. |
| diary.stet, labels.stet | A followed bird's card, and the names on its marks. |
| arrow.stet | Which birds the arrow may lead to, and where it goes in the window. |
| keys.stet, touch.stet | What each key and each pointer event means. |
| app.stet | The page, with controls.stet, hud.stet and sound.stet. |

The page uses Stet's look, icons, dialog, tooltips, shortcuts and gestures. It leaves extra/zoomable,
which pans a fixed picture, because here a drag leads the fox and the GPU draws each zoom afresh.
It leaves extra/data_table too, since a followed bird's relatives are a short list and not a table.
And it leaves toasts for the line after a pounce, which goes by the meadow's time and replaces the
last one, while toasts stack up and take the pointer from the meadow. The arrow leaves
widgets/floating, whose box goes on one of its anchor's four sides, since it has to circle the fox.
