# Calling Through the Fog

A meadow seen from above, where 240 families of quail have been flushed into thick fog. Each bird
remembers where it last saw or heard its relatives, and chooses whether to call, answer, walk or
keep still. A call spreads as a ring in the family's color, and clears the fog for a moment. When a
family is whole again, its footprints light up and it treads them into a knot. The light goes from
dawn to moonlight and back in about five minutes.

    stet run     # serves it at http://127.0.0.1:8080, for a browser that has WebGPU
    stet test    # runs the tests, some of them in Chromium
    stet prove   # proves the claims

You are the fox. Left alone, it hunts by ear, and flushes the field again once that has calmed down.

| To | Do this |
|-|-|
| Prowl | Hold the pointer down, or use the arrows or WASD. Birds hear a running fox, so hold close to it or press Shift to creep. |
| Pounce | Tap, or press Space. The quail always get away. |
| Roll the fog | Drag. The thicker it lies on a bird, the less that bird can see. |
| See what one bird knows | Press Q, and Escape to go back. Dashed marks show where it believes its family and the fox to be. |
| Flush the field, zoom, or hear the calls | Press F, use the wheel or a pinch, or press M. |

## The rules

These are proved, in site/src/rules:

- **A bird knows a relative's position only from its last sighting or call.** At each tick, a
  relative within sight is placed exactly. One that calls within 40 m is placed roughly: the guess
  is off, across and down, by at most an eighth of the two distances added up. Otherwise the bird's
  memory of it doesn't change. Birds in the air don't sense their family and aren't seen by it, and
  a flush tells nobody anything.
- **A family stops searching only when every member is present, each counted once.** Whenever it
  isn't searching, each of its birds is on the ground and within 2.5 m of the meeting place. A bird
  has exactly one memory for each member. No family is still searching after a tick that ends with
  all of it around one bird, and none gains or loses a bird.
- **A nearer known fox never makes a bird more willing to call.** If a bird would call or answer,
  then with all else the same it also would if it believed the fox farther off, or knew of none. It
  never calls when it believes the fox to be within 6 m.
- **Fog is only moved.** Its total never changes, and no part of the meadow has less than a quarter
  of the usual amount.

The proofs are about calls that return, and don't rule out a panic.

These are only tested:

- Birds do call, and families do find each other. With no fox about, most are together within a
  minute and a half of a flush, and all 240 within six minutes.
- A bird steers only by what it knows. The code that chooses is given no other bird, and a test
  moves a hidden relative and sees that nothing changes.
- How a bird notices and forgets the fox, how far it sees in a given fog, and how the fox and the
  wind move.
- The picture, including that only calls clear it. Tests run a twin of the world beside the page,
  and look where it says to for birds, rings, grass, flowers, fog, footprints, knots, feathers, the
  fox and a followed bird's marks. They read the page's text too.

The tests' GPU is drawn in software, so the frame rate on a real one hasn't been measured. The sound
is tested to play without a fault, but nobody has listened to it.

## What was decided

The brief leaves these open.

- The fox never catches a bird, since that bird's family could then never stop searching.
- Once one bird counts the whole family beside it, all of them stop searching and know the place.
- A bird forgets the fox ten seconds after it last saw or heard it.
- The young go to their elders, who mostly wait. Families at roost still murmur now and then.
- Shadows of birds, footprints and knots show faintly through the fog, though the meadow is hidden.

## The code

| In site/src | |
|-|-|
| rules/ | One family: its birds, their senses and their choices, in whole numbers where it matters. Start with family.stet. |
| field/ | All the families, with the fox, the wind and the trails. |
| scene/ | The shaders. There are no images, since each shape is cut out of a quad. |
| world.stet | The field, the camera and the viewer's input. |
| app.stet | The page, with controls.stet, hud.stet and sound.stet. |

The page uses Stet's look, icons, dialog, tooltips, shortcuts and gestures. It leaves extra/zoomable,
which pans a fixed picture, because here a drag leads the fox and the GPU draws each zoom afresh.
It leaves extra/data_table too, since a followed bird's relatives are a short list and not a table.
