import shading { Camera2d, transparent, white }

test "a hunt hides a stride under uncleared fog until a reunion's light reaches it" {
  lighting = Light(100, Camera2d { top_left: Vec2.zero(), size: vec2(50, 50) }, 0.05)
  (tied, is_lit) = each((F32(1e9), false), (F32(99.9), false), (F32(98), true))
  thread = Thread { from: vec2(0, 0), to: vec2(1, 0), color: white, trodden: 95, tied }
  for place in [vec2(0.25, 0.125), vec2(0.5, 0), vec2(0.75, -0.125)] {
    watched = thread.paint(place, place.x, 0.87, false, lighting)
    expect watched != transparent
    expect thread.paint(place, place.x, 0.87, true, lighting)
      == if is_lit { watched } else { transparent }
    expect thread.paint(place, place.x, 0, true, lighting)
      == thread.paint(place, place.x, 0, false, lighting)
  }
}
