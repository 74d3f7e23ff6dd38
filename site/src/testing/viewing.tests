// Helpers for tests that look at the picture. Beside the page runs a twin of its world, which says
// where each thing ought to be drawn.
import shading { Rgb, Vec2, vec2 }
import test_tabs { BrowserTab, css, open_blank_tab, wait }
import ../field/trails
import ../scene/feathers
import ../scene/ink
import ../scene/light
import ../world { Input, World }
import ./playing { point_of, run }

pub const window_size: Vec2 = vec2(800, 500)

// This long after a flush, the birds near the fox have landed, and none hides it.
pub const until_landing = 8s

// And this long after, they've forgotten it too.
pub const until_forgotten = 16s

pub type Viewing { pub tab: BrowserTab, pub twin: World }

pub fn Viewing.new(has_touch: Bool = false) -> Viewing {
  tab = open_blank_tab()
  if has_touch { tab.add_touch_screen() }
  tab.add_gpu()
  tab.resize(800, 500)
  tab.set_frame_rate(4)
  tab.set_gpu_drawing(false)
  tab.visit("/")
  Viewing { tab, twin: World() }
}

// The page just as a hunt begins. Unless it's `after` some time, its twin is `world_in_hunt()`.
pub fn page_in_hunt(has_touch: Bool = false, after: Duration = 0s) -> Viewing {
  var view = Viewing(has_touch: has_touch)
  if after > 0s { view.skip(after) }
  view.press("h", :start_hunt)
  view
}

// The page with this saved as its best, in a small window, where a whole hunt passes sooner.
pub fn page_with_best(saved: Str?) -> Viewing {
  var view = Viewing(has_touch: true)
  view.tab.resize(320, 320)
  view.tab.store(:local, "best", saved)
  view.tab.reload()
  wait(1s)
  view
}

// Lets time pass, and only draws the end of it, since the tests' GPU is slow.
pub fn Viewing.pass(edit self, time: Duration) {
  run(edit @twin, time)
  @run_page(time)
}

// Lets time pass with nothing drawn.
pub fn Viewing.skip(edit self, time: Duration) {
  run(edit @twin, time)
  wait(time)
}

// Lets time pass until there's something to look at, and returns it.
pub fn Viewing.pass_until<T: Copy + Owned>(edit self, find: fn(Viewing) -> T?) -> T {
  for halves in 1..240 {
    run(edit @twin, 500ms)
    if find(self) is some(found) {
      @run_page(500ms * halves)
      return found
    }
  }

  panic("It didn't happen in two minutes.")
}

fn Viewing.run_page(self, time: Duration) {
  wait(time)
  @tab.set_gpu_drawing(true)
  wait(0ms)
  @tab.set_gpu_drawing(false)
}

// Presses or drags the pointer, in the page and in its twin. `point` is a fraction of the window.
pub fn Viewing.hold(edit self, point: Vec2, is_drag: Bool = false) {
  pixel = point * window_size
  @tab.point_at(css("canvas"), F64(pixel.x), F64(pixel.y))
  if not is_drag { @tab.pointer_down() }
  @twin.obey(:hold(point))
}

pub fn Viewing.let_go(edit self) {
  @tab.pointer_up()
  @twin.obey(:let_go)
}

// Presses a key in the page, and gives its twin the Input that the key stands for.
pub fn Viewing.press(edit self, key: Str, input: Input) {
  @tab.press(key)
  @twin.obey(input)
}

// Lets time pass, while a key that's down in the page repeats twice a second.
pub fn Viewing.repeat_key(edit self, key: Str, time: Duration) {
  for _ in 0..time.ms() / 500 {
    @tab.key_repeat(key)
    @skip(500ms)
  }
}

// Clicks on the whole pixel that's nearest to a place in the meadow.
pub fn Viewing.tap(edit self, place: Vec2) {
  point = @pixel_of(place).map(shading.round) / window_size
  @hold(point)
  @let_go()
  @twin.obey(:tap(point))
}

// Where to tap so as to land just short of a lost bird that's near, and knows of no fox.
fn beside_prey(view: Viewing) -> Vec2? {
  (meadow, from) = (view.twin.field, view.twin.field.fox.at())
  prey = try meadow.flock.families
    .filter(covey => covey.home is none)
    .flat_map(covey => covey.birds)
    .first_where(member => {
      member.act == :keep_still
        and member.known_fox(meadow.tick()) is none
        and (member.at.meters() - from).length() < 9.6
    })

  from + (prey.at.meters() - from).normalize_or_zero() * 6.3
}

// Leaps at such a bird, and returns a quarter of a second after the landing.
pub fn Viewing.win_feather(edit self) {
  @tap(@pass_until(beside_prey))
  @skip(1s)
}

// Whether the page has drawn the fox's body where its twin is, wherever nothing flies over it.
pub fn Viewing.shows_fox(self) -> Bool {
  open = @uncovered_fur()
  not open.is_empty() and open.all(at => is_fur(@color_at(at)))
}

// Lets time pass, and then some more if the birds that the fox has flushed still hide it.
pub fn Viewing.pass_to_fox(edit self, time: Duration) {
  @skip(time - 500ms)
  _ = @pass_until(seen => seen.uncovered_fur().first())
}

fn Viewing.uncovered_fur(self) -> List<Vec2> {
  @twin.field.fox.spine[..3].filter(at => @is_uncovered(at))
}

// Whether no feather or flying bird is over a place. Only those can hide the fox.
pub fn Viewing.is_uncovered(self, place: Vec2) -> Bool {
  meadow = @twin.field
  flying = meadow.figures.filter(figure => figure.before.lift > 0)
  down = meadow.frights.flat_map(
    fright => List.filled_by(4, k => feathers.feather(fright, k, meadow.time()))
  )
  flying.all(bird => (bird.before.at - place).length() > 2.4)
    and down.all(feather => (feather.at - place).length() > 0.5)
}

pub fn is_fur(color: Rgb) -> Bool { color.r > 180 and color.g < 150 and color.b < 90 }

// Where a place in the meadow is in the window, in pixels.
pub fn Viewing.pixel_of(self, place: Vec2) -> Vec2 { point_of(@twin, place) * window_size }

// Whether a place is in the window, with this many meters to spare.
pub fn Viewing.shows(self, place: Vec2, spare: F32 = 2) -> Bool {
  (low, high) = (@pixel_of(place - spare), @pixel_of(place + spare))
  low.x > 0 and low.y > 0 and high.x < window_size.x and high.y < window_size.y
}

// Whether no ring comes near a place.
pub fn Viewing.is_quiet(self, place: Vec2) -> Bool {
  @twin.field.calls.all(call => (call.at - place).length() > 9)
}

// Whether no bird stands on a place.
pub fn Viewing.is_bare(self, place: Vec2) -> Bool {
  @twin.field.figures.all(figure => (figure.before.at - place).length() > 0.7)
}

// Whether the fox, the feathers and the birds in the air are all too far off to be drawn on a
// place. Those go over everything else.
pub fn Viewing.is_open(self, place: Vec2) -> Bool {
  meadow = @twin.field
  meadow.fox.spine.all(joint => (joint - place).length() > 2)
    and meadow.frights.all(fright => (fright.at - place).length() > 6.5)
    and meadow.figures.all(figure => {
      figure.before.lift + figure.after.lift == 0 or (figure.before.at - place).length() > 3.5
    })
}

// Whether no knot glows on a place.
pub fn Viewing.is_unlit(self, place: Vec2) -> Bool {
  @twin.field.trails.filter_map(trail => trail.knot).all(tie => {
    is_gone = tie.left is some(left) and @twin.field.time() - left > trails.unraveling_time
    is_gone or (tie.at - place).length() > 5
  })
}

// The middle of a stride's first footprint.
pub fn first_print(stride: trails.Stride) -> Vec2 {
  stride.from.mix(stride.to, 0.22) + side_of(stride) * 0.125
}

// One meter toward the side of a stride that its first footprint is on.
pub fn side_of(stride: trails.Stride) -> Vec2 {
  (stride.to - stride.from).normalize_or_zero().perpendicular()
}

// Whether no footprint lies on a place.
fn Viewing.is_untrodden(self, place: Vec2) -> Bool {
  @twin.field.trails.all(trail => {
    trail.strides.all(stride => ink.taper(place, stride.from, stride.to, 0.25, 0.25) > 0)
  })
}

// Whether a place is in the window, and has nothing on it but fog.
pub fn Viewing.shows_only_fog(self, place: Vec2) -> Bool {
  @shows(place)
    and @is_quiet(place)
    and @is_open(place)
    and @is_unlit(place)
    and @is_bare(place)
    and @is_untrodden(place)
}

// The color that's drawn at a place in the meadow. Its channels are sRGB, from 0 to 255.
pub fn Viewing.color_at(self, place: Vec2) -> Rgb {
  pixel = @pixel_of(place)
  color = @tab.color_at(css("canvas"), F64(pixel.x.floor()), F64(pixel.y.floor()))
  shading.rgb(F32(color.r), F32(color.g), F32(color.b))
}

// Whether one place has clearly more of a family's color than another does.
pub fn Viewing.stands_out(self, place: Vec2, beside: Vec2, family: Size) -> Bool {
  change = @color_at(place) - @color_at(beside)
  change.r + change.g + change.b > -20 and chroma(change).dot(hue_of(family)) > 12
}

pub fn is_grass(color: Rgb) -> Bool { color.g > color.r + 8 and color.g > color.b + 15 }

// Fog is blue or pale, and in either case has far more blue in it than the meadow does.
pub fn is_fog(color: Rgb) -> Bool { color.b > 85 and color.b > color.g - 12 }

// How far a color leans toward a family's, from -1 to 1, whatever its brightness.
pub fn likeness(color: Rgb, family: Size) -> F32 {
  chroma(color).normalize_or_zero().dot(hue_of(family))
}

// How much paint has to be laid over one color to give another, from 0 to 1, or none if no amount
// of it would. The paint is an amount of light, as in a shader.
pub fn coverage(seen: Rgb, under: Rgb, paint: Rgb) -> F32? {
  (change, full) = (light_of(seen) - light_of(under), paint - light_of(under))
  amount = dot(change, full) / dot(full, full)
  alignment = dot(change, full) / (dot(change, change) * dot(full, full)).sqrt()
  if alignment > 0.9 { amount } else { none }
}

fn light_of(color: Rgb) -> Rgb {
  color.map(channel => ((channel / 255 + 0.055) / 1.055).pow(2.4))
}

fn dot(a: Rgb, b: Rgb) -> F32 { a.r * b.r + a.g * b.g + a.b * b.b }

fn hue_of(family: Size) -> Vec2 {
  chroma(light.family_color(family).to_srgb()).normalize_or_zero()
}

// A color's place on the color wheel, where gray is at the center.
fn chroma(color: Rgb) -> Vec2 {
  vec2(color.r - (color.g + color.b) / 2, (color.g - color.b) * 0.866)
}

pub fn is_brown(color: Rgb) -> Bool { color.r > color.g + 12 and color.g > color.b + 12 }
