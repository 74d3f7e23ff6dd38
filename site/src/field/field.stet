// Everything that happens in the meadow, with nothing about how it looks.
import math { tau }
import shading { Vec2, direction }
import ../rules/bird
import ../rules/fog { Fog }
import ../rules/history { has_lived, is_only_flushed }
import ../rules/spot { Spot, meadow_meters }
import ./calls { Call }
import ./flock { Flock }
import ./fox { Fox, Plan }
import ./hunt { Hunt, Tag }
import ./instinct { Instinct }
import ./poses { Figure }
import ./trails { Trail }
import ./wind { Gust }

// What has to move smoothly does so at each step. The birds only think at each tick.
pub const steps_per_second = 60
pub const step_seconds: F32 = 1.0 / 60
const steps_per_tick = steps_per_second / bird.second

// Birds fly up if the fox steps or lands this close to them.
const tread_reach = 150
const pounce_reach = 400

const obedience_seconds: F32 = 12
const longest_calm = 30 * bird.second
pub const fright_seconds: F32 = 6

// Where and when a bird flew up from under the fox.
pub data Fright { at: Vec2, time: F32 }

// `wild_at` is when the fox goes back to hunting by itself, and `flush_at` is when the whole field
// will next go up. `calm_ticks` is how long the wild fox has had a calm field. `hunt` is the
// viewer's latest, unless that was given up.
pub type Field {
  pub readonly flock: Flock,
  pub readonly fog: Fog,
  pub readonly figures: List<Figure>,
  pub readonly trails: List<Trail>,
  pub readonly calls: List<Call> = [],
  pub readonly gusts: List<Gust> = [],
  pub readonly frights: List<Fright> = [],
  pub readonly fox: Fox = Fox(meadow_meters / 2),
  pub readonly steps: Size = 0,
  pub readonly hunt: Hunt? = none,
  instinct: Instinct = Instinct(),
  wild_at: F32 = 0,
  flush_at: F32? = none,
  calm_ticks: Size = 0,
}

pub fn Field.new(seed: Int) -> Field {
  birds = Flock(seed)
  Field {
    flock: birds,
    fog: Fog(),
    figures: poses.figures(birds),
    trails: birds.families.map(covey => Trail(covey)),
  }
}

pub fn Field.time(self) -> F32 { F32(@steps) * step_seconds }

// How much of the time from one tick to the next has passed, from 0 to 1.
pub fn Field.tick_progress(self) -> F32 { F32(@steps % steps_per_tick) / F32(steps_per_tick) }

pub fn Field.tick(self) -> Size { @steps / steps_per_tick }

pub fn Field.is_hunt_on(self) -> Bool { @hunt is some(chase) and chase.is_on() }

pub fn Field.is_fox_wild(self) -> Bool { not @is_hunt_on() and @time() >= @wild_at }

// The bird is lost, on the ground and within 4 m of the fox, and knew of none as that sprang.
spec fn is_surprised(birds: Flock, chase: Hunt, hunter: Fox, tag: Tag) -> Bool {
  birds.families.get(tag.family) is some(covey)
    and covey.home is none
    and covey.birds.get(tag.rank) is some(member)
    and not member.is_flying()
    and Spot.from_meters(hunter.at()).distance_squared(member.at) <= 400 * 400
    and hunt.knew_of_no_fox(chase.sprung_on, tag)
}

pub fn Field.step(edit self) {
  // At each tick, the birds sense the fog that lies on this field and the fox that's in it. Between
  // ticks, all that can happen to one is to be flushed.
  claim @steps == old @steps + 1
  claim every id, covey in @flock.families {
    if @steps % steps_per_tick == 0 {
      has_lived((old @flock).families[id], covey, @fog, @fox.as_prowler())
    } else {
      is_only_flushed((old @flock).families[id], covey)
    }
  }

  // A hunt notes what the birds know as the fox leaves the ground. A bird gives its one feather
  // exactly when the fox lands by it, and those notes say that it knew of no fox.
  claim if old @hunt is some(before) and before.is_on() {
    has_sprung = not (old @fox).is_leaping() and @fox.is_leaping()
    has_landed = (old @fox).is_leaping() and not @fox.is_leaping()
    @hunt is some(after)
      and after.steps_left == before.steps_left - 1
      and after.sprung_on == (if has_sprung { (old @flock).families } else { before.sprung_on })
      and every tag: Tag {
        after.plucked.has(tag)
          == (before.plucked.has(tag)
            or (has_landed and is_surprised(old @flock, before, @fox, tag)))
      }
  } else {
    identical(@hunt, old @hunt)
  }

  // No bird is caught: one that gives a feather gets into the air.
  claim if old @hunt is some(before) and @hunt is some(after) {
    every tag in after.plucked {
      before.plucked.has(tag) or @flock.families[tag.family].birds[tag.rank].is_flying()
    }
  }

  @steps += 1
  wind.drift(edit @gusts, step_seconds)
  was_leaping = @fox.is_leaping()
  if @fox.step(step_seconds, @time()) { @land_pounce() }
  if not was_leaping and @fox.is_leaping() { @begin_pounce() }
  @count_down()
  if @steps % steps_per_tick == 0 { @run_tick() }
}

fn Field.count_down(edit self) {
  was_on = @is_hunt_on()
  if edit @hunt is some(chase) { chase.count_down() }
  if was_on and not @is_hunt_on() { @release_fox() }
}

fn Field.run_tick(edit self) {
  claim @steps == old @steps and identical(@hunt, old @hunt)
  claim identical(@fox.at(), (old @fox).at()) and @fox.is_leaping() == (old @fox).is_leaping()
  claim every id, covey in @flock.families {
    has_lived((old @flock).families[id], covey, @fog, @fox.as_prowler())
  }

  if @flush_at is some(due) and @time() >= due { @raise_alarm() }
  if @fox.lift() == 0 { @startle(tread_reach) }
  if @tick() % 3 == 0 and @fox.speed > 0.5 {
    @blow(Gust { at: @fox.at(), velocity: @fox.facing * (@fox.speed * 0.5), radius: 2.2 })
  }

  wind.roll_fog(edit @fog, @gusts, @time())
  @flock.step(@fog, @fox.as_prowler())
  for edit figure in @figures { figure.catch_up(@flock.families[figure.family]) }
  for id, covey in @flock.families { @trails[id].catch_up(covey) }
  calls.listen(edit @calls, @flock, @time())
  if @is_fox_wild() { @run_wild() }
}

fn Field.begin_pounce(edit self) {
  if edit @hunt is some(chase) and chase.is_on() { chase.spring(@flock.families) }
}

fn Field.land_pounce(edit self) {
  claim @steps == old @steps and identical(@fox, old @fox)
  claim every id, covey in @flock.families { is_only_flushed((old @flock).families[id], covey) }
  claim if old @hunt is some(earlier) and earlier.is_on() {
    @hunt is some(later)
      and later.steps_left == earlier.steps_left
      and later.sprung_on == earlier.sprung_on
      and every tag: Tag {
        later.plucked.has(tag)
          == (earlier.plucked.has(tag) or is_surprised(old @flock, earlier, @fox, tag))
      }
  } else {
    identical(@hunt, old @hunt)
  }

  before = copy @flock.families
  @startle(pounce_reach)
  if edit @hunt is some(chase) and chase.is_on() { chase.land(before, @flock.families, @steps) }
  @burst_fog()
}

fn Field.raise_alarm(edit self) {
  @flush_at = none
  @flock.raise_alarm(@fox.at())
  @burst_fog()
}

fn Field.burst_fog(edit self) {
  for k in 0..5 {
    outward = @fox.facing.rotate(direction(F32(k) * tau / 5))
    @blow(Gust { at: @fox.at() + outward * 2.5, velocity: outward * 7, radius: 2.2 })
  }
}

pub fn Field.blow(edit self, gust: Gust) { wind.blow(edit @gusts, gust) }

// A quail is always quicker than the fox, so the worst that it loses is a few feathers.
fn Field.startle(edit self, reach: Int) {
  time = @time()
  @frights.retain(fright => time - fright.time < fright_seconds)
  for at in @flock.startle(Spot.from_meters(@fox.at()), reach) {
    @frights.push(Fright { at, time })
  }
}

// Once nearly every family is home, a wild fox lets them rest a little, and then starts it all
// again.
fn Field.run_wild(edit self) {
  if @instinct.plan(@fox, @calls, @time()) is some(plan) { @fox.plan = plan }
  is_calm = @flock.together_count() >= flock.family_count * 95 / 100
  @calm_ticks = if is_calm { @calm_ticks + 1 } else { 0 }
  if @calm_ticks == longest_calm { @flush() }
}

// Has the fox do as the viewer says, and hold off hunting for a while after that.
pub fn Field.command(edit self, plan: Plan) {
  @fox.plan = plan
  @wild_at = @time() + @fox.seconds_to_go() + obedience_seconds
  @calm_ticks = 0
}

pub fn Field.start_hunt(edit self) {
  @hunt = Hunt()
  @command(:stand)
  @flush()
}

pub fn Field.give_up(edit self) {
  @hunt = none
  @release_fox()
}

fn Field.release_fox(edit self) {
  @get_up()
  @command(:stand)
}

pub fn Field.lie_low(edit self) {
  @fox.is_low = true
  @command(:stand)
}

pub fn Field.get_up(edit self) { @fox.is_low = false }

pub fn Field.flush(edit self) { @flush_after(0) }

pub fn Field.flush_after(edit self, seconds: F32) { @flush_at = @time() + seconds }
