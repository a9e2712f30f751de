// Turns what the warden does with a pointer or the keys into ropes that are laid, slid and
// reclaimed, or into a blow while the whistle is raised.
import ./advice { advise_on_slide }
import ./game
import ./rules/day { Day }
import ./rules/geometry { Point, center_of }
import ./rules/paving { Stone, columns, rows }
import ./rules/rope { Rope, stretch }
import ./rules/slide { Slide }

// How far away a rope can be picked up from. A finger is blunter than a mouse.
table reach(is_touch: Bool) -> F64 {
  true  => 1.8
  false => 0.9
}

// A press that never strays further than this is a click, however large the town is drawn.
const click_pixels = 6.0

const middle = Stone { x: columns / 2, y: rows / 2 }

// A mouse or a finger. Its `place` is in stones, and `pixel` is that same place on the board.
pub data Pointer { id: Int, is_touch: Bool, place: Point, pixel: Point }

data Press { start: Pointer, is_drag: Bool = false }

// A rope that's being slid, and the stone where it was taken hold of.
data Hold { slide: Slide, grip: Stone }

var press: Press? = none
var hold: Hold? = none

// The slide that letting go would try to make.
pub live slide = @hold?.slide

// A mouse that only passes by doesn't disturb such a slide.
live is_held_by_keys = @hold is not none and @press is none

pub live slide_advice =
  @slide.map(held => advise_on_slide(held.snag_in(game.day.ropes), @is_held_by_keys))

// Where the pointer or the keyboard's cursor is, and where one end of a new rope has been tied.
pub var cursor: Stone? = none
pub var anchor: Stone? = none

// The place that's being pointed at, and how far from it a rope can be picked up.
var aim: (Point, F64)? = none

// The rope that Delete would take back, as would a click with the whistle lowered.
pub live pointed_at: Rope? = if @anchor is none and @aim is some((p, distance)) {
  game.day.ropes.nearest(p, distance)
} else {
  none
}

pub live pending: Rope? = if @anchor is some(from) and @cursor is some(to) {
  stretch(from, to)
} else {
  none
}

// Where the whistle would be blown.
pub live whistle_aim: Stone? = if game.is_whistle_raised { @cursor else middle } else { none }

fn stone_near(p: Point) -> Stone {
  Stone {
    x: p.x.round().to_int_clamped(0, columns - 1),
    y: p.y.round().to_int_clamped(0, rows - 1),
  }
}

// Ends are drawn to posts that are already there, so that a fence has no gaps by accident.
fn snap(p: Point, is_touch: Bool) -> Stone {
  stone = stone_near(p)
  if game.is_whistle_raised or @hold is not none { return stone }

  // A new rope has no length while it's on its own first post, or back where its drag began.
  if @anchor is some(anchor) {
    began_on = @press.map(press => stone_near(press.start.place))
    if stone == anchor or began_on == stone { return anchor }
  }

  post_near(p, is_touch) else stone
}

// A new rope's own first post doesn't count, or no rope could end beside it.
fn post_near(p: Point, is_touch: Bool) -> Stone? {
  game.day.ropes.nearest_post(p, reach(is_touch) + 0.3, apart_from: @anchor)
}

fn begin_drag(from: Point, is_touch: Bool) {
  if post_near(from, is_touch) is none
      and game.day.ropes.nearest(from, reach(is_touch)) is some(rope) {
    @hold = Hold { slide: Slide { rope }, grip: stone_near(from) }
  } else {
    @anchor = snap(from, is_touch)
  }
}

// The column and row may be out of town.
fn pull_to(x: Int, y: Int) {
  if edit @hold is some(held) {
    held.slide.dx = x - held.grip.x
    held.slide.dy = y - held.grip.y
  }
}

spec fn reclaims_nothing() -> Bool { Day.reclaim never called and Day.reclaim_all never called }

pub fn press_at(pointer: Pointer) {
  claim reclaims_nothing()

  if @press is some(held) and held.start.id != pointer.id { return }
  @press = Press { start: pointer }
  @anchor = none
  @hold = none
  @cursor = snap(pointer.place, pointer.is_touch)
}

// Whether the press is a drag, now that its own pointer has come here.
spec fn Press.has_strayed(self, pointer: Pointer) -> Bool {
  @is_drag or (pointer.id == @start.id and (pointer.pixel - @start.pixel).length() > 6.0)
}

pub fn move_to(pointer: Pointer) {
  claim reclaims_nothing()
  claim if old @press is some(before) {
    @press is some(after)
      and identical(after.start, before.start)
      and after.is_drag == before.has_strayed(pointer)
  }

  if @is_held_by_keys { return }
  (p, is_touch) = (pointer.place, pointer.is_touch)
  if @press is some(held) {
    if held.start.id != pointer.id { return }
    if not held.is_drag and (pointer.pixel - held.start.pixel).length() > click_pixels {
      if not game.is_whistle_raised { begin_drag(held.start.place, is_touch) }
      @press = Press { ..held, is_drag: true }
    }
  }

  pull_to(p.x.round().to_int_clamped(), p.y.round().to_int_clamped())
  @cursor = snap(p, is_touch)
  @aim = (p, reach(is_touch))
}

pub fn release_at(pointer: Pointer) {
  // A drag never reclaims a rope.
  claim if old @press is some(press) and press.has_strayed(pointer) { reclaims_nothing() }

  if @press?.start.id != some(pointer.id) { return }
  move_to(pointer)
  if game.is_whistle_raised {
    // A drag that ends out of town has been thought better of.
    stone = stone_near(pointer.place)
    if (center_of(stone) - pointer.place).max_abs_component() <= 0.5 { game.blow(stone) }
  } else if @press?.is_drag == false {
    reclaim_pointed()
  } else if @slide is some(slide) {
    game.slide(slide)
  } else {
    lay_pending()
  }

  cancel()
  if pointer.is_touch { @cursor = none }
}

// Drops whatever is half done.
pub fn cancel() {
  @press = none
  @anchor = none
  @hold = none
  @aim = none
}

// A half-laid rope is left in hand.
pub fn cancel_slide() {
  if @hold is not none { cancel() }
}

pub fn leave() {
  if @press is not none or @is_held_by_keys { return }
  cancel()
  @cursor = none
}

pub fn step_cursor(dx: Int, dy: Int) {
  from = @cursor else middle
  to = Stone { x: (from.x + dx).clamp(0, columns - 1), y: (from.y + dy).clamp(0, rows - 1) }
  pull_to(to.x, to.y)
  @cursor = to
  @aim = (center_of(to), reach(false))
}

// What Enter does.
pub fn act_at_cursor() {
  if @slide is some(slide) {
    game.slide(slide)
    return cancel()
  }

  stone = @whistle_aim else return tie()
  cancel()
  game.blow(stone)
}

// What S does. It takes the rope that's lit up, or else one that the cursor's own stone is on.
pub fn take_hold() {
  if game.is_whistle_raised or @hold is not none { return }
  grip = @cursor else return game.notify(:nothing_to_slide)
  found = @pointed_at else game.day.ropes.nearest(center_of(grip), reach(false))
  rope = found else return game.notify(:nothing_to_slide)
  cancel()
  @hold = Hold { slide: Slide { rope }, grip }

  // The arrows and Enter have to reach the town.
  Window.focus("board")
}

pub fn toggle_whistle() {
  if not game.can_whistle { return }

  // The cursor may have been drawn to a post, and the whistle isn't.
  if @aim is some((p, _)) { @cursor = stone_near(p) }
  cancel()
  game.toggle_whistle()

  // Enter has to reach the town, and not the button that was pressed last.
  if game.is_whistle_raised { Window.focus("board") }
}

// The first use ties one end of a rope at the cursor, and the second ties the other.
fn tie() {
  step_cursor(0, 0)
  was_tied = @anchor is not none
  lay_pending()
  cancel()
  if not was_tied { @anchor = @cursor }
}

fn lay_pending() {
  if @pending is some(rope) { game.lay(rope) }
}

pub fn reclaim_pointed() {
  // The cursor stays in sight after `cancel`, so the warden is still pointing at its stone.
  if @aim is none and @cursor is not none { step_cursor(0, 0) }
  rope = @pointed_at else return game.notify(:nothing_to_reclaim)
  cancel_slide()
  game.reclaim(rope)
}

pub fn reclaim_all() {
  cancel_slide()
  game.reclaim_all()
}
