// Turns what the warden does with a pointer or the keys into ropes that are laid, slid and
// reclaimed, or into a blow of the whistle. Each of those moves goes by what's in hand.
import ./advice { advise_on_slide }
import ./game
import ./rules/day { Day }
import ./rules/geometry { Point, center_of }
import ./rules/paving { Stone, columns, rows }
import ./rules/rope { Rope, stretch }
import ./rules/slide { Slide }

// How far away a rope can be picked up from. A finger is blunter than a mouse.
table reach(is_touch: Bool) -> F64 {
  true  => 1.8
  false => 0.9
}

// A press that never strays further than this is a click, however large the town is drawn.
const click_pixels = 6.0

const middle = Stone { x: columns / 2, y: rows / 2 }

// A mouse or a finger. Its `place` is in stones, and `pixel` is that same place on the board.
pub data Pointer { id: Int, is_touch: Bool, place: Point, pixel: Point }

data Press { start: Pointer, is_drag: Bool = false }

// A new rope is tied at `anchor`, and there's no `rope` until its other end has gone somewhere.
// A rope that's being slid was taken hold of at `grip`.
pub type InHand =
  | nothing
  | laying(anchor: Stone, rope: Rope?)
  | sliding(slide: Slide, grip: Stone)
  | whistle

// The place that's being pointed at, and how far from it a rope can be picked up.
data Target { place: Point, reach: F64 }

// The stone that's outlined. It stays in sight when a move ends, but has no target until it next
// moves, so a rope that's just been laid isn't lit up.
data Cursor { stone: Stone, target: Target? = none }

pub var in_hand = InHand.nothing
var cursor: Cursor? = none

// The pointer that's down on the town. Without one, whatever is in hand is the keys'.
var press: Press? = none

pub live cursor_stone = @cursor?.stone
pub live is_sliding = @in_hand is :sliding(_, _)
pub live is_whistle_raised = @in_hand is :whistle

// Where the arrows and Enter act, even before there's a cursor.
live stone_for_keys = @cursor_stone else middle

// Where the whistle would be blown.
pub live whistle_aim: Stone? = if @is_whistle_raised { @stone_for_keys } else { none }

// A mouse that only passes by doesn't disturb such a slide.
live is_sliding_by_keys = @is_sliding and @press is none

// The rope that Delete would take back, as would a click with nothing in hand.
pub live pointed_at: Rope? = match @in_hand {
  :laying(_, _) => none
  else => if @cursor?.target is some(target) { rope_at(target) } else { none }
}

pub live advice = match @in_hand {
  :sliding(slide, _) => advise_on_slide(slide.snag_in(game.day.ropes), @is_sliding_by_keys)
  else => game.advice(@is_whistle_raised)
}

// Nothing that was in hand when a day ended is carried into the next.
task start_afresh {
  restart on game.phase

  (@in_hand, @cursor, @press) = (:nothing, none, none)
}

// Ends the press, and drops any rope that's in hand. A raised whistle stays raised.
pub fn cancel() {
  @press = none
  if not @is_whistle_raised { @in_hand = :nothing }
  if edit @cursor is some(shown) { shown.target = none }
}

fn rope_at(target: Target) -> Rope? { game.day.ropes.nearest(target.place, target.reach) }

// The keys are as precise as a mouse.
fn target_on(stone: Stone) -> Target { Target { place: center_of(stone), reach: reach(false) } }

fn Pointer.target(self) -> Target { Target { place: @place, reach: reach(@is_touch) } }

fn stone_near(p: Point) -> Stone {
  Stone {
    x: p.x.round().to_int_clamped(0, columns - 1),
    y: p.y.round().to_int_clamped(0, rows - 1),
  }
}

// A rope's ends are drawn to posts that are already there, so that a fence has no gaps by accident.
fn post_near(pointer: Pointer, apart_from: Stone? = none) -> Stone? {
  game.day.ropes.nearest_post(pointer.place, reach(pointer.is_touch) + 0.3, apart_from: apart_from)
}

// A new rope has no far end while the pointer is on its anchor, or back where its drag began.
fn far_end(anchor: Stone, pointer: Pointer) -> Stone? {
  stone = stone_near(pointer.place)
  if stone == anchor or @press.map(held => stone_near(held.start.place)) == stone { return none }

  // The anchor doesn't count as a post, or no rope could end beside it.
  post_near(pointer, apart_from: anchor) else stone
}

// What a drag takes in hand, by where it began.
fn taken_up_at(start: Pointer) -> InHand {
  stone = stone_near(start.place)
  if post_near(start) is some(post) { return :laying(post, none) }
  rope = rope_at(start.target()) else return :laying(stone, none)
  :sliding(Slide { rope }, stone)
}

// The column and row may be out of town.
fn pull(edit slide: Slide, grip: Stone, x: Int, y: Int) {
  (slide.dx, slide.dy) = (x - grip.x, y - grip.y)
}

// Brings what's in hand along with the pointer, and returns the stone to put the cursor on.
fn follow(pointer: Pointer) -> Stone {
  p = pointer.place
  match edit @in_hand {
    :nothing => post_near(pointer) else stone_near(p)
    :laying(anchor, rope) => {
      end = far_end(anchor, pointer)
      rope = if end is some(stone) { stretch(anchor, stone) } else { none }
      end else anchor
    }
    :sliding(slide, grip) => {
      pull(edit slide, grip, p.x.round().to_int_clamped(), p.y.round().to_int_clamped())
      stone_near(p)
    }
    :whistle => stone_near(p)
  }
}

spec fn reclaims_nothing() -> Bool { Day.reclaim never called and Day.reclaim_all never called }

pub fn press_at(pointer: Pointer) {
  claim reclaims_nothing()

  if @press is some(held) and held.start.id != pointer.id { return }
  @press = Press { start: pointer }
  if not @is_whistle_raised { @in_hand = :nothing }
  @cursor = Cursor { stone: follow(pointer), target: @cursor?.target }
}

// Whether the press is a drag, now that its own pointer has come here.
spec fn Press.has_strayed(self, pointer: Pointer) -> Bool {
  @is_drag or (pointer.id == @start.id and (pointer.pixel - @start.pixel).length() > 6.0)
}

pub fn move_to(pointer: Pointer) {
  claim reclaims_nothing()
  claim if old @press is some(before) {
    @press is some(after)
      and identical(after.start, before.start)
      and after.is_drag == before.has_strayed(pointer)
  }

  if @is_sliding_by_keys { return }
  if @press is some(held) {
    if held.start.id != pointer.id { return }
    if not held.is_drag and (pointer.pixel - held.start.pixel).length() > click_pixels {
      if @in_hand is :nothing { @in_hand = taken_up_at(held.start) }
      @press = Press { ..held, is_drag: true }
    }
  }

  @cursor = Cursor { stone: follow(pointer), target: pointer.target() }
}

pub fn release_at(pointer: Pointer) {
  // A drag never reclaims a rope.
  claim if old @press is some(press) and press.has_strayed(pointer) { reclaims_nothing() }

  if @press?.start.id != some(pointer.id) { return }
  move_to(pointer)
  match @in_hand {
    :nothing => if @press?.is_drag == false { reclaim_pointed() }
    :laying(_, rope) => if rope is some(stretched) { game.lay(stretched) }
    :sliding(slide, _) => game.slide(slide)
    :whistle => {
      // A drag that ends out of town has been thought better of.
      stone = stone_near(pointer.place)
      if (center_of(stone) - pointer.place).max_abs_component() <= 0.5 { blow(stone) }
    }
  }

  cancel()
  if pointer.is_touch { @cursor = none }
}

// The pointer has gone off the town, and takes the cursor with it.
pub fn move_away() {
  if @press is not none or @is_sliding_by_keys { return }
  cancel()
  @cursor = none
}

// What the arrows do.
pub fn step_cursor(dx: Int, dy: Int) {
  from = @stone_for_keys
  to = Stone { x: (from.x + dx).clamp(0, columns - 1), y: (from.y + dy).clamp(0, rows - 1) }
  @cursor = Cursor { stone: to, target: target_on(to) }
  match edit @in_hand {
    :laying(anchor, rope) => rope = stretch(anchor, to)
    :sliding(slide, grip) => pull(edit slide, grip, to.x, to.y)
    :nothing | :whistle => return
  }
}

// What Enter does.
pub fn act_at_cursor() {
  match @in_hand {
    :nothing => return tie_at(@stone_for_keys)
    :laying(_, rope) => if rope is some(stretched) { game.lay(stretched) }
    :sliding(slide, _) => game.slide(slide)
    :whistle => blow(@stone_for_keys)
  }

  cancel()
}

fn tie_at(anchor: Stone) {
  cancel()
  @in_hand = :laying(anchor, none)
  @cursor = Cursor { stone: anchor }
}

// What S does. Returns whether it took hold of a rope.
pub fn take_hold() -> Bool {
  if @in_hand is :sliding(_, _) | :whistle { return false }
  (rope, grip) = rope_at_cursor() else {
    game.notify(:nothing_to_slide)
    return false
  }

  cancel()
  @in_hand = :sliding(Slide { rope }, grip)
  true
}

// The rope that's lit up, or else one that the cursor's own stone is on, along with that stone.
fn rope_at_cursor() -> (Rope, Stone)? {
  stone = try @cursor_stone
  rope = @pointed_at else try rope_at(target_on(stone))
  (rope, stone)
}

pub fn toggle_whistle() {
  if not game.can_whistle { return }

  // The cursor may have been drawn to a post, and the whistle isn't.
  if @cursor?.target is some(target) { @cursor = Cursor { stone: stone_near(target.place) } }
  cancel()
  @in_hand = if @is_whistle_raised { :nothing } else { :whistle }
  game.clear_notice()
}

// If the stone is refused, the whistle stays raised.
fn blow(stone: Stone) {
  if game.blow(stone) { @in_hand = :nothing }
}

// What Delete or a click does. A cursor that has no target still points at its own stone.
pub fn reclaim_pointed() {
  if edit @cursor is some(shown) and shown.target is none { shown.target = target_on(shown.stone) }
  rope = @pointed_at else return game.notify(:nothing_to_reclaim)
  if @is_sliding { cancel() }
  game.reclaim(rope)
}

pub fn reclaim_all() {
  if @is_sliding { cancel() }
  game.reclaim_all()
}
