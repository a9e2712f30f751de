// What the page tests share. They open the page, act on it, and read it back.
import test_tabs {
  BoundingBox, BrowserTab, TestColor, becomes_true, css, open_blank_tab, open_tab, wait,
}
import ./draw/camera { Camera }
import ./draw/flatland { town_camera }
import ./rules/day { Day }
import ./rules/fixtures { run_until }
import ./rules/geometry { Point, Point3, center_of, point, point3 }
import ./rules/rope { Rope }
import ./rules/week { Weekday }

pub const board = "The town"
pub const overlook = "The town from above"

// Phones and tablets, upright and on their sides, and each side of the style sheet's two breaks.
pub const windows: List<(Int, Int)> = [
  (320, 568), (360, 640), (768, 1024), (480, 320), (568, 320), (667, 375), (800, 360), (832, 624),
  (833, 300), (1152, 700), (1153, 400),
]

// Opening the page

// Every frame has to be drawn, so a test asks for few.
pub fn open_page() -> BrowserTab {
  tab = open_tab("/")
  tab.set_frame_rate(4)
  tab
}

// Buttons are larger on a touch screen, so a narrow window alone doesn't stand for a phone.
pub fn open_on_phone(width: Int, height: Int) -> BrowserTab {
  tab = open_blank_tab()
  tab.add_touch_screen()
  tab.resize(width, height)
  tab.visit("/")
  tab.set_frame_rate(4)
  tab
}

pub fn open_with_saved(progress: Str) -> BrowserTab {
  tab = open_tab("/")
  tab.store(:local, "progress", progress)
  tab.reload()
  tab.set_frame_rate(4)
  tab
}

pub fn begin_monday() -> BrowserTab {
  tab = open_page()
  tab.click("Begin Monday")
  tab
}

// Begins a day, pauses it at this time of day, and lays these ropes. At dawn nobody is out of doors
// yet, so nothing but rope is drawn on the squares.
pub fn paused_day(
  ropes: [Rope] = [],
  weekday: Weekday = :monday,
  at: Duration = 0s,
  in_tab: BrowserTab? = none,
) -> BrowserTab {
  tab = in_tab else open_page()
  tab.click(css("#{weekday.name}"))
  if at > 0s {
    tab.click("Hurry")
    wait(at / 3)
    tab.click("Hurry")
  }

  tab.click("Pause")
  lay(tab, ropes)
  tab
}

// Acting on it

// In pixels, where the whole town is this wide.
pub fn stone_width(town_width: F64) -> F64 { town_width / 48.0 }

pub fn scale_of(tab: BrowserTab) -> F64 { stone_width(tab.bounding_box(board).width) }

// Where a place in the town is on the board, in pixels.
pub fn pixels(tab: BrowserTab, x: F64, y: F64) -> (F64, F64) {
  pixel = pixel_of(point(x, y), scale_of(tab))
  (pixel.x, pixel.y)
}

pub fn pixel_of(place: Point, scale: F64) -> Point { (place + point(0.5, 0.5)) * scale }

pub fn point_at(tab: BrowserTab, x: F64, y: F64) {
  (across, down) = pixels(tab, x, y)
  tab.point_at(board, across, down)
}

// A drag that leaves the mouse's button down.
pub fn hold(tab: BrowserTab, x: F64, y: F64, to_x: F64, to_y: F64) {
  point_at(tab, x, y)
  tab.pointer_down()
  point_at(tab, to_x, to_y)
}

pub fn drag(tab: BrowserTab, x: F64, y: F64, to_x: F64, to_y: F64) {
  hold(tab, x, y, to_x, to_y)
  tab.pointer_up()
}

pub fn click_at(tab: BrowserTab, x: F64, y: F64) { drag(tab, x, y, x, y) }

// A drag that leaves the finger down.
pub fn swipe(tab: BrowserTab, x: F64, y: F64, to_x: F64, to_y: F64) {
  (from, to) = (pixels(tab, x, y), pixels(tab, to_x, to_y))
  tab.finger_down(board, from.0, from.1)
  tab.finger_move(board, to.0, to.1)
}

pub fn tap_at(tab: BrowserTab, x: F64, y: F64) {
  (across, down) = pixels(tab, x, y)
  tab.finger_down(board, across, down)
  tab.finger_up()
}

pub fn lay(tab: BrowserTab, ropes: [Rope]) {
  for laid in ropes {
    (from, to) = (center_of(laid.from), center_of(laid.to))
    drag(tab, from.x, from.y, to.x, to.y)
  }
}

// Hurries through what's left of the day.
pub fn wait_for_dusk(tab: BrowserTab) {
  tab.click("Hurry")
  expect becomes_true(40s, () => tab.count(css(".report")) == 1)
}

// Reading its text and its layout

pub fn text_of(tab: BrowserTab, selector: Str) -> Text { tab.texts(css(selector)).join(" | ") }

pub fn spare(tab: BrowserTab) -> Text { text_of(tab, "#spare") }

pub fn is_raised(tab: BrowserTab) -> Bool {
  tab.attribute(css("#whistle"), "aria-pressed") == "true"
}

pub fn was_blown(tab: BrowserTab) -> Bool {
  not is_raised(tab) and text_of(tab, "#whistle") == "Whistle 4"
}

fn tally_number(tab: BrowserTab, name: Str) -> Int {
  tab.attribute(css(".tally"), name)?.to_int() else panic("the tally has no {name}")
}

pub fn tick_of(tab: BrowserTab) -> Int { tally_number(tab, "data-tick") }

// The day that the page is playing, as it was at dawn.
pub fn dawn_of(tab: BrowserTab, weekday: Weekday) -> Day {
  Day(weekday, tally_number(tab, "data-seed"))
}

// The page's Monday so far, if the warden has done nothing, and where each walker is drawn. The
// picture is a tick behind the rules, so someone who has only just come out has no place.
pub fn monday_as_drawn(tab: BrowserTab) -> (Day, List<Point?>) {
  var day = dawn_of(tab, :monday)
  run_until(edit day, tick_of(tab) - 1)
  places = day.crowd.citizens.map(citizen => citizen.walk()?.position())
  day.advance()
  (day, places)
}

pub fn is_in_window(box: BoundingBox, width: Int, height: Int) -> Bool {
  0.0 <= box.x <= F64(width) - box.width and 0.0 <= box.y <= F64(height) - box.height
}

// Reading its pictures

pub const red = TestColor { r: 0xc2, g: 0x27, b: 0x1d, a: 255 }
pub const blue = TestColor { r: 0x16, g: 0x50, b: 0xdc, a: 255 }
const post = TestColor { r: 0xfb, g: 0xf6, b: 0xe8, a: 255 }

// The board, which can be read in many places while no time passes.
pub type TownPicture { tab: BrowserTab, scale: F64 }

// This waits for the next frame.
pub fn town_of(tab: BrowserTab) -> TownPicture {
  wait(250ms)
  TownPicture { tab, scale: scale_of(tab) }
}

pub fn TownPicture.color_at(self, place: Point) -> TestColor {
  pixel = pixel_of(place, @scale)
  @tab.color_at(board, pixel.x, pixel.y)
}

// This looks a little way from the middle, where the cursor tends to be. A rope may be hemp or
// white, but either way it has dark edges.
pub fn TownPicture.has_rope(self, laid: Rope) -> Bool {
  (from, to) = (center_of(laid.from), center_of(laid.to))
  List.filled_by(9, i => 0.1 + 0.02 * F64(i)).any(aside => {
    p = from.mix(to, 0.3) + (to - from).perpendicular() * (aside / (to - from).length())
    @color_at(p).g < 170
  })
}

// One place in the next frame.
pub fn color_at(tab: BrowserTab, x: F64, y: F64) -> TestColor { town_of(tab).color_at(point(x, y)) }

// Hemp is the only thing on the squares that has much more red than blue.
pub fn has_rope_at(tab: BrowserTab, x: F64, y: F64) -> Bool {
  color = color_at(tab, x, y)
  color.r - color.b > 70
}

// Whether the town has just these ropes. A preview's posts are fainter, and don't count.
pub fn has_just(tab: BrowserTab, ropes: [Rope]) -> Bool {
  town = town_of(tab)
  spare(tab) == "{8 - ropes.size} of 8 ropes" and ropes.all(laid => {
    [laid.from, laid.to].all(end => town.color_at(center_of(end)) == post) and town.has_rope(laid)
  })
}

// The picture at dusk, once it has tilted all the way, and before anyone has turned it.
pub type ReplayPicture { tab: BrowserTab, camera: Camera }

// This stops the replay at the tick, and waits for the next frame.
pub fn replay_at(tab: BrowserTab, tick: Int) -> ReplayPicture {
  tab.type("Time of day", "{tick}")
  wait(250ms)

  // These are where draw/spaceland.stet brings the view to rest. They're written out, and not taken
  // from there, so that a test fails if it comes to rest anywhere else.
  camera = town_camera(tab.bounding_box(overlook).width, zoom: 0.85, tilt: 1.04, turn: -0.3)
  ReplayPicture { tab, camera }
}

pub fn ReplayPicture.pixel_of(self, place: Point3) -> Point { @camera.project(place) }

pub fn ReplayPicture.color_at(self, place: Point3) -> TestColor {
  pixel = @pixel_of(place)
  @tab.color_at(overlook, pixel.x, pixel.y)
}

pub fn ReplayPicture.has_rope_at(self, x: F64, y: F64) -> Bool {
  @color_at(point3(x, y, 0.0)).b < 130
}
