import test_tabs { BrowserTab, TestColor, becomes_true, css, open_blank_tab, open_tab, wait }

pub const board = "The town"

// Phones and tablets, upright and on their sides, and each side of the style sheet's two breaks.
pub const windows: List<(Int, Int)> = [
  (320, 568), (360, 640), (768, 1024), (480, 320), (568, 320), (667, 375), (800, 360), (832, 624),
  (833, 300), (1152, 700), (1153, 400),
]

pub fn begin_monday() -> BrowserTab {
  tab = open_tab("/")
  tab.set_frame_rate(4)
  tab.click("Begin Monday")
  tab
}

// Buttons are larger on a touch screen, so a narrow window alone doesn't stand for a phone.
pub fn open_on_phone(width: Int, height: Int) -> BrowserTab {
  tab = open_blank_tab()
  tab.add_touch_screen()
  tab.resize(width, height)
  tab.visit("/")
  tab.set_frame_rate(4)
  tab
}

// Where a place in the town is on the board, in pixels.
pub fn pixels(tab: BrowserTab, x: F64, y: F64) -> (F64, F64) {
  scale = tab.bounding_box(board).width / 48.0
  ((x + 0.5) * scale, (y + 0.5) * scale)
}

pub fn point_at(tab: BrowserTab, x: F64, y: F64) {
  (across, down) = pixels(tab, x, y)
  tab.point_at(board, across, down)
}

pub fn drag(tab: BrowserTab, x: F64, y: F64, to_x: F64, to_y: F64) {
  point_at(tab, x, y)
  tab.pointer_down()
  point_at(tab, to_x, to_y)
  tab.pointer_up()
}

pub fn tap_at(tab: BrowserTab, x: F64, y: F64) {
  (across, down) = pixels(tab, x, y)
  tab.finger_down(board, across, down)
  tab.finger_up()
}

pub fn click_at(tab: BrowserTab, x: F64, y: F64) { drag(tab, x, y, x, y) }

// The color at a place in the town, once the next frame has been drawn.
pub fn color_at(tab: BrowserTab, x: F64, y: F64) -> TestColor {
  wait(250ms)
  (across, down) = pixels(tab, x, y)
  tab.color_at(board, across, down)
}

pub fn text_of(tab: BrowserTab, selector: Str) -> Text { tab.texts(css(selector)).join(" | ") }

// The tally carries the day's "data-seed" and "data-tick".
pub fn tally_number(tab: BrowserTab, name: Str) -> Int {
  tab.attribute(css(".tally"), name)?.to_int() else panic("the tally has no {name}")
}

// Hurries through what's left of the day.
pub fn wait_for_dusk(tab: BrowserTab) {
  tab.click("Hurry")
  expect becomes_true(40s, () => tab.count(css(".report")) == 1)
}
