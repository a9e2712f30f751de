import test_tabs { BrowserTab, css, open_tab, wait }

with test_tabs

table Picture | selector: Str {
  overlook    | "#overlook"
  board       | "#board"
  sketch      | ".coral .sketch"
  portrait    | ".species li:first-child .portrait"
  filmstrip   | ".species li:first-child .filmstrip"
}

// Loads the page afresh, so that the canvas is a new one.
fn bring_up(tab: BrowserTab, picture: Picture) {
  tab.reload()
  tab.set_frame_rate(4)
  if picture != :overlook { tab.click("Begin Monday") }
  if picture is :portrait | :filmstrip { tab.click("Field guide") }
  if picture == :sketch {
    tab.click("Hurry")
    wait(1500ms)
  }

  wait(250ms)
}

// A canvas that has never been given a size is 300 pixels by 150.
fn size_in_pixels(tab: BrowserTab, canvas: Str) -> (F64, F64) {
  width = tab.attribute(canvas, "width")?.to_float() else 300.0
  height = tab.attribute(canvas, "height")?.to_float() else 150.0
  (width, height)
}

test "no picture is stretched or cut off, however many pixels wide the screen makes it" {
  set_time_limit(3m)
  picture = each(Picture.all)
  canvas = css(picture.selector)
  tab = open_tab("/")
  tab.resize(390, 800)
  bring_up(tab, picture)
  box = tab.bounding_box(canvas)

  // These include the widths at which a new canvas already has one of its sides right.
  for wanted in [150.0, 150.0 * box.width / box.height, 300.0, 301.0] {
    ratio = (wanted + 0.5) / box.width.round()
    tab.resize(390, 800, pixel_ratio: ratio)
    bring_up(tab, picture)
    (width, height) = size_in_pixels(tab, canvas)
    expect (width / ratio).is_near(box.width, 1.0 + 1.0 / ratio)
    expect (height / ratio).is_near(box.height, 1.0 + 1.0 / ratio)
  }
}
