// A visit to the page, for tests that look at the picture. The lake always unfolds in the same way,
// so a twin that's stepped alongside the page's says where each thing ought to be drawn.
import shading { Vec2 }
import test_tabs { BoundingBox, BrowserTab, TestColor, css, open_blank_tab, wait }
import ./life/brush { Stroke }
import ./life/helpers { run_for }
import ./life/lake
import ./life/world { World }

// `middle` is the place in the middle of the window. The page is paused, except during `run`.
pub data Visit {
  tab: BrowserTab,
  twin: World,
  middle: Vec2 = lake.middle,
  pixels_per_pace: F32 = 0.5,
}

const frame = 200ms

// Frames are few, and only those that are looked at are drawn, since that's done in software.
pub fn Visit.new() -> Visit {
  tab = open_blank_tab()
  tab.add_gpu()
  tab.resize(800, 500)
  tab.set_frame_rate(5)
  tab.visit("/")
  tab.press("p")
  visit = Visit { tab, twin: World(1) }
  wait(frame)
  visit.draw()
  visit
}

// A paused page of any size, for tests that don't look at the picture.
pub fn open_paused(width: Int, height: Int, has_touch: Bool = false) -> BrowserTab {
  tab = open_blank_tab(browser: if has_touch { "phone" } else { "desktop" })
  tab.add_gpu()
  if has_touch { tab.add_touch_screen() }
  tab.resize(width, height)
  tab.set_frame_rate(5)
  tab.visit("/")
  tab.set_gpu_drawing(false)
  tab.press("p")
  wait(frame * 2)
  tab
}

pub fn Visit.draw(self) {
  @tab.set_gpu_drawing(true)
  wait(frame)
  @tab.set_gpu_drawing(false)
}

pub fn Visit.run(edit self, seconds: Int) {
  @tab.press("p")
  wait(1s * seconds)
  @tab.press("p")
  run_for(edit @twin, seconds)
}

// The same, at three times the speed.
pub fn Visit.hurry(edit self, seconds: Int) {
  @tab.click("Hurry time")
  @run(seconds / 3)
  @tab.click("Hurry time")
  run_for(edit @twin, seconds / 3 * 2)
}

pub fn Visit.point_at(self, place: Vec2) {
  (x, y) = @pixel_of(place)
  @tab.point_at(css("main > canvas"), x, y)
}

// The panel of pigment covers the southwest. To reach that, the window is made taller for a moment,
// which moves the panel below the lake and leaves the scale as it is.
pub fn Visit.click_at(self, place: Vec2) {
  (x, y) = @pixel_of(place)
  is_covered = @is_under_almanac(x, y)
  if is_covered { @resize_to(780) }
  @tab.point_at(css("main > canvas"), x, if is_covered { y + 140.0 } else { y })
  @tab.pointer_down()
  @tab.pointer_up()
  if is_covered { @resize_to(500) }
}

fn Visit.resize_to(self, height: Int) {
  @tab.resize(800, height)
  wait(frame)
}

pub fn Visit.is_under_almanac(self, x: F64, y: F64) -> Bool {
  around = BoundingBox { x: x - 1.0, y: y - 1.0, width: 2.0, height: 2.0 }
  @tab.bounding_box(css(".almanac")).overlaps(around)
}

pub fn Visit.touch(edit self, place: Vec2) {
  @click_at(place)
  _ = Stroke.begin(place, 56, edit @twin)
}

// Four touches make a bloom as thick as it can be.
pub fn Visit.paint(edit self, place: Vec2) {
  for _ in 0..4 { @touch(place) }
  wait(frame)
}

// Drags a place to the middle of the window, zooms all the way in, and draws a frame.
pub fn Visit.look_at(edit self, place: Vec2) {
  @tab.click("Look around")
  @zoom_to(4)
  way = place - @middle
  drags = (way.length() / 60).ceil()
  for _ in 0..drags.to_int_clamped() { @move_view(way / drags) }
  @zoom_to(16)
  @draw()
}

fn Visit.zoom_to(edit self, wanted: F32) {
  while @pixels_per_pace != wanted {
    @tab.click(if @pixels_per_pace < wanted { "Zoom in" } else { "Zoom out" })
    @pixels_per_pace *= if @pixels_per_pace < wanted { 2 } else { 0.5 }
  }
}

pub fn Visit.show_all(edit self) {
  @tab.click("Show all")
  (@middle, @pixels_per_pace) = (lake.middle, 0.5)
  @draw()
}

// The pointer goes by way of a corner, since a very short drag would count as a click.
fn Visit.move_view(edit self, way: Vec2) {
  @point_at(@middle)
  @tab.pointer_down()
  @point_at(@middle + 9)
  @point_at(@middle - way)
  @tab.pointer_up()
  @middle += way
}

pub fn Visit.color_at(self, place: Vec2) -> TestColor {
  (x, y) = @pixel_of(place)
  @tab.color_at(css("main > canvas"), x, y)
}

pub fn Visit.pixel_of(self, place: Vec2) -> (F64, F64) {
  offset = (place - @middle) * @pixels_per_pace
  (400.0 + F64(offset.x), 250.0 + F64(offset.y))
}

pub fn Visit.numbers_in(self, selector: Str) -> List<Int> { numbers_in(@tab, selector) }

pub fn numbers_in(tab: BrowserTab, selector: Str) -> List<Int> {
  tab.texts(css(selector))
    .join(" ")
    .replace(",", "")
    .split(' ')
    .list()
    .filter_map(word => word.to_int())
}

// Folds the panel of feeding grounds, or opens it. When it's open, it covers the northwest.
pub fn Visit.toggle_scoreboard(self) { @tab.click(css(".scoreboard summary")) }
