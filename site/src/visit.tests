// A visit to the page, for tests that compare it with the lake. The lake always unfolds in the same
// way, so a twin that's painted and stepped alongside the page's says what each figure ought to be,
// and where each thing ought to be drawn. A visit takes places on the lake, in paces, and finds
// their pixels as the view moves.
import shading { Vec2 }
import test_tabs { BrowserTab, TestColor, wait }
import ./life/helpers { dab, run_for }
import ./life/lake
import ./life/world { World }
import ./browsing { canvas, click_at, draw_frame, frame, open_page }

// The whole lake just fits a window of this size, where the panel of pigment covers its southwest.
const window_width = 800
const usual_height = 500
const widest_scale: F32 = window_width / lake.size.x

// A window this high shows the lake at the same scale, with room for that panel below it.
pub const clear_of_almanac = 780

// `middle` is the place in the middle of the window. The page is paused, except during `run`.
pub data Visit {
  tab: BrowserTab,
  twin: World,
  height: Int,
  middle: Vec2 = lake.middle,
  pixels_per_pace: F32 = widest_scale,
}

pub fn Visit.new(height: Int = usual_height) -> Visit {
  Visit { tab: open_page(window_width, height), twin: World(1), height }
}

pub fn Visit.run(edit self, seconds: Int) {
  @tab.press("p")
  wait(1s * seconds)
  @tab.press("p")
  run_for(edit @twin, seconds)
}

// The same, at three times the speed.
pub fn Visit.hurry(edit self, seconds: Int) {
  @tab.click("Hurry time")
  @run(seconds / 3)
  @tab.click("Hurry time")
  run_for(edit @twin, seconds / 3 * 2)
}

pub fn Visit.point_at(self, place: Vec2) {
  (x, y) = @pixel_of(place)
  @tab.point_at(canvas, x, y)
}

pub fn Visit.click_on(self, place: Vec2) {
  (x, y) = @pixel_of(place)
  click_at(@tab, x, y)
}

// Clicks with the brush, and paints the twin to match.
pub fn Visit.dab(edit self, place: Vec2) {
  @click_on(place)
  dab(edit @twin, place)
}

// Four dabs make a bloom as thick as it can be.
pub fn Visit.paint(edit self, place: Vec2) {
  for _ in 0..4 { @dab(place) }
  wait(frame)
}

// Drags a place to the middle of the window, zooms all the way in, and draws a frame.
pub fn Visit.look_at(edit self, place: Vec2) {
  @tab.click("Look around")
  @zoom_to(4)
  way = place - @middle
  drags = (way.length() / 60).ceil()
  for _ in 0..drags.to_int_clamped() { @move_view(way / drags) }
  @zoom_to(16)
  draw_frame(@tab)
}

fn Visit.zoom_to(edit self, wanted: F32) {
  while @pixels_per_pace != wanted {
    @tab.click(if @pixels_per_pace < wanted { "Zoom in" } else { "Zoom out" })
    @pixels_per_pace *= if @pixels_per_pace < wanted { 2 } else { 0.5 }
  }
}

pub fn Visit.show_all(edit self) {
  @tab.click("Show all")
  (@middle, @pixels_per_pace) = (lake.middle, widest_scale)
  draw_frame(@tab)
}

// The pointer goes by way of a corner, since a very short drag would count as a click.
fn Visit.move_view(edit self, way: Vec2) {
  @point_at(@middle)
  @tab.pointer_down()
  @point_at(@middle + 9)
  @point_at(@middle - way)
  @tab.pointer_up()
  @middle += way
}

pub fn Visit.color_at(self, place: Vec2) -> TestColor {
  (x, y) = @pixel_of(place)
  @tab.color_at(canvas, x, y)
}

pub fn Visit.pixel_of(self, place: Vec2) -> (F64, F64) {
  offset = (place - @middle) * @pixels_per_pace
  (window_width / 2.0 + F64(offset.x), F64(@height) / 2.0 + F64(offset.y))
}
