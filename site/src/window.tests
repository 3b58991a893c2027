// The windows that the page tests try, and where things are in them.
import test_tabs { BoundingBox, BrowserTab, css }

// These run from the smallest windows that the game is made for to very tall and very wide ones.
pub const windows: List<(Int, Int)> = [
  (260, 443), (260, 700), (290, 490), (312, 531), (479, 443), (480, 443),
  (320, 568), (320, 900), (360, 640), (375, 553), (390, 700), (768, 1024),
  (568, 280), (568, 320), (600, 280), (640, 300), (740, 360), (844, 340), (844, 390), (1024, 480),
  (1280, 800), (2000, 500),
]

pub fn is_inside(inner: BoundingBox, outer: BoundingBox) -> Bool {
  outer.x <= inner.x
    and outer.y <= inner.y
    and inner.x + inner.width <= outer.x + outer.width
    and inner.y + inner.height <= outer.y + outer.height
}

pub fn middle_x(box: BoundingBox) -> F64 { box.x + box.width / 2.0 }

// The part of the window that a span's share of the picture takes up.
pub fn span_box(tab: BrowserTab, at: Int) -> BoundingBox {
  span_within(tab.bounding_box(css("canvas")), at)
}

// The middle of a span in a tab that hasn't been resized, whose picture is 1,280 pixels wide.
pub fn span_x(at: Int) -> F64 {
  middle_x(span_within(BoundingBox { x: 0, y: 0, width: 1280, height: 0 }, at))
}

// The five spans share all but 2% at each side. This is written apart from stage.stet, to check it.
fn span_within(canvas: BoundingBox, at: Int) -> BoundingBox {
  width = canvas.width * 0.96 / 5.0
  BoundingBox { ..canvas, x: canvas.x + canvas.width * 0.02 + width * F64(at), width }
}
