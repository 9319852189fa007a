import test_tabs { BrowserTab, css }

// Where the caps on the table are drawn, such as "60 600", from the oldest to the newest.
pub fn cap_places(tab: BrowserTab) -> List<Text> {
  List.filled_by(tab.count(css(".caps .cap")), i => {
    transform = tab.attribute(css(".caps .cap:nth-child({i + 1})"), "transform") else ""
    transform.replace("translate(", "").replace(")", "")
  })
}

// Presses on the table and drags by so many of the table's millimeters, without letting go.
pub fn pull(tab: BrowserTab, x: F64, y: F64) {
  box = tab.bounding_box(css(".stage"))
  scale = min(box.width / 2380.0, box.height / 1310.0)
  tab.point_at(css(".stage"), 300.0, 250.0)
  tab.pointer_down()
  tab.point_at(css(".stage"), 300.0 + x * scale, 250.0 + y * scale)
}

pub const opening: List<Text> = ["60 600", "1940 600"]
