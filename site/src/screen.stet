// The window's shape, and its scrolling.

// style.css asks the same question to lay out the page.
const portrait = "(orientation: portrait)"

pub var is_upright = Window.matches_media(portrait)

task follow_the_window {
  loop {
    await Window.wait_for(["resize"])
    @is_upright = Window.matches_media(portrait)
  }
}

// Goes back to the top of the page, and then only as far down as this element needs.
pub fn scroll_from_top_to(id: Str) {
  Window.scroll("html", 0, 0)
  Window.scroll_into_view(id)
}
