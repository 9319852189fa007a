// The shape of the window. style.css asks the same question to lay out the page.
const portrait = "(orientation: portrait)"

pub var is_upright = Window.matches_media(portrait)

task follow_the_window {
  loop {
    await Window.wait_for(["resize"])
    @is_upright = Window.matches_media(portrait)
  }
}
