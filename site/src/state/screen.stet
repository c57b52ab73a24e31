// On a tall window, such as a phone's, the counter is turned to run up the screen.
pub var is_upright = is_tall()

fn is_tall() -> Bool {
  (width, height) = Window.size()
  width < height
}

task follow_window {
  loop {
    await Window.wait_for(["resize"])
    @is_upright = is_tall()
  }
}
