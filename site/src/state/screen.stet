var size = Window.size()

pub live width = @size.0

// On a tall window, such as a phone's, the counter is turned to run up the screen.
pub live is_upright = @size.0 < @size.1

task follow_window {
  loop {
    await Window.wait_for(["resize"])
    @size = Window.size()
  }
}
