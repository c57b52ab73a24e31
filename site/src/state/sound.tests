import test_tabs { open_tab, wait }
import ../helpers { open_ticket, skim }

type Silence {}

Silence is Speaker {
  fn play(self, _tones: List<Tone>) {}
}

with test_tabs, Speaker = Silence {}

fn first_notes() -> List<F64> { Speaker.play.calls.map(call => call.args.tones[0].hertz) }

test "a plate clinks on the back edge and smashes on the floor, unless the sound is off" {
  tab = open_tab("/")
  for _ in 0..2 {
    skim(tab, -150, 80, 0)
    wait(2s)
    tab.click("Start over")
    skim(tab, -90, 50, 0)
    wait(2s)
    expect first_notes() == [120.0, 1480.0]
    tab.click("Start over")
    tab.click("Sound")
  }
}

test "the bell rings once for an order" {
  tab = open_ticket("Old trick")
  tab.click("Whip towel")
  wait(5s)
  expect first_notes() == [1760.0]
}
