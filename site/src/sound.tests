import test_tabs { wait }
import ./player { dance_through, draw, open_game }

with test_tabs, Speakers = Silence {}

type Silence {}

Silence is Speakers {
  fn play(self, _voice: Voice, _pitch: Int, _delay: F64) {}
}

fn heard(voice: Voice) -> List<Int> {
  Speakers.play.calls.filter(call => call.args.voice == voice).map(call => call.args.pitch)
}

test "two turns of the couple are two bars of the tune, and then the last chord" {
  tab = open_game()
  draw(tab, [(12.1, 5.5)])
  tab.click("Dance")
  wait(1s)
  expect heard(:bass) == [48]
  wait(3s)
  expect heard(:bass) == [48, 43, 48]
  expect heard(:bell)[..4] == [76, 79, 84, 79]
}

test "the sound stays off, even after a reload" {
  tab = open_game()
  tab.click("Sound is on")
  tab.reload()
  dance_through(tab, [(12.1, 5.5)])
  expect Speakers.play.calls.is_empty()
  tab.click("Sound is off")
  tab.click("Watch again")
  wait(500ms)
  expect heard(:bass) == [48]
}
