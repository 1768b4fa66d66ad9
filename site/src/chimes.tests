import test_tabs { open_tab }
import ./record { Record }
import ./visitor { open_match, pole }

data FakeSpeaker {}

FakeSpeaker is Speaker {
  fn sound(self, _notes: List<F64>) {}
}

fn heard() -> List<List<F64>> { Speaker.sound.calls.map(call => call.args.notes) }

test "a move is heard, unless the sound is off" with test_tabs, Speaker = FakeSpeaker {} {
  tab = open_match(Record { rival: :friend })
  tab.click("Sound on")
  pole(tab, "alba", "a3")
  expect heard().is_empty()
  tab.click("Sound off")
  pole(tab, "marco", "c4")
  expect heard() == [notes_of(:stroke), notes_of(:crossing)]
}
