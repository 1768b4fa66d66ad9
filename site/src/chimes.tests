import test_tabs { open_tab, wait }
import ./helpers { written_move }
import ./record { Record }
import ./visitor { chronicle, open_match, pole }

data FakeSpeaker { is_blocked: Bool = false }

FakeSpeaker is Speaker {
  fn is_allowed(self) -> Bool { not @is_blocked }
  fn sound(self, _notes: List<F64>) {}
}

fn heard() -> List<List<F64>> { Speaker.sound.calls.map(call => call.args.notes) }

test "a move is heard, unless the sound is off" with test_tabs, Speaker = FakeSpeaker {} {
  tab = open_match(Record { rival: :friend })
  tab.click("Sound on")
  pole(tab, "alba", "a3")
  expect heard().is_empty()
  tab.click("Sound off")
  pole(tab, "marco", "c4")
  expect heard() == [notes_of(:stroke), notes_of(:crossing)]
}

test "a tab that may not make a sound yet doesn't save up its notes"
    with test_tabs, Speaker = FakeSpeaker { is_blocked: true } {
  tab = open_match(Record { moves: [written_move("Alba a3")] })
  wait(3s)
  expect chronicle(tab).size == 2 and heard().is_empty()
}

test "turning the sound off is remembered" with test_tabs {
  tab = open_tab("/")
  tab.click("Sound on")
  tab.reload()
  expect tab.is_visible("Sound off")
}
