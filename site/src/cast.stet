// The two houses, their eight guests, and the eight masks that go round among them.
import json { Json }

pub table House | title: Str {
  sun           | "Sun"
  moon          | "Moon"
}

pub fn House.rival(self) -> House {
  claim result != self

  if self == :sun { :moon } else { :sun }
}

// A guest's house is that of the face, so it never changes.
pub table Guest | title: Str | house: House {
  alba          | "Alba"     | :sun
  bruno         | "Bruno"    | :sun
  chiara        | "Chiara"   | :sun
  dario         | "Dario"    | :sun
  livia         | "Livia"    | :moon
  marco         | "Marco"    | :moon
  nives         | "Nives"    | :moon
  orso          | "Orso"     | :moon
}

// A mask's figure decides how its wearer may move.
pub table Figure | title: Str {
  lion           | "Lion"
  fox            | "Fox"
  jester         | "Jester"
  heron          | "Heron"
}

// A mask's house commands whoever wears it.
pub table Mask | house: House | figure: Figure {
  sun_lion     | :sun         | :lion
  sun_fox      | :sun         | :fox
  sun_jester   | :sun         | :jester
  sun_heron    | :sun         | :heron
  moon_lion    | :moon        | :lion
  moon_fox     | :moon        | :fox
  moon_jester  | :moon        | :jester
  moon_heron   | :moon        | :heron
}

pub fn Mask.title(self) -> Text { "{@house.title} {@figure.title}" }

pub House is Json
pub Guest is Json
