// A description is a few clues, as in "450 m north-east of Clock Tower; 200 m west of Well (East)".
import ./bearings { Bearing }
import ./names { Mention }

pub data Clue { bearing: Bearing, mention: Mention }

pub fn Clue.text(self) -> Text {
  match @bearing {
    :at => "at {@mention.text()}"
    :away(distance, direction) => "{distance} m {direction.word} of {@mention.text()}"
  }
}
