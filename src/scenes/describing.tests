// Describing a point from a landmark that the driver knows.
import server/scenarios
import ./client { ask, dispatcher, only_area, outcome, send, with_server, with_town }

with scenarios

const far_stadium = "landmark Stadium (East); 27.7000,85.3305; 4"
const tea_stall = "landmark Tea Stall (Ward 3); 27.7040,85.3030; 1"

// Returns the description that a dispatcher is given, or the outcome if it's refused.
fn described(arguments: Str) -> Text {
  outcome("describe {arguments}", token: dispatcher).trim_prefix("ok\n")
}

test "a description starts from the landmark that's named, and leads back" {
  with_town([far_stadium, tea_stall], () => {
    from_stadium = "2700 m west of Stadium; 450 m north-east of Clock Tower; north side of Bagmati"
    expect send("t1 {dispatcher} describe 27.7030,85.3030; from Stadium")
      == "t1 ok\n{from_stadium}\n"
    expect only_area(from_stadium, from_stadium).has(27.703, 85.303)

    usual = "450 m north-east of Clock Tower; 100 m south of Tea Stall; north side of Bagmati"
    expect described("27.7030,85.3030; from Clock Tower") == usual
    expect described("27.7030,85.3030") == usual
    expect described("27.7030,85.3030;FROM tea stall ward 3")
      == "100 m south of Tea Stall; north side of Bagmati"
  })
}

test "the point may be at the landmark that's named, or at the second" {
  with_town([far_stadium, tea_stall], () => {
    expect described("27.7001,85.3000; from Clock Tower") == "at Clock Tower; south side of Bagmati"
    expect described("27.7001,85.3000; from Stadium (East)")
      == "3000 m west of Stadium; at Clock Tower; south side of Bagmati"
  })
}

test "a named landmark that's over 5 km away is refused, whether or not others are near" {
  with_town([far_stadium, tea_stall], () => {
    expect described("27.7449,85.3000; from Clock Tower") == "5000 m north of Clock Tower"
    expect described("27.7451,85.3000; from Clock Tower") == "error unfit_landmark"
    expect described("27.7451,85.3000") == "4600 m north of Tea Stall"
    expect described("10,10; from Clock Tower") == "error unfit_landmark"
    expect ask("describe 10,10; from Clock Tower")
      .ends_with("name another landmark or leave it out")
  })
}

test "what follows the point has to be from and the name of a landmark" {
  with_town([far_stadium, tea_stall], () => {
    for (ending, code) in [
      ("from Nowhere", "unknown_name"),
      ("from Stadium (West)", "unknown_name"),
      ("from Bagmati", "wrong_kind"),
      ("from Stadium (East", "bad_name"),
      ("from (East)", "bad_name"),
      ("Stadium", "bad_request"),
      ("from", "bad_request"),
      ("from  ", "bad_request"),
      ("fromStadium", "bad_request"),
      ("", "bad_request"),
      ("from Stadium;", "bad_request"),
      ("from Stadium; from Clock Tower", "bad_request"),
    ] {
      expect described("27.7030,85.3030; {ending}") == "error {code}"
    }

    long = "x".repeat(161)
    for name in [long, "{long} (East)", "Stadium ({long})"] {
      expect described("27.7030,85.3030; from {name}") == "error name_too_long"
    }

    expect described("10,10; from Nowhere") == "error unknown_name"
    expect described("nowhere; from Stadium (East") == "error bad_point"
    expect described("nowhere; Stadium") == "error bad_request"
  })
}

test "the advice for a river after from, or for a between and two more clues, says what's wrong" {
  with_server(() => {
    expect ask("river Dash (A); 1,1 1,1 1,1.01") == "ok"
    expect ask("landmark Hut (A); 1,1; 1") == "ok"
    expect ask("landmark Well (A); 1,1.001; 1") == "ok"
    expect ask(
      each("describe 1,1; from Dash", "locate near Dash", "locate at Hut; east side of Well")
    ) == "error wrong_kind: name a landmark after from or in a clue, and a river only for its side"
    expect ask("locate between Hut and Well; near Hut; north side of Dash")
      == "error too_many_clues: a description may have three clues, and between counts as two"
  })
}

test "a shared name means the nearest landmark that it fits" {
  with_town([far_stadium, tea_stall], () => {
    expect ask("landmark Blue School (Airport Road); 27.6900,85.3400; 3") == "ok"
    expect ask("landmark Blue School (Riverside); 27.7030,85.3070; 1") == "ok"
    expect described("27.7030,85.3030; from Blue School")
      == "400 m west of Blue School (Riverside); 100 m south of Tea Stall; north side of Bagmati"
    expect described("27.7030,85.3030; from Blue School Airport Road")
      == "3900 m west of Blue School (Airport Road); 450 m north-east of Clock Tower; north side of Bagmati"
  })
}

test "of two namesakes that are as near, the oldest is meant, and never a river" {
  with_town([far_stadium, tea_stall], () => {
    expect ask("river Tap (C); 28.0001,85.2900 28.0001,85.3100") == "ok"
    expect ask("landmark Tap (B); 28.0000,85.3000; 1") == "ok"
    expect ask("landmark Tap (A); 28.0000,85.3000; 5") == "ok"
    expect described("28.0001,85.3000; from Tap") == "at Tap (B)"
  })
}

// Both are 111.2 m away. README.md gives this as a limit.
test "rounding can let a namesake win over an older one that's just as near" {
  with_server(() => {
    expect ask("landmark Tap (North); 27.701,85.3; 3") == "ok"
    expect ask("landmark Tap (South); 27.699,85.3; 3") == "ok"
    expect described("27.7,85.3; from Tap")
      == "100 m north of Tap (South); 100 m south of Tap (North)"
  })
}

test "a destroyed landmark isn't offered even if it's asked for, until it's standing again" {
  with_town([far_stadium, tea_stall], () => {
    expect ask("destroyed Stadium") == "ok report 1"
    expect described("27.7030,85.3030; from Stadium") == "error unfit_landmark"
    expect ask("standing Stadium; 1") == "ok"
    expect described("27.7030,85.3030; from Stadium").starts_with("2700 m west of Stadium; ")
  })
}
