// Every way to turn a request down. A case's name is its code in the reply.

pub table Refusal | advice: Str {
  denied          | "unknown token"
  read_only       | "only a mapper can change the map"
  bad_command     | "use describe, locate, show, landmark, river, destroyed or standing"
  bad_request     | "that command takes other parts"
  bad_point       | "write a point as 27.7045,85.3077, between 85 south and 85 north"
  bad_name        | "a name needs a letter or a digit, and can't hold ; ( ) [ ] or control codes"
  name_too_long   | "a name may take 160 bytes, and a qualifier 120"
  bad_prominence  | "prominence goes from 1 to 5"
  bad_river       | "a river needs 2 to 1000 points, and may be 100 km long"
  bad_clue        | "write a clue as 400 m north-east of NAME, 400 m from NAME, either of those after about, north-east of NAME, at NAME, near NAME, between NAME and NAME, or north side of RIVER, up to 10000 m"
  too_many_clues  | "a description may have three clues, and between counts as two"
  needs_landmark  | "a river alone can't place a point, so add a landmark"
  wrong_kind      | "name a landmark after from or in a clue, and a river only for its side"
  contradiction   | "no place fits all of those clues, so ask for them again"
  unfit_side      | "the landmarks agree, but that side doesn't fit the river as it's drawn, so check it or leave it out"
  needs_qualifier | "add a qualifier, as in Clock Tower (Old Town)"
  unknown_name    | "nothing on the map has that name"
  ambiguous       | "that name is shared, so add its qualifier"
  nothing_nearby  | "no standing landmark is within 5 km"
  unfit_landmark  | "no standing landmark of that name is within 5 km, so name another landmark or leave it out"
  stale           | "that isn't the number of the latest report"
  taken           | "something else has that name and qualifier"
  full            | "the map is full"
  not_saved       | "the change may not have been saved, so send it again"
}
