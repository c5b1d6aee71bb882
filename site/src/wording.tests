test "only four or more stages in a row become a range" {
  expect stages([7]) == "stage 7"
  expect stages([4, 5, 6]) == "stages 4, 5 and 6"
  expect stages([4, 5, 6, 7]) == "stages 4 to 7"
  expect stages([2, 4, 6, 8]) == "stages 2, 4, 6 and 8"
  expect stages([1, 2, 3, 4, 6, 7, 8, 9]) == "stages 1 to 4 and 6 to 9"
  expect stages([1, 3, 4, 5, 6, 7, 9, 10, 11, 17, 18, 19, 20])
    == "stages 1, 3 to 7, 9, 10, 11 and 17 to 20"
}

test "a list of stages reads back as just those stages" (left_out: List<Stage>) {
  listed = List.filled_by(21, stage => Stage(stage)).filter(stage => not left_out.has(stage))
  if listed.is_empty() { return }

  var read_back = List<Stage>()
  for item in (stages(listed).cut(' ').1 else "").replace(" and ", ", ").split_text(", ") {
    (from, to) = item.cut_text(" to ")
    first = from.to_int() else panic("{item} has no first stage")
    last = (to else from).to_int() else panic("{item} has no last stage")
    for stage in first..=last { read_back.push(Stage(stage)) }
  }

  expect read_back == listed
}
