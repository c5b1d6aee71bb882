test "the tail, the legs and the spout change at different times" {
  parts = [Part.tail, :legs, :spout]
  expect parts.map(part => part.progress(3500)) == [500, 0, 0]
  expect parts.map(part => part.progress(9000)) == [1000, 500, 0]
  expect parts.map(part => part.progress(17_000)) == [1000, 1000, 500]
}
