import ./casts { cast_of, part }

test "parts are stitched by number, however they came" {
  first = part(1, 2, "5,20,35\n10,19,35\n")
  second = part(2, 2, "10,18,35\n15,17,35\n")
  stitched = profile(cast_of([second, first, second]))
  expect stitched.samples.map(sample => sample.temperature.to_int(:down)) == [20, 19, 17]
}

test "a whole cast is still held if its samples can't be used" {
  with_fill = cast_of([part(1, 2), part(2, 2, "6,20,35\n7,-999,35\n")])
  expect profile(with_fill) fails :bad_sample(2, 2, :bad_temperature)
  expect profile(cast_of([part(1, 1, "")])) fails :no_samples
}
