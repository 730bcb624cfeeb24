import ./profiles

const usual = Criterion { threshold: 0.03, near_surface: :down_to(10) }
const from_top = Criterion { ..usual, near_surface: :top }

fn profile_of(lines: Str) -> Profile {
  profiles.stitch(lines.words().map(line => Sample.parse(line))) else panic("there are samples")
}

test "the first sample past the threshold counts, even if lighter water lies below it" {
  expect find(profile_of("10,20,35 20,19.95,35 30,19.8,35 40,20,35 50,15,35"), usual)
    == :found(Sample.parse("30,19.8,35"), Sample.parse("10,20,35"))
}

test "the warm skin above the near-surface sample is skipped" {
  profile = profile_of("-0.2,25,0 1,22,35 9,20,35 11,20,35 100,15,35")
  expect find(profile, usual) == :found(Sample.parse("100,15,35"), Sample.parse("9,20,35"))
  expect find(profile, Criterion { ..usual, near_surface: :down_to(1) })
    == :found(Sample.parse("9,20,35"), Sample.parse("1,22,35"))
}

test "a rise of exactly the threshold is enough" {
  profile = profile_of("0,20,35 100,20,35.1")
  rise = profile.bottom().density() - profile.top().density()
  expect find(profile, Criterion { ..usual, threshold: rise })
    == :found(profile.bottom(), profile.top())
  expect find(profile, Criterion { ..usual, threshold: rise + 0.0001 }) is :not_reached(_)
}

test "pressure alone doesn't end a mixed layer" {
  expect find(profile_of("5,10,35 100,10.01,35 500,10.06,35"), usual) is :not_reached(_)
}

test "no depth is made up for a cast that's too short, or that starts too deep" {
  expect find(profile_of("5,20,35"), usual) == :not_reached(Sample.parse("5,20,35"))
  expect find(profile_of("10.001,20,35 100,10,35"), usual) == :starts_too_deep
}

test "a reading in the air isn't the bottom of the layer, even if it's denser than the water" {
  expect find(profile_of("0.2,30,2 0.5,4,1.9 15,30,2 20,10,20"), usual)
    == :found(Sample.parse("20,10,20"), Sample.parse("0.2,30,2"))
}

test "a reading is in the air only if it's both under 1 dbar and under a salinity of 2" {
  water = each("1,20,1.9999", "0.999,20,2", "-0.5,20,35")
  expect find(profile_of(water), usual) == :not_reached(Sample.parse(water))
  expect find(profile_of("0.999,20,1.9999 20,20,35"), usual) == :only_air
}

test "the top is the shallowest sample, however deep that is" {
  first = each("-0.5,20,35", "2,20,35", "10.001,20,35", "11000,20,35")
  expect find(profile_of("12000,10,35 {first}"), from_top)
    == :found(Sample.parse("12000,10,35"), Sample.parse(first))
  expect find(profile_of(first), from_top) == :not_reached(Sample.parse(first))
}

test "a thin fresh layer is found from the top" {
  expect find(profile_of("2,18,33 4,18,33.01 6,18,33.1 10,18,35 50,16,35"), from_top)
    == :found(Sample.parse("6,18,33.1"), Sample.parse("2,18,33"))
}

test "the top is never a reading in the air" {
  air = "-0.3,22,0 0.999,22,1.9999"
  expect find(profile_of("{air} 15,18,35 30,18,35 60,14,35"), from_top)
    == :found(Sample.parse("60,14,35"), Sample.parse("15,18,35"))
  expect find(profile_of("{air} 15,18,35"), from_top) == :not_reached(Sample.parse("15,18,35"))
  expect find(profile_of(air), from_top) == :only_air
}

test "every pressure is read as a near-surface limit" (limit: Pressure) {
  expect NearSurface.read("{limit}") == :down_to(limit)
}

test "a gap is more than 5 dbar from the sample just above" {
  profile = profile_of("1,20,35 10,20,35 15,20,35 20.001,20,35")
  expect profile.samples.map(base => gap_top(profile, base)?.pressure) == [none, 1, none, 15]
}
