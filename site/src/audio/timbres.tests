import ../rules/sounds { PitchRange }

// The ranges meet at middle C, and at the C two octaves above it.
test "each source's noise is centered in the range where it masks" {
  source = each(Source.all)
  center = noise_of(source).center
  range: PitchRange = if center < 261.6 { :low } else if center < 1046.5 { :middle } else { :high }
  expect range == source.range
}

test "no other source has a visitor's tone" {
  visitor = each(Source.owl, Source.dog, Source.train)
  expect Source.all.filter(source => tone_of(source) == tone_of(visitor)) == [visitor]
}
