import ../rules/fixtures { option_with, year_of }

test "each library is drawn once, in its source's zone and above that housing" {
  sources = [each(Source.all), each(Source.all)]
  drawn = explode(option_with(sources[0], sources[1]), year_of([]).libraries)
  expect drawn.parts.map(part => part.library.name) == ["Toolkit", "Codec"]
  for index, part in drawn.parts {
    zone = drawn.zones[Int(sources[index])]
    expect zone.top < part.y < zone.housing_y < zone.bottom
  }

  // Drawings that stand side by side are the same height.
  expect drawn.height == 448
}
