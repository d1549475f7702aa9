import ./fixtures { codec, option_with, toolkit, year_of }

test "a package holds the application and only its bundled libraries" {
  scenario = year_of([])
  var option = option_with(:runtime, :system)
  expect option.package_size(scenario) == 10
  option.move(codec, :bundled)
  expect option.package_size(scenario) == 25
  option.move(toolkit, :bundled)
  expect option.package_size(scenario) == 65
}
