import ./fixtures { codec, toolkit, year_of }

test "a sketch spreads its events over the year, and keeps the time away" {
  var sketched = year_of([(3, :release), (40, :away(5))])
  sketch(edit sketched, 1, 3, 2)
  expect sketched.events.map(event => event.day) == [40, 182, 60, 182, 304, 91, 273]
  expect sketched.events.map(event => event.what) == [
    :away(5),
    :release,
    :fix(toolkit),
    :fix(codec),
    :fix(toolkit),
    :upgrade(Upgrade { changed: [toolkit], renews_runtime: false }),
    :upgrade(Upgrade { changed: [codec], renews_runtime: true }),
  ]
}
