// Where each piece of an exploded drawing goes. From the top, there's the lid and the application,
// and then each source's libraries, which hover over the housing that they drop into.
import ../rules/packaging { Option, Source }
import ../rules/scenario { Library }

pub const width = 360
pub const axis = 100
pub const lid_y = 32
pub const application_y = 80

const first_part_top = 112
const part_room = 44

// `number` is the one in the part's balloon, and is the same in every drawing.
pub data Part { library: Library, number: Int, source: Source, y: Int }

// The band of the drawing that belongs to one source.
pub data Zone { key source: Source, top: Int, bottom: Int, housing_y: Int, is_used: Bool }

pub data Stack { parts: List<Part>, zones: List<Zone>, height: Int }

// The room that a housing needs above and below its middle.
table housing_room(source: Source) -> (Int, Int) {
  :bundled => (39, 51)
  :runtime => (35, 35)
  :system  => (45, 43)
}

pub fn explode(option: Option, libraries: [Library]) -> Stack {
  var parts = List<Part>(), zones = List<Zone>(), y = first_part_top
  for source in Source.all {
    for index, library in libraries {
      if option.source(library.id) != source { continue }
      parts.push(Part { library, number: index + 1, source, y: y + part_room / 2 })
      y += part_room
    }

    (above, below) = housing_room(source)
    zones.push(Zone {
      source,
      top: zones.last()?.bottom else 0,
      bottom: y + above + below,
      housing_y: y + above,
      is_used: source != :runtime or parts.any(part => part.source == source),
    })

    y += above + below
  }

  // A part that keeps its place in the markup can slide, and keeps the focus.
  Stack { parts: parts.sorted_by(part => part.number), zones, height: y }
}

// A larger library is a thicker part, up to what there's room for.
pub fn Part.thickness(self) -> F64 { min(2.0 + 1.5 * F64(@library.size).sqrt(), 12.0) }

pub fn Stack.source_at(self, y: F64) -> Source? {
  @zones.first_where(zone => F64(zone.top) <= y < F64(zone.bottom))?.source
}
