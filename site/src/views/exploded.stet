// An option's exploded drawing, in which a library can be dragged from one source to another.
import page
import extra/sortable/dragging
import ../drawing/solids { Shape }
import ../drawing/stack { Stack, Zone }
import ../rules/packaging { Option, Source }
import ./part_menu { PartMenu }
import ./shown

// Where the leader lines end and the callouts begin.
const callout_x = 200

// A library that's being dragged. It has no target while the pointer is outside the drawing.
data Dragged { library: Int, y: Int, target: Source? }

pub view Exploded(option: Option) {
  var dragged: Dragged? = none
  live drawn = stack.explode(option, shown.scenario.libraries)
  live drag = dragging.drag<Int>(
    on.lift: follow(value),
    on.follow: if @dragged?.library is some(library) { follow(library) },
    on.drop: put_down(),
    on.cancel: @dragged = none,
  )

  task cancel_at_escape {
    run while @drag.is_lifted

    await Window.wait_for_key("Escape")
    @dragged = none
    @drag.stop()
  }

  fn follow(library: Int) {
    box = page.rect("#drawing-{option.letter.name}") else return
    y = (@drag.pointer.y - box.y) * F64(stack.width) / box.width
    target = if box.x <= @drag.pointer.x <= box.x + box.width { @drawn.source_at(y) } else { none }
    @dragged = Dragged { library, y: y.to_int_clamped(0, @drawn.height), target }
  }

  fn put_down() {
    dropped = @dragged.take() else return
    part_menu.move(option.letter, dropped.library, dropped.target else return)
  }

  <div
    class="exploded"
    class.dragging={@dragged is not none}
    id="drawing-{option.letter.name}"
    on.touchmove={if @drag.is_lifted { event.prevent_default() }}
  >
    <svg viewBox="0 0 {stack.width} {@drawn.height}" aria-hidden="true">
      <Frame drawn={@drawn} target={@dragged?.target}/>
      for part in @drawn.parts key part.library.id {
        <Piece
          y={height_of(part, @dragged)}
          reach={48}
          class="library part-{part.number} {part.source.name}"
          on.pointerdown={@drag.begin(part.library.id, event.handle)}
        >
          <Solid shape={solids.shape_of_library(part.library.id)} thickness={part.thickness()}/>
          <rect class="grip" x="-48" y="-21" width="96" height="42"/>
        </Piece>
      }
    </svg>
    <div class="callout" style.top="{percent_down(stack.application_y, @drawn)}%">
      <span>
        "Application" <small>"{shown.scenario.estimates.app_size.with_commas()} MB"</small>
      </span>
    </div>
    for part in @drawn.parts key part.library.id {
      <div class="callout part" style.top="{percent_down(height_of(part, @dragged), @drawn)}%">
        <PartMenu option={option} part={part}/>
      </div>
    }
    for zone in @drawn.zones {
      <div class="callout housing" style.top="{percent_down(zone.housing_y, @drawn)}%">
        <HousingName option={option} zone={zone}/>
      </div>
    }
  </div>
}

// Everything in the drawing but the libraries.
view Frame(drawn: Stack, target: Source?) {
  <g>
    for zone in drawn.zones {
      <rect
        class="zone {zone.source.name}"
        class.target={target == zone.source}
        y={zone.top}
        width={stack.width}
        height={zone.bottom - zone.top}
      />
    }
    <line class="axis" x1={stack.axis} x2={stack.axis} y1="2" y2={drawn.height - 2}/>
    for zone in drawn.zones { <Housing zone={zone}/> }
    <Piece y={stack.application_y} reach={47} class="application">
      <Solid shape={:block} thickness={18.0}/>
    </Piece>
    <Piece y={stack.lid_y}><Solid shape={:lid} thickness={4.0}/></Piece>
  </g>
}

fn height_of(part: stack.Part, dragged: Dragged?) -> Int {
  if dragged is some(it) and it.library == part.library.id { it.y } else { part.y }
}

fn percent_down(y: Int, drawn: Stack) -> F64 { F64(y) * 100.0 / F64(drawn.height) }

view HousingName(option: Option, zone: Zone) {
  runtime_size = shown.scenario.estimates.runtime_size
  (name, detail) = match zone.source {
    :bundled => ("Package", "{option.package_size(shown.scenario).with_commas()} MB, fixed by you")
    :runtime if zone.is_used =>
      ("Shared runtime", "{runtime_size.with_commas()} MB, fixed upstream")
    :runtime => ("Shared runtime", "Not fitted")
    :system => ("Operating system", "Fixed by its vendor")
  }

  <span><b>{name}</b> <small>{detail}</small></span>
}

// A housing's floor, its walls, its depth and how far it reaches from the axis.
table housing_for(source: Source) -> (Shape?, Shape, F64, Int) {
  :bundled => (some(:lid), :crate, 28.0, 75)
  :runtime => (some(:disc), :pan, 12.0, 69)
  :system  => (none, :bed, 10.0, 88)
}

view Housing(zone: Zone) {
  (floor, walls, depth, reach) = housing_for(zone.source)

  <Piece y={zone.housing_y} reach={reach} class.phantom={not zone.is_used}>
    if floor is some(shape) {
      <g transform="translate(0 {depth / 2.0})" class="floor">
        <Solid shape={shape} thickness={0.0}/>
      </g>
    }
    <Solid shape={walls} thickness={depth}/>
  </Piece>
}

// Something on the axis. Its leader line begins `reach` from there.
view Piece(y: Int, reach: Int? = none, children: view(), ...g) {
  <g class="piece" style.transform="translate({stack.axis}px, {y}px)" ...>
    children()
    if reach is some(start) {
      <line class="leader" x1={start} x2={callout_x - stack.axis}/>
      <path class="arrow" d="M{start} 0l7 -2v4z"/>
    }
  </g>
}

view Solid(shape: Shape, thickness: F64) {
  <g class="solid" transform="translate(0 {-thickness / 2.0})">
    for index, face in solids.faces(shape, thickness) key index {
      <path class={face.light.name} d={face.path}/>
    }
  </g>
}
