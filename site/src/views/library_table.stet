// The parts list, in which the libraries are edited.
import icons { Icon }
import extra/data_table { column }
import ../bench
import ../rules/scenario { Library, Stock, max_libraries }
import ./fields { NumberField }
import ./shown

pub view LibraryTable() {
  // Sorting is off, since a row would move while it was being edited.
  live columns = [
    column("name", "Library", sortable: false),
    column("size", "Size", sortable: false),
    column("porting", "Work to port", sortable: false),
    column("stock", "On the system", sortable: false),
    column("is_in_runtime", "In the runtime", sortable: false),
    data_table.actions_column("Remove"),
  ]
  live table = data_table.table(shown.scenario.libraries, library => "{library.id}", @columns)
  live is_full = shown.scenario.libraries.size >= max_libraries

  <div class="panel">
    <header>
      <h3>"Parts list"</h3>
      <p class="note">"A new library starts inside every package."</p>
      <button class="small" disabled={@is_full} on.click={add()}>
        if @is_full { "The list is full" } else { <Icon name={icons.plus}/> "Add a library" }
      </button>
    </header>
    <data_table.Table table={@table} label="Libraries" class="in-pane">
      view cell(library, field) {
        <Cell key={library.id} library={library} field={field}/>
      }
    </data_table.Table>
  </div>
}

fn add() {
  bench.change(it => it.add_library())
  if shown.scenario.libraries.last() is some(added) { Window.focus("library-{added.id}") }
}

fn remove(library: Library) {
  news = "{library.name} and its fixes were removed. Undo brings them back."
  bench.change(it => it.remove_library(library.id), news: news)
}

fn revise(id: Int, make_change: fn(edit Library)) {
  bench.change(it => make_change(edit it.scenario.library(id)))
}

view Cell(library: Library, field: Str) {
  (id, name) = (library.id, library.name)

  match field {
    "name" => <span class="named">
      <span class="balloon">"{shown.scenario.part_number(id)}"</span>
      <input
        id="library-{id}"
        aria-label="Name of {name}"
        value={library.name}
        on.change={revise(id, it => it.name = value)}
      />
    </span>
    "size" => <NumberField
      label="Size of {name}"
      unit="MB"
      allowed={:megabytes}
      value={library.size}
      on.change={revise(id, it => it.size = value)}
    />
    "porting" => <NumberField
      label="Porting to a new {name}"
      unit="hours"
      allowed={:hours}
      value={library.porting}
      on.change={revise(id, it => it.porting = value)}
    />
    "stock" => <select
      aria-label="{name} on the system"
      value={library.stock}
      on.change={revise(id, it => it.stock = value)}
    >
      for stock in Stock.all { <option value={stock.name}>{stock.label}</option> }
    </select>
    "is_in_runtime" => <input
      type="checkbox"
      aria-label="The runtime has {name}"
      checked={library.is_in_runtime}
      on.change={revise(id, it => it.is_in_runtime = checked)}
    />
    else => <button
      class="ghost icon small"
      aria-label="Remove {name}"
      disabled={shown.scenario.libraries.size == 1}
      on.click={remove(library)}
    >
      <Icon name={icons.trash_2}/>
    </button>
  }
}
