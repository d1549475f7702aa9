// The menus that add, copy and remove options.
import icons { Icon }
import widgets/menus
import ../bench
import ../example
import ../rules/packaging { Option, Source }
import ./shown

live is_full = shown.study.free_letter() is none

action add(model: Option) {
  overlap if running

  letter = shown.study.free_letter() else return
  bench.change(it => it.add_option(model))
  await next_draw()
  Window.scroll_into_view("plate-{letter.name}")
}

fn remove(option: Option) {
  news = "{option.name} was removed. Undo brings it back."
  bench.change(it => it.remove_option(option.letter), news: news)
}

pub view AddOption() {
  <menus.Menu class="small" disabled={@is_full}>
    view label() {
      if @is_full { "Six options is the most" } else { <Icon name={icons.plus}/> "Add an option" }
    }
    for source in Source.all {
      model = example.usual_option(source, shown.scenario.libraries)
      <menus.MenuItem on.click={add(model)}>{model.name}</menus.MenuItem>
    }
  </menus.Menu>
}

pub view OptionMenu(option: Option) {
  <menus.Menu class="ghost icon small" aria-label="More for option {option.letter.label}">
    view label() { <Icon name={icons.ellipsis}/> }
    <menus.MenuItem disabled={@is_full} on.click={add(option)}>
      "Copy, to try a variation"
    </menus.MenuItem>
    <menus.MenuItem on.click={remove(option)}>"Remove"</menus.MenuItem>
  </menus.Menu>
}
