import widgets/shortcuts { Command }
import widgets/toasts
import widgets/tooltips
import ./bench
import ./views/estimates { EstimatesChapter }
import ./views/job_card { JobCard }
import ./views/method { Method }
import ./views/plates { Plates }
import ./views/standings { Standings }
import ./views/toolbar { Toolbar }
import ./views/weights { WeightSliders }
import ./views/year { Year }

type Step = back | forward

const commands = [
  Command { id: Step.back, label: "Undo", keys: "mod+z" },
  Command { id: Step.forward, label: "Redo", keys: "mod+shift+z" },
]

view Page() {
  var listener = shortcuts.Listener()

  fn press(key: KeyEvent) {
    step = @listener.press(key, commands) else return
    match step {
      :back => bench.step_back()
      :forward => bench.step_forward()
    }
  }

  <div class="manual" on.keydown={press(event)}>
    <Masthead/>
    if bench.is_unreadable {
      <p class="alert warning" role="alert">
        "Your saved study couldn't be read, so this is the example."
      </p>
    }
    <main class="spread">
      <div class="margin">
        <Standings/>
        <WeightSliders/>
      </div>
      <div class="chapters">
        <Plates/>
        <Year/>
        <EstimatesChapter/>
        <Method/>
      </div>
    </main>
    <JobCard/>
    <toasts.ToastList/>
    <tooltips.Tooltips/>
  </div>
}

view Masthead() {
  <header class="masthead">
    <hgroup>
      <h1>"A Year of Packaging Upkeep"</h1>
      <p>
        "Put each way of shipping your application through the same year, and see what it costs."
      </p>
    </hgroup>
    <div class="controls">
      <Toolbar/>
      <nav class="contents caption" aria-label="Contents">
        for index, title in ["Options", "Year", "Estimates", "Method"] key index {
          <a href="#chapter-{index + 1}">"{index + 1} {title}"</a>
        }
      </nav>
    </div>
  </header>
}
