import widgets/shortcuts { Command }
import widgets/toasts
import widgets/tooltips
import ./bench
import ./example
import ./views/estimates { EstimatesChapter }
import ./views/fields { FieldNotices }
import ./views/job_card { JobCard }
import ./views/method { Method }
import ./views/plates { Plates }
import ./views/replacing
import ./views/standings { Standings }
import ./views/toolbar { Toolbar }
import ./views/unread_warning { UnreadWarning }
import ./views/weights { WeightSliders }
import ./views/year { Year }

// Unless the study holds no work to lose, Reset and Open replace it only if she has agreed, it's
// still what it was when she was asked, and she has been given any copy that she asked for.
claim before replacing.replace_study(lost, next, _) {
  bench.newest returned lost
    and if lost != next and lost != example.first_study() {
      replacing.is_unchanged(lost, _) returned true
        and (replacing.ask returned :replace
          or (replacing.ask returned :export_first and replacing.download(lost) returned _))
    }
}

claim before replacing.ask(_) { bench.newest returned _ }
claim before replacing.is_unchanged(_, _) { replacing.ask returned _ }

type Step = back | forward

const commands = [
  Command { id: Step.back, label: "Undo", keys: "mod+z" },
  Command { id: Step.forward, label: "Redo", keys: "mod+shift+z" },
]

view Page() {
  var listener = shortcuts.Listener()

  fn press(key: KeyEvent) {
    step = @listener.press(key, commands) else return
    match step {
      :back => bench.step_back()
      :forward => bench.step_forward()
    }
  }

  <div class="manual" on.keydown={press(event)}>
    <Masthead/>
    <UnreadWarning/>
    <main class="spread">
      <div class="margin">
        <Standings/>
        <WeightSliders/>
      </div>
      <div class="chapters">
        <Plates/>
        <Year/>
        <EstimatesChapter/>
        <Method/>
      </div>
    </main>
    <JobCard/>
    <replacing.Question/>
    <FieldNotices/>
    <toasts.ToastList/>
    <tooltips.Tooltips/>
  </div>
}

view Masthead() {
  <header class="masthead">
    <hgroup>
      <h1>"A Year of Packaging Upkeep"</h1>
      <p>
        "Put each way of shipping your application through the same year, and see what it costs."
      </p>
    </hgroup>
    <div class="controls">
      <Toolbar/>
      <nav class="contents caption" aria-label="Contents">
        for index, title in ["Options", "Year", "Estimates", "Method"] key index {
          <a href="#chapter-{index + 1}">"{index + 1} {title}"</a>
        }
      </nav>
    </div>
  </header>
}
