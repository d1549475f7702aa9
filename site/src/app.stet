import ./views/standings { Standings }
import ./views/weights { WeightSliders }
import ./views/plates { Plates }

view Page() {
  <div class="manual">
    <header class="masthead">
      <hgroup>
        <h1>"A Year of Packaging Upkeep"</h1>
        <p>
          "Put each way of shipping your application through the same year, and see what it costs you."
        </p>
      </hgroup>
    </header>
    <main class="spread">
      <div class="margin">
        <Standings/>
        <WeightSliders/>
      </div>
      <div>
        <Plates/>
      </div>
    </main>
  </div>
}
