// Leaves Around a Stem: arrange a seedling's leaves so that they catch as much sun as they can.
import icons { Icon }
import widgets/tooltips { Tooltips }
import ./rules/levels { Level }
import ./state/garden
import ./state/play
import ./views/controls { LeafControls }
import ./views/ledger { Ledger }
import ./views/scene { Scene }
import ./views/scoreboard { Scoreboard }
import ./views/timeline { Timeline }

view Page() {
  <div class="game">
    <header>
      <h1><Icon name={icons.sprout}/>"Leaves Around a Stem"</h1>
      <Plots/>
    </header>
    <main>
      <section class="stage" aria-label="Garden">
        <Scene/>
        <Timeline/>
      </section>
      <section class="notebook" aria-label="Notebook">
        <hgroup>
          <h2>{garden.level.title} <small>{garden.plot.season.month}</small></h2>
          <p>{garden.level.story}</p>
        </hgroup>
        <Scoreboard/>
        <LeafControls/>
        <Ledger/>
      </section>
    </main>
    <Tooltips/>
  </div>
}

view Plots() {
  <nav aria-label="Plots">
    for level in Level.all {
      <button class="plain" aria-current={level == garden.level} on.click={play.open(level)}>
        {level.title}
      </button>
    }
  </nav>
}
