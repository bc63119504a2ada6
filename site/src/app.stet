// Leaves Around a Stem: arrange a seedling's leaves so that they catch as much sun as they can.
import icons { Icon }
import widgets/dialog { ConfirmDialog }
import widgets/tooltips { Tooltips }
import ./state/keys
import ./views/controls { LeafControls }
import ./views/hint_card { HintCard }
import ./views/how_to_play { HowToPlay }
import ./views/layout { Layout, Measured }
import ./views/ledger { Ledger }
import ./views/plots { PlotHeading, Plots }
import ./views/scene { Scene }
import ./views/scoreboard { Scoreboard }
import ./views/timeline { Timeline }

with Layout = Measured {}

view Page() {
  <div class="game" on.keydown={keys.press(event, keys.anywhere)}>
    <header>
      <h1><Icon name={icons.sprout}/>"Leaves Around a Stem"</h1>
      <Plots/>
      <HowToPlay/>
    </header>
    <main>
      <section class="stage" aria-label="Garden">
        <Scene/>
        <Timeline/>
      </section>
      <section class="notebook" aria-label="Notebook">
        <PlotHeading/>
        <Scoreboard/>
        <LeafControls/>
        <HintCard/>
        <Ledger/>
      </section>
    </main>
    <ConfirmDialog/>
    <Tooltips/>
  </div>
}
