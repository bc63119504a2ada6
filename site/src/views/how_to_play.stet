// How to play, and how the light is counted.
import icons { Icon }
import widgets/dialog { Dialog }
import widgets/shortcuts
import ../state/keys

pub view HowToPlay() {
  var is_open = false

  <button
    class="ghost icon"
    aria-label="How to play"
    data-tip="How to play"
    on.click={@is_open = true}
  >
    <Icon name={icons.circle_question_mark}/>
  </button>
  if @is_open {
    <Dialog class="how-to-play" aria-label="How to play" on.close={@is_open = false}>
      <header>
        <h2>"How to play"</h2>
        <button class="ghost icon" aria-label="Close" on.click={@is_open = false}>
          <Icon name={icons.x}/>
        </button>
      </header>
      <div class="columns">
        <div><Rules/></div>
        <div>
          <h3>"Keys"</h3>
          <p>"The arrows work once you've clicked the picture, or tabbed to it."</p>
          <shortcuts.Sheet commands={keys.all}/>
        </div>
      </div>
    </Dialog>
  }
}

view Rules() {
  <h3>"Arrange, then run a day"</h3>
  <p>
    "Drag a leaf to turn it around the stem, and drag its ↕ knob to tilt it. In the first two views, "
    "drag the ground to walk around. Move the slider to see where each hour's shadows fall, or "
    "borrow the sun's eye: what it can see, it lights."
  </p>
  <h3>"Pins"</h3>
  <p>"Pin a leaf that's in a good place, and drags, hints and Start over will leave it there."</p>
  <h3>"Every ray counts once"</h3>
  <p>
    "The sun sends a grid of rays each hour from 7:00 to 17:00, and fewer when it's low. A ray feeds "
    "only the first leaf it meets, where it shows as a dot. Fences and neighbors stop rays, but stems "
    "are too thin to. A leaf's color shows how much it caught for its size."
  </p>
  <h3>"Three stars"</h3>
  <p>
    "The first is for beating a regular spiral, and the second for reaching the goal. The third is "
    "for matching the best arrangement that the page could find under the same sun. The goal is two "
    "thirds of the way from the spiral to that one, so it can always be reached."
  </p>
  <h3>"Hints"</h3>
  <p>
    "A hint names a leaf that has a better place. You can look for it yourself, be shown it, or have "
    "the leaf moved. Your best day says how many hints came before it, or that you'd seen the page's "
    "best."
  </p>
}
