// A hint's words, and the button for its next step.
import icons { Icon }
import ../state/hints
import ../state/shown
import ./layout { Layout }
import ./words

pub view HintCard() {
  // On a phone, the card can be off the screen when H is pressed, or can grow past its edge.
  task follow {
    restart on hints.stage

    if hints.stage is :idle | :found { return }
    await next_draw()
    if Layout.rect("#hint-card") is not none { Window.scroll_into_view("hint-card") }
  }

  <section id="hint-card" class="hint" aria-label="Hints">
    <div role="status">
      match hints.visible {
        :idle => {}
        :searching => <p class="muted">"Looking for a better place…"</p>
        :stuck(_) => <p>"No single move or trade helps. Try a fresh start."</p>
        :found => <p class="success">"You found it."</p>
        :named(given) | :placed(given) => <p>{words.promise(given)}</p>
      }
      if hints.visible is :placed(given) { <p class="places">{words.places(given)}</p> }
      if hints.visible is :stuck(untried) and not untried.is_empty() {
        <p class="places">"Pinned leaves weren't tried."</p>
      }
    </div>
    if hints.visible == :idle and hints.step == :ask {
      <p class="muted">"Stuck? Hints start from your own plant, and are counted."</p>
    }

    // It's one button for all the steps, and isn't disabled for the search, so it keeps the focus.
    <button id="hint" disabled={not shown.can_edit} on.click={hints.take_step()}>
      if hints.visible == :searching {
        <span class="spinner"></span>
      } else {
        <Icon name={icons.lightbulb}/>
      }
      {hints.step.label}
    </button>
  </section>
}
