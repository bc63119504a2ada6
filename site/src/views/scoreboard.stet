// The plant's score, beside the spiral's, the goal and the best that the page found.
import icons { Icon }
import ../rules/challenge { Challenge }
import ../state/best
import ../state/draft
import ../state/garden
import ../state/play
import ../state/rivals
import ../state/shown
import ../state/trial
import ./words

pub view Scoreboard() {
  live total = trial.score.map(score => score.total)

  <section class="scoreboard" class.outdated={trial.is_outdated} aria-label="Score">
    <header>
      if @total is some(rays) {
        <p class="total">"Yours "<strong>{rays.with_commas()}</strong>" rays"</p>
      } else {
        <p class="total none">"Ready for a day"</p>
      }
      if not trial.is_running
          and @total is some(rays)
          and trial.current?.total_before is some(before) {
        <p class="change" class.success={rays > before} class.danger={rays < before}>
          {words.change(rays - before)}
        </p>
      }
    </header>
    if rivals.current is some(challenge) {
      <Marks challenge={challenge} total={@total else 0}/>
    } else {
      <p class="marks searching">
        <span class="spinner"></span>"Trying arrangements to set a goal…"
      </p>
    }
    <p class="verdict" role="status">{verdict()}</p>
    <NextSteps/>
  </section>
}

view NextSteps() {
  <footer>
    if best.current is some(record) {
      <p class="record">{words.best_day(record.score.total, best.help_at_start)}</p>
      if record.poses != draft.poses and not trial.is_running {
        <button class="link" id="go-back" on.click={play.restore_record()}>"Go back to it"</button>
      }
      if best.stars is some(2..=3) and garden.level.next() is some(next) {
        <button class="primary small end" on.click={play.open(next)}>
          "Next plot"<Icon name={icons.arrow_right}/>
        </button>
      }
    } else {
      <p class="record">"Each mark that you pass earns a star."</p>
    }
  </footer>
}

fn verdict() -> Text {
  if shown.plant == :spiral {
    return "Each of the spiral's leaves is 137.5° on from the last, as on a real sunflower."
  }

  if shown.plant == :best {
    return "This is the best that the page found, in steps of 15°. Finer steps may beat it."
  }

  if trial.is_running { return "The sun is crossing…" }
  day = trial.current?.day else return "Drag the leaves around the stem, then run the day."
  if trial.is_outdated {
    return "You've moved leaves since that day. Run another to see how they do."
  }

  challenge = rivals.current else return ""
  words.verdict(day.score.total, challenge)
}

// The marks are close together, so each has a bar of its own that starts at the mark before it.
view Marks(challenge: Challenge, total: Int) {
  live spiral = challenge.spiral.score.total
  live stars = challenge.stars_for(total)

  <ol class="marks">
    <Mark label="Spiral" from={0} to={@spiral} total={total} is_earned={@stars >= 1}/>
    <Mark label="Goal" from={@spiral} to={challenge.goal} total={total} is_earned={@stars >= 2}/>
    <Mark
      label="Page's best"
      from={challenge.goal}
      to={challenge.best.score.total}
      total={total}
      is_earned={@stars >= 3}
    />
  </ol>
}

view Mark(label: Str, from: Int, to: Int, total: Int, is_earned: Bool) {
  live percent = if total >= to { 100 } else { 100 * max(total - from, 0) / max(to - from, 1) }

  <li class.earned={is_earned}>
    <span class="bar"><span style.width="{@percent}%"></span></span>
    <Icon name={icons.star}/>
    <span class="mark">"{label} " <b>{to.with_commas()}</b></span>
    if is_earned { <span class="sr-only">"Earned"</span> }
  </li>
}
