// The bar of plots, and the heading for the one that's open.
import icons { Icon }
import ../rules/levels { Level }
import ../state/best
import ../state/garden
import ../state/play
import ./layout { Layout }

// A narrow bar scrolls sideways. `Window.scroll_into_view` would move the page too.
fn show_open_plot() {
  bar = Layout.rect("#plots") else return
  first = Layout.rect("#plots button") else return
  open = Layout.rect("#plots [aria-current=true]") else return
  if open.x < bar.x or open.x + open.width > bar.x + bar.width {
    centered = open.x - first.x - (bar.width - open.width) / 2.0
    Window.scroll("plots", centered.round().to_int_clamped(), 0)
  }
}

pub view Plots() {
  var width = 0.0

  task measure { await layout.watch("#plots", box => @width = box.width) }

  task follow {
    restart on garden.level, @width

    await next_draw()
    show_open_plot()
  }

  <nav id="plots" aria-label="Plots">
    for level in Level.all {
      stars = best.stars_in(level)
      <button
        class="plain"
        aria-label={level.title}
        aria-description={stars.map(count => "{count} of 3 stars") else "Counting its stars"}
        aria-current={level == garden.level}
        on.click={play.open(level)}
      >
        {level.title}
        <span class="stars">
          for star in 1..=3 {
            <span class.won={star <= (stars else 0)}><Icon name={icons.star}/></span>
          }
        </span>
      </button>
    }
  </nav>
}

pub view PlotHeading() {
  <header>
    <h2>{garden.level.title} " " <small>{garden.plot.season.month}</small></h2>
    if garden.level == :wild {
      <button class="small" on.click={play.sow_another()}>
        <Icon name={icons.dices}/>"Sow another"
      </button>
    }
    <p>{garden.level.story}</p>
  </header>
}
