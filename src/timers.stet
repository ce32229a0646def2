// What happens as time passes. A timer only runs while the view calls its function.
import extra/term_ui as ui
import ./app { App, Autoplay }
import ./keeper

// Takes up other windows' bests. The redrawing also keeps the notice about saving up to date.
pub fn follow_notebook(edit app: App) {
  if ui.every("notebook", keeper.period) { keeper.catch_up(edit app) }
}

pub fn run_autoplay(edit app: App, autoplay: Autoplay) {
  if ui.every("autoplay", tick_period(autoplay)) { app.tick() }
}

table tick_period(autoplay: Autoplay) -> Duration {
  :solving or :replaying(_) => 180ms
  :finishing or :settling   => 30ms
}
