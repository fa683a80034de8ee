// How much of the street the picture shows, and how large its labels are.
import ./game
import ./picture

// The picture steps back for as long as a gap would be outside it.
pub live shown = picture.around(game.gap?.ends else [])

// A load test's tags are laid out for the usual picture.
tested claim if game.report is not none { @shown == picture.usual }

// A smaller picture has larger labels. The style sheets read this as --label-scale.
pub var label_scale = scale_for_window()

// These are the sizes at which style.css changes the layout.
const upright_phone = "(max-width: 560px) and (orientation: portrait)"
const sideways_phone = "(max-width: 1000px) and (max-height: 500px) and (orientation: landscape)"

fn scale_for_window() -> F64 {
  if Window.matches_media(upright_phone) or Window.matches_media(sideways_phone) { return 1.8 }
  if Window.matches_media("(max-width: 900px)") { 1.3 } else { 1.0 }
}

task follow_window {
  loop {
    await Window.wait_for(["resize"])
    @label_scale = scale_for_window()
  }
}
