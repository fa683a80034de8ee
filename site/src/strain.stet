// The load test's animation. It's only for the picture, and the report doesn't wait for it.
import ./game

const duration_ms = 1600.0

// How far the picture has got with showing the test, from 0 to 1.
pub var level = 0.0

task follow_test {
  restart on game.is_testing

  @level = 0.0
  if not game.is_testing { return }
  if Window.matches_media("(prefers-reduced-motion: reduce)") { @level = 1.0 }
  start = await Window.next_frame()
  while @level < 1.0 {
    time = min(((await Window.next_frame()) - start) / duration_ms, 1.0)
    @level = time * time * (3.0 - 2.0 * time)
  }
}
