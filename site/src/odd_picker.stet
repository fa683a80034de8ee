// The list from which an odd job can be opened again.
import widgets/menus
import ./game
import ./odd_jobs { Number }

pub view OddJobPicker(open: Number) {
  <menus.Select aria-label="Pick an odd job">
    view label() { "Pick an odd job" }
    for number in game.achieved.odd_jobs_on_offer(open) {
      <Offer number={number} is_open={number == open}/>
    }
  </menus.Select>
}

// Its mark needs the job's par, and making a job is slow. So it matters that these are only drawn
// while the list is open. The number comes first, so that typing it finds the job.
view Offer(number: Number, is_open: Bool) {
  live job = odd_jobs.numbered(number)
  live standing = game.achieved.standing(@job)

  <menus.Option
    class="offer"
    selected={is_open}
    aria-label="{@job.title}: {@standing.label}"
    on.click={game.open(@job)}
  >
    "{number}"
    if @standing != :open {
      <span class="mark {@standing.name}">{@standing.mark}</span>
    }
  </menus.Option>
}
