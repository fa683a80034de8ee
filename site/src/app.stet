// A puzzle in which the player pins odd bars together into a crane.
import widgets/tooltips
import ./bench { Bench }
import ./catalog
import ./game
import ./heap { Heap }
import ./help
import ./job { Job }
import ./keys
import ./load_test
import ./odd_jobs
import ./odd_picker { OddJobPicker }
import ./results { Results }
import ./scene { Scene }
import ./tools { Tools }

// A crane can only be tested with its job's weight, except while an odd job's is being chosen.
claim never uses load_test.run except [Job.load, odd_jobs.numbered]

view Page() {
  <div class="page" on.keydown={keys.press(event)}>
    <header class="masthead">
      <h1>"A Crane From " <span>"Odd Bars"</span></h1>
      <help.Help/>
      <JobPicker/>
    </header>
    if game.achieved.has_loss { <LossNotice/> }
    <main class="workspace">
      <Brief/>
      <div class="stage"><Scene/></div>
      <Heap/>
      <div class="panel">
        <Tools/>
        if game.report is some(report) {
          <Results report={report}/>
        } else {
          <Bench/>
          if game.achieved.bests.is_empty() { <help.Steps/> }
        }
      </div>
    </main>
    <tooltips.Tooltips/>
  </div>
}

view LossNotice() {
  <div class="alert warning loss">
    <span role="alert">"Some saved progress couldn't be read."</span>
    <button class="small" on.click={game.dismiss_loss()}>"Dismiss"</button>
  </div>
}

view JobPicker() {
  <nav class="jobs" aria-label="Jobs">
    for i, job in catalog.jobs {
      standing = game.achieved.standing(job)
      <button
        data-tip="{job.title}: {standing.label}"
        aria-label="Job {i + 1}: {job.title}"
        aria-current={job.id == game.job.id}
        on.click={game.open(job)}
      >
        "{i + 1}"
        if standing != :open { <span class="mark {standing.name}">{standing.mark}</span> }
      </button>
    }
    <button
      aria-current={odd_jobs.number_of(game.job.id) is not none}
      on.click={game.open_odd_job()}
    >
      "Odd jobs"
    </button>
  </nav>
}

view Brief() {
  <section class="brief">
    <header>
      <h2>{game.job.title}</h2>
      if odd_jobs.number_of(game.job.id) is some(number) { <OddJobPicker open={number}/> }
    </header>
    <p>{game.job.brief}</p>
    <dl class="facts">
      <div><dt>"Load"</dt><dd>"{game.job.weight.with_commas()} kg"</dd></div>
      <div><dt>"Par"</dt><dd>"{game.job.par()} bars"</dd></div>
      <div><dt>"In the frame"</dt><dd>"{game.frame.members.size} bars"</dd></div>
      if game.achieved.bests.get(game.job.id) is some(best) {
        standing = game.achieved.standing(game.job)
        <div>
          <dt>"Your best"</dt>
          <dd>
            "{best} bars " <span role="img" aria-label={standing.label}>{standing.mark}</span>
          </dd>
        </div>
      }
    </dl>
  </section>
}
