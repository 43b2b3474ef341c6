// Says what a change would do to the sheets before it's made, or why it can't be.
import icons { Icon }
import ../desk
import ../job { Offer, Outcome }
import ../rules/problem { Problem }
import ../rules/wording

// `children` says what's still to be entered, while there's no outcome.
pub view Forecast(outcome: Outcome?, children: view()) {
  <div class="forecast" aria-live="polite">
    match outcome {
      none => <p class="muted">children()</p>
      some(:ready(job)) => <p>{wording.forecast(desk.set, job.set)}</p>
      some(
        :refused(problems) | :offered(Offer { obstacles: problems, .. })
      ) => for index, problem in problems key index {
        <Obstacle problem={problem}/>
      }
    }
  </div>
}

view Obstacle(problem: Problem) {
  <div class="problem">
    <p>{problem.explain()}</p>
    if problem is :locked(index, _) {
      // The key stops a double click from unlocking the next problem's sheet too.
      <button key={index} type="button" class="small" on.click={desk.set_locked(index, false)}>
        <Icon name={icons.lock_open}/>"Unlock sheet {index + 1} now"
      </button>
    }
  </div>
}
