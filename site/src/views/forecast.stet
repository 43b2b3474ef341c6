// Says what a change would do to the sheets before it's made, or why it can't be, with any offer
// to amend the locked sheets that are in its way.
import icons { Icon }
import ../desk
import ../job { Job, Offer, Outcome }
import ../rules/amendment { Amendment }
import ../rules/problem { Problem }
import ../rules/wording

// More obstacles than this are folded away under an offer, which they would crowd out.
const max_unfolded = 3

// `children` says what's still to be entered, while there's no outcome. `on.amend` sends the job
// that an accepted offer makes.
pub view Forecast(outcome: Outcome?, children: view(), on.amend: Job, can_amend: Bool = true) {
  <div class="forecast" aria-live="polite">
    match outcome {
      none => <p class="muted">children()</p>
      some(:ready(job)) => <p>{wording.forecast(desk.set, job.set)}</p>
      some(:refused(problems)) => <Obstacles problems={problems}/>
      some(:offered(offer)) => {
        <div class="offer">
          <Terms offer={offer}/>
          <button
            type="button"
            class="primary"
            disabled={not can_amend}
            on.click={on.amend(offer.job)}
          >
            "Amend the approved sheets"
          </button>
        </div>
        if offer.obstacles.size <= max_unfolded {
          <Obstacles problems={offer.obstacles}/>
        } else {
          <details>
            <summary>"Or unlock sheets one by one"</summary>
            <div class="obstacles"><Obstacles problems={offer.obstacles}/></div>
          </details>
        }
      }
    }
  </div>
}

view Terms(offer: Offer) {
  Amendment { in_place, reopened } = offer.amendment

  <h3>"This would change approved sheets"</h3>
  <dl>
    <dt>"Amended in place"</dt>
    if in_place.is_empty() {
      <dd>"None."</dd>
    } else {
      <dd>"{wording.sheet_numbers(in_place)}: still locked, and no figure moves."</dd>
    }
    <dt>"Reopened: unlocked and redone"</dt>
    if reopened.is_empty() { <dd>"None."</dd> }
    for line in wording.reopenings(reopened) { <dd>{line}</dd> }
    <dt>"Afterwards"</dt>
    <dd>{wording.sheet_count(desk.set, offer.job.set)}</dd>
  </dl>
}

view Obstacles(problems: [Problem]) {
  for index, problem in problems key index { <Obstacle problem={problem}/> }
}

view Obstacle(problem: Problem) {
  <div class="problem">
    <p>{problem.explain()}</p>
    if problem is :locked(index, _) {
      // The key stops a double click from unlocking the next problem's sheet too.
      <button key={index} type="button" class="small" on.click={desk.set_locked(index, false)}>
        <Icon name={icons.lock_open}/>"Unlock sheet {index + 1} now"
      </button>
    }
  </div>
}
