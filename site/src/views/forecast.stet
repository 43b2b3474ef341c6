// Says what a change would do to the sheets before it's made, or why it can't be, with any offer
// to amend the locked sheets that are in its way.
import icons { Icon }
import ../desk
import ../job { Job, Offer, Outcome }
import ../rules/amendment { Amendment }
import ../rules/problem { Problem }
import ../rules/wording

// What would come of a dialog's change, or else why that can't be worked out yet.
pub type Prospect = known(Outcome) | unknown(reason: Text)

// More obstacles than this are folded away under an offer, which they would crowd out.
const max_unfolded = 3

// `on.amend` sends the job that an accepted offer makes. `is_mistake` shows the reason for an
// unknown prospect as an error, and not as a hint.
pub view Forecast(
  prospect: Prospect,
  on.amend: Job,
  can_amend: Bool = true,
  is_mistake: Bool = false,
) {
  <div class="forecast" aria-live="polite">
    match prospect {
      :unknown(reason) => <p class="muted"><span class.danger={is_mistake}>{reason}</span></p>
      :known(:ready(job)) => <p>{wording.forecast(desk.set, job.set)}</p>
      :known(:refused(problems)) => <Obstacles problems={problems}/>
      :known(:offered(offer)) => {
        <div class="offer">
          <Terms offer={offer}/>
          <button
            type="button"
            class="primary"
            disabled={not can_amend}
            on.click={on.amend(offer.job)}
          >
            "Amend the approved sheets"
          </button>
        </div>
        if offer.obstacles.size <= max_unfolded {
          <Obstacles problems={offer.obstacles}/>
        } else {
          <details>
            <summary>"Or unlock sheets one by one"</summary>
            <div class="obstacles"><Obstacles problems={offer.obstacles}/></div>
          </details>
        }
      }
    }
  </div>
}

view Terms(offer: Offer) {
  Amendment { in_place, reopened } = offer.amendment

  <h3>"This would change approved sheets"</h3>
  <dl>
    <dt>"Amended in place"</dt>
    if in_place.is_empty() {
      <dd>"None."</dd>
    } else {
      <dd>"{wording.sheet_numbers(in_place)}: still locked, and no figure moves."</dd>
    }
    <dt>"Reopened: unlocked and redone"</dt>
    if reopened.is_empty() { <dd>"None."</dd> }
    for line in wording.reopenings(reopened) { <dd>{line}</dd> }
    <dt>"Afterwards"</dt>
    <dd>{wording.sheet_count(desk.set, offer.job.set)}</dd>
  </dl>
}

view Obstacles(problems: [Problem]) {
  for index, problem in problems key index { <Obstacle problem={problem}/> }
}

view Obstacle(problem: Problem) {
  <div class="problem">
    <p>{problem.explain()}</p>
    if problem is :locked(index, _) {
      // The key stops a double click from unlocking the next problem's sheet too.
      <button key={index} type="button" class="small" on.click={desk.set_locked(index, false)}>
        <Icon name={icons.lock_open}/>"Unlock sheet {index + 1} now"
      </button>
    }
  </div>
}
