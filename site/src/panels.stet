// The words and buttons that lie over the picture.
import icons { Icon }
import ./controls
import ./report { Report, Tally }
import ./story { Story }
import ./visit { Pace }

pub view Heading(now: Report) {
  <header>
    <hgroup>
      <h1>"Down the Chimney"</h1>
      <p class="news">{now.news}</p>
    </hgroup>
    <dl class="figures">
      <div><dt>"Outside"</dt><dd>{now.outside.with_commas()}</dd></div>
      <div><dt>"Inside"</dt><dd>{now.inside.with_commas()}</dd></div>
      <div>
        <dt>"Gap wanted"</dt>
        <dd>
          if now.gap is some(gap) { "{gap} ms" } else { "–" }
        </dd>
      </div>
      <div><dt>"Time"</dt><dd>{now.clock}</dd></div>
    </dl>
  </header>
}

pub view Toolbar(now: Report) {
  <footer>
    if now.story is some(told) { <StoryCard told={told}/> }
    <div class="chimneys">
      for tally in now.tallies { <ChimneyButton tally={tally}/> }
    </div>
    <div class="tools">
      if now.is_close_up {
        <button on.click={controls.give(:step_back)}><Icon name={icons.zoom_out}/>"Back"</button>
      }
      <button data-tip="Or drag across the sky" on.click={controls.give(:send_hawk)}>
        <Icon name={icons.bird}/>"Hawk"
      </button>
      <button data-tip="Or tap any swift" on.click={controls.give(:follow)}>
        <Icon name={icons.binoculars}/>"Follow"
      </button>
      <div class="segmented" role="group" aria-label="Speed">
        for pace in Pace.all {
          <button
            aria-label={pace.title}
            aria-pressed={pace == controls.pace}
            on.click={controls.set_pace(pace)}
          >
            {pace.label}
          </button>
        }
      </div>
    </div>
  </footer>
}

view ChimneyButton(tally: Tally) {
  live capacity = tally.chimney.capacity()

  <button
    class="plain chimney"
    class.capped={not tally.is_open}
    aria-label={tally.deed()}
    data-tip={tally.deed()}
    on.click={controls.give(:choose(tally.chimney))}
  >
    <strong>{tally.chimney.title}</strong>
    <span class="state">{tally.status()}</span>
    <span class="gauge"><span style.width="{tally.count * 100 / @capacity}%"></span></span>
    <small>"{tally.count.with_commas()} of {@capacity.with_commas()}"</small>
  </button>
}

// The strip's units are milliseconds, and each arrival slides left until it reaches the mouth.
view StoryCard(told: Story) {
  <aside class="story">
    <h2>"Swift no. {(told.bird + 1).with_commas()}"</h2>
    <p>{told.words}</p>
    if told.is_queueing {
      <svg viewBox="0 0 2000 110" aria-hidden="true">
        for arrival in told.arrivals {
          if arrival.bird == told.bird {
            <rect
              class="margin"
              x={arrival.wait - arrival.gap}
              width={arrival.gap * 2}
              height="110"
            />
            <rect class="own" x={arrival.wait - 6} width="12" height="110"/>
          } else {
            <rect
              class={if arrival.is_seen { "seen" } else { "unseen" }}
              x={arrival.wait - 5}
              y="22"
              width="10"
              height="66"
            />
          }
        }
      </svg>
      <small>"Arrivals in the next two seconds. It can see the gold ones."</small>
    }
  </aside>
}
