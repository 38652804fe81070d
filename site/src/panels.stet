// The words and buttons that lie over the picture.
import icons { Icon }
import ./accounts
import ./cards { Card }
import ./controls/orders
import ./controls/pacing
import ./controls/showing
import ./report { Report, Tally }
import ./story { Story }
import ./viewing/pace { speeds }

pub view Heading(now: Report) {
  <header>
    <hgroup>
      <h1>"Down the Chimney"</h1>
      <p class="news">{now.news}</p>
      if now.stove_line is some(line) {
        <p class="stove-line"><Icon name={icons.flame}/>{line}</p>
      }
      if showing.is_hint_shown {
        <p class="hint">"Tap a chimney to open it. Drag to sweep a hawk past."</p>
      }
    </hgroup>
    <dl class="figures">
      <div><dt>"Outside"</dt><dd>{now.outside.with_commas()}</dd></div>
      <div><dt>"Inside"</dt><dd>{now.inside.with_commas()}</dd></div>
      <div>
        <dt>"Gap wanted"</dt>
        <dd>
          if now.gap is some(gap) { "{gap} ms" } else { "–" }
        </dd>
      </div>
      <div><dt>"Time"</dt><dd>{now.clock}</dd></div>
    </dl>
  </header>
}

// The log begins with the new entry, so it takes the place of that card.
pub view Cards(now: Report) {
  <div class="cards">
    if now.story is some(told) { <StoryCard told={told}/> }
    if showing.is_log_open {
      <accounts.LogPanel accounts={now.log} good_in_a_row={now.good_in_a_row}/>
    } else if now.new_entry is some(account) {
      <accounts.EntryCard account={account} good_in_a_row={now.good_in_a_row}/>
    }
  </div>
}

pub view Toolbar(now: Report) {
  <footer>
    <div class="chimneys">
      for tally in now.tallies { <ChimneyButton tally={tally}/> }
    </div>
    <div class="tools">
      <Tool
        word="Skip"
        tip="Skip the night"
        icon={icons.skip_forward}
        is_offered={now.is_skip_offered}
        aria-pressed={pacing.chosen == :skipping}
        on.click={pacing.begin_skip()}
      />
      <Tool
        word="Back"
        tip="See the whole town"
        icon={icons.zoom_out}
        is_offered={now.is_back_offered}
        on.click={orders.give(:step_back)}
      />
      <Tool
        word="Hawk"
        tip="Send the hawk, or drag across the sky"
        icon={icons.bird}
        on.click={orders.give(:send_hawk)}
      />
      <Tool
        word="Follow"
        tip="Follow a swift, or tap any one"
        icon={icons.binoculars}
        on.click={orders.give(:follow)}
      />
      <Tool
        word="Log"
        tip="The latest evenings"
        icon={icons.notebook_text}
        aria-pressed={showing.is_log_open}
        on.click={showing.toggle_log()}
      />
      <div class="segmented" role="group" aria-label="Speed">
        for pace in speeds {
          <button
            aria-label={pace.title}
            aria-pressed={pace == pacing.chosen}
            on.click={pacing.set_speed(pace)}
          >
            if pace == :paused { <Icon name={icons.pause}/> } else { {pace.label} }
          </button>
        }
      </div>
      <button class="icon" aria-label="About" data-tip="About" on.click={showing.open_guide()}>
        <Icon name={icons.info}/>
      </button>
    </div>
  </footer>
}

// A tool that isn't offered is only dimmed, so that no other moves under the viewer's finger.
view Tool(word: Str, tip: Str, icon: icons.Drawing, is_offered: Bool = true, ...button) {
  <button
    aria-label={word}
    data-tip={if is_offered { tip } else { none }}
    disabled={not is_offered}
    ...
  >
    <Icon name={icon}/><span class="word">{word}</span>
  </button>
}

view ChimneyButton(tally: Tally) {
  live capacity = tally.chimney.capacity()

  <button
    class="plain chimney"
    class.capped={not tally.is_open}
    aria-label={tally.deed()}
    data-tip={tally.deed()}
    on.click={orders.give(:choose(tally.chimney))}
  >
    if tally.fire_status() is some(words) { <span class="fire">{words}</span> }
    <strong>{tally.chimney.title}</strong>
    <span class="state">{tally.status()}</span>
    <span class="gauge"><span style.width="{tally.count * 100 / @capacity}%"></span></span>
    <small>"{tally.count.with_commas()} of {@capacity.with_commas()}"</small>
  </button>
}

// The strip's units are milliseconds, and each arrival slides left until it reaches the mouth.
view StoryCard(told: Story) {
  <Card kind={:story}>
    <h2>"Swift no. {(told.bird + 1).with_commas()}"</h2>
    <p>{told.words}</p>
    if told.is_queueing {
      <svg viewBox="0 0 2000 110" aria-hidden="true">
        for arrival in told.arrivals {
          if arrival.bird == told.bird {
            <rect
              class="margin"
              x={arrival.wait - arrival.gap}
              width={arrival.gap * 2}
              height="110"
            />
            <rect class="own" x={arrival.wait - 6} width="12" height="110"/>
          } else {
            <rect
              class={if arrival.is_seen { "seen" } else { "unseen" }}
              x={arrival.wait - 5}
              y="22"
              width="10"
              height="66"
            />
          }
        }
      </svg>
      <small>"Arrivals over the next 2 s. It can see the gold ones."</small>
    }
  </Card>
}
