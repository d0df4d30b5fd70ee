// The dialog in which a daily walk is picked.
import widgets/dialog { Dialog }
import ./daily { best, journal_on, last_seven, streak }
import ./play
import ./saves
import ./wording

pub view WalkList(on.close) {
  var today = saves.today()

  // The list may be left open past midnight.
  task follow_the_date {
    loop {
      await sleep(1s)
      @today = saves.today()
    }
  }

  <Dialog aria-label="Daily walk" on.close={on.close()}>
    <h2>"Daily walk"</h2>
    if last_seven(@today).is_empty() {
      <p>"The first walk is on {daily.first_date}."</p>
    } else {
      <p>"One game a day, the same for all."</p>
    }
    <dl class="record">
      <div><dt>"Streak"</dt><dd>{streak(play.outings, @today)}</dd></div>
      <div>
        <dt>"Best"</dt>
        <dd>
          if best(play.outings) is some(points) { {points} } else { "None yet" }
        </dd>
      </div>
    </dl>
    <ul class="dates">
      for date in last_seven(@today) key date {
        <li>
          <button
            class="plain"
            aria-current={if play.shown == :walk(date) { "true" }}
            on.click={
              play.show(:walk(date))
              on.close()
            }
          >
            <span>
              <b>
                {if date == @today { "Today" } else { wording.weekday(date.weekday()) }}
              </b>
              " "
              <small>"{date}, {journal_on(date).breed.name}"</small>
            </span>
            <span class="standing">
              {wording.standing(play.outings.first_where(it => it.date == date)?.standing)}
            </span>
          </button>
        </li>
      }
    </ul>
    <footer><button on.click={on.close()}>"Close"</button></footer>
  </Dialog>
}
