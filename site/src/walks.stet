// The dialog in which a daily walk is picked.
import widgets/dialog { Dialog }
import ./daily { journal_on, last_seven }
import ./play
import ./saves
import ./wording

pub view Walks(on.close) {
  var today = saves.today()

  // The list may be left open past midnight.
  task follow_the_date {
    loop {
      await sleep(1s)
      @today = saves.today()
    }
  }

  <Dialog aria-label="Daily walk" on.close={on.close()}>
    <h2>"Daily walk"</h2>
    if last_seven(@today).is_empty() {
      <p>"The first walk is on {daily.first_date}."</p>
    } else {
      <p>"Each date has one game, the same for everyone. It can't be restarted."</p>
    }
    <ul class="dates">
      for date in last_seven(@today) key date {
        <li>
          <button
            class="plain"
            aria-current={if date == play.date { "true" }}
            on.click={
              play.show(date)
              on.close()
            }
          >
            <span>
              <b>
                {if date == @today { "Today" } else { wording.weekday(date.weekday()) }}
              </b>
              " "
              <small>"{date}, {journal_on(date).breed.name}"</small>
            </span>
          </button>
        </li>
      }
    </ul>
    <footer><button on.click={on.close()}>"Close"</button></footer>
  </Dialog>
}
