// The link to a walk, which a copied result ends with.
import browser
import router
import time { Date }
import ./daily { read_link }
import ./play
import ./saves

// Why the link that the page was opened by wasn't followed.
pub var refusal: Text? = none

fn path() -> Text { router.url.cut('#').0.cut('?').0 }

pub fn link_to(date: Date) -> Text { "{window.origin}{path()}?day={date}" }

// The link is taken out of the address, or a reload would follow it again.
task follow_link {
  day = router.query("day") else return
  match read_link(day, saves.today()) {
    :walk(date) => play.show(:walk(date))
    :still_to_come(date) => @refusal = "The walk for {date} is still to come."
    :too_early(date) => @refusal = "{date} is too early. The walks began on {daily.first_date}."
    :not_a_date => @refusal = "The day in that link is not a date."
  }

  router.replace(Href.on_this_site(path()) else "/")
}

// It would be confusing over a game that was picked afterward.
task forget_refusal {
  run while @refusal is not none

  was_shown = copy play.shown
  await until play.shown != was_shown
  @refusal = none
}
