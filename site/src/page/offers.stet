// The notices that offer back a bed that's been set aside, and the last thing that was pulled up.
// The session says what's on offer. Neither notice shows while the herbarium is open.
import widgets/toasts
import ./controls
import ./gpu_watch
import ./session { Offer, Session }

const bed_offer_time = 20s
const until_withdrawn = 0s

var of_bed: Offer? = none
var of_pull: Offer? = none

pub fn update(session: Session) {
  (@of_pull, @of_bed) = (session.pull_offer(), session.bed_offer())
}

// The last offer of a bed whose notice ran out or was dismissed.
var lapsed: Offer? = none

// If a bed is asked for while the GPU is lost, its offer lasts until that's back.
var asked_during: Int? = none
live waits_for_gpu = @asked_during is not none and @asked_during == gpu_watch.outage

// The notice times this offer, so it starts afresh when the herbarium closes or the GPU returns.
task offer_bed {
  run while @of_bed is some(offer) and @of_bed != @lapsed and not controls.shows_herbarium
  restart on @of_bed, @waits_for_gpu

  time = if @waits_for_gpu { until_withdrawn } else { bed_offer_time }
  while await is_taken_up(offer, time) { @asked_during = gpu_watch.outage }
  @lapsed = offer
}

// The session times this offer, since a toast would stay for as long as the pointer was on it.
task offer_pull {
  run while @of_pull is some(offer) and not controls.shows_herbarium
  restart on @of_pull

  while await is_taken_up(offer, until_withdrawn) {}
}

// Shows the notice, and returns whether its button was pressed. That takes the notice away, so the
// caller shows it again in case the order was refused or dropped. If it worked, the caller is
// stopped.
fn is_taken_up(offer: Offer, time: Duration) -> Bool {
  if not await toasts.show_with_button(offer.notice, offer.button, duration: time) { return false }
  controls.give(offer.order)
  await until not controls.is_waiting(offer.order)
  true
}
