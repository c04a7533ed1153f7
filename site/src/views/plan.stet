// Changes of plan in the middle of the night.
import time { TimeOfDay }
import ../book
import ../local_time
import ../rules/night { Night }
import ../words
import ./batch { Batch }

pub view NightPlan(night: Night) {
  <ClosingForm key={night.closes_at} night={night}/>
  <Batch/>
}

// A half-typed time would be a wrong one, so nothing changes until she says so.
view ClosingForm(night: Night) {
  var closing: TimeOfDay? = local_time.time_of_day(night.closes_at)
  live closes_at =
    @closing.map(chosen => local_time.next(chosen, night.opened_at)) else night.closes_at

  <form on.submit={book.move_closing(@closes_at)}>
    <label class="in-line">"Closes at" <input type="time" required value={edit @closing}/></label>
    <button disabled={@closes_at == night.closes_at}>"Change"</button>
  </form>
  if @closes_at != night.closes_at {
    <p class="aside">
      "That would leave {words.length(max(0, @closes_at - book.now) / 60)} from now."
    </p>
  }
}
