// The end of the night.
import widgets/dialog
import ../book
import ../words
import ./log { CopyButton }

action ask_to_close() {
  skip if running

  seen = book.whole
  is_sure = await dialog.confirm(
    "Close the book?",
    detail: "{words.standing(book.tally)} Closing clears the tally and keeps the batch.",
    accept: "Clear the tally",
    decline: "Keep it open",
    is_destructive: true,
  )
  if is_sure { book.close(seen) }
}

pub view CloseButton() {
  <button on.click={ask_to_close()}>
    if book.is_practice { "End practice" } else { "Close the book" }
  </button>
}

pub view Ending() {
  <div class="ending">
    <svg viewBox="0 0 160 74" aria-hidden="true">
      <path class="sun" d="M54 56a26 26 0 0 1 52 0Z"/>
      <path
        class="rays"
        d="M80 23V4M67 25l-4-10M93 25l4-10M56 32L43 19M104 32l13-13M49 43l-10-4M111 43l10-4"
      />
      <path class="horizon" d="M8 56H152M46 63H114M66 70H94"/>
    </svg>
    <p>"And so to bed."</p>
    <div class="buttons"><CopyButton/><CloseButton/></div>
  </div>
}
