// The end of the night.
import widgets/dialog
import ../book
import ../words

action ask_to_close() {
  skip if running

  night = book.tonight else return
  is_sure = await dialog.confirm(
    "Close the book?",
    detail: "{words.standing(book.tally)} Closing clears the tally and keeps the batch.",
    accept: "Clear the tally",
    decline: "Keep it open",
    is_destructive: true,
  )
  if is_sure { book.close(night) }
}

pub view CloseButton() {
  <button on.click={ask_to_close()}>
    if book.is_practice { "End practice" } else { "Close the book" }
  </button>
}
