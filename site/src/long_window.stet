// A closing time that has just gone by means tomorrow, so a slip in it can give her a whole day.
import widgets/dialog
import ./local_time { hour_and_minute }
import ./rules/clock { Instant }
import ./words

const longest_unasked_seconds = 12 * 3600

// Asks her about a long window. Its length is rounded up, so it never reads as just 12 hours.
pub fn is_allowed(opened_at: Instant, closes_at: Instant) -> Bool {
  seconds = closes_at - opened_at
  if seconds <= longest_unasked_seconds { return true }
  await dialog.confirm(
    "Make the window {words.length(seconds.ceil_div(60))} long?",
    detail: "It would run from {hour_and_minute(opened_at)} until {hour_and_minute(closes_at)}.",
    accept: "Yes, it’s that long",
    decline: "No, go back",
    is_destructive: true,
  )
}
