// One line of the night's log.
import json { Json }
import ./clock { Instant }
import ./server { Stage }

// A server's move from one stage to another.
pub data Mark is Json {
  server: Int,
  was: Stage,
  became: Stage,
  took_seconds: Int? = none,  // How long it had run, if this ended a patch or a timed rollback.
}

pub type Deed = mark(Mark) | turn_back | carry_on
pub Deed is Json

pub data Tap { at: Instant, deed: Deed }

pub Tap is Json {
  version = 2

  fn upgrade(take old: TapV1) -> Tap {
    Tap {
      at: old.at,
      deed: :mark(Mark {
        server: old.server,
        was: old.was,
        became: old.became,
        took_seconds: old.took_seconds,
      }),
    }
  }
}

// A tap as it was saved when every one was a mark.
data TapV1 { server: Int, was: Stage, became: Stage, at: Instant, took_seconds: Int? = none }
pub TapV1 is Json

// Each of these is none for a tap that changed no server.
pub fn Tap.as_mark(self) -> Mark? {
  if @deed is :mark(mark) { mark } else { none }
}

pub fn Tap.server(self) -> Int? {
  if @deed is :mark(mark) { mark.server } else { none }
}

pub fn Tap.was(self) -> Stage? {
  if @deed is :mark(mark) { mark.was } else { none }
}

pub fn Tap.became(self) -> Stage? {
  if @deed is :mark(mark) { mark.became } else { none }
}
