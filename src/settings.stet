// The choices that all of a spool's workers share. They're kept in its settings.json.
import json { Json }
import time

pub type Span = time.Milliseconds where it >= 1ms, "has to be at least 1ms"
pub type Percent = Int where 1 <= it <= 99
pub type TryCount = Int where 1 <= it <= 100
pub type ByteCount = Int where 1 <= it <= Size.max_items()

pub data Settings {
  target: Span = 5s,               // a comment that has waited longer than this is late
  interval: Span = 30s,            // how long overload, or calm, has to last to change the mode
  fresh: Span = 30s,               // under overload, an older comment moves to catch-up
  share: Percent = 20,             // the least percentage of turns that catch-up work gets
  max_bytes: ByteCount = 1 << 20,  // a larger comment is set aside unread
  tries: TryCount = 5,             // this many failed checks set a comment aside
  pause: Span = 2s,                // the first pause of a comment or an outage
  max_pause: Span = 1m,            // each next pause doubles, up to this
}

pub Settings is Json {
  is_saved = true
  target as "target_ms"
  interval as "interval_ms"
  fresh as "fresh_ms"
  pause as "pause_ms"
  max_pause as "max_pause_ms"
}
