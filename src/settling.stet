// Decides, from repeated reads, what the roster's text is. A read can catch the file half written,
// and its size and time don't always show a change, so this goes by the text itself.

// A text is taken to be finished once it has been there for this long.
const settling_time = 2.5s

// This leaves time for a slow read, within the 15 s that README.md allows.
const max_unsettled_time = 10s

// Reads come faster while the text is in doubt, to catch a file that's whole only briefly. These
// aren't round numbers, so that they don't keep in step with a job that rewrites it.
const usual_pause = 330ms
const pause_in_doubt = 33ms

data Sighting { text: Text, since: MonotonicTime }

pub type Watch {
  // Texts that the file may hold, each the beginning of the one before. Reading just the beginning
  // of a text doesn't rule it out, since it may be being written again.
  candidates: List<Sighting>,

  // The text that was last settled on, unless that was too long ago, and when it was last read.
  settled: Text?,
  settled_at: MonotonicTime,
}

pub type Verdict = no_news | new_text | unsettled

pub fn Watch.new(text: Str, now: MonotonicTime) -> Watch {
  Watch { candidates: [Sighting { text, since: now }], settled: text, settled_at: now }
}

// Returns how long to wait before the next read.
pub fn Watch.pause(self) -> Duration {
  if @candidates.size == 1 and @candidates[0].text == @settled {
    usual_pause
  } else {
    pause_in_doubt
  }
}

// Takes this text to be finished, and reports it even if it hasn't changed.
pub fn Watch.settle_at_once(edit self, text: Str, now: MonotonicTime) -> Verdict {
  self = Watch(text, now)
  :new_text
}

// Takes in one read. `is_new_file` means that another file has just taken the roster's name.
pub fn Watch.see(edit self, text: Str, is_new_file: Bool, now: MonotonicTime) -> Verdict {
  // The server only goes on under a text that it has read lately.
  claim @settled is none or now - @settled_at < 10s
  claim @settled_at == old @settled_at or (@settled_at == now and @settled == text)

  // The caller hears of every change.
  claim match result {
    :no_news => @settled == old @settled
    :new_text => @settled == text
    :unsettled => @settled is none
  }

  @candidates.retain(candidate => candidate.text.starts_with(text))
  if @candidates.last()?.text != text { @candidates.push(Sighting { text, since: now }) }
  since = @candidates[@candidates.size - 1].since

  // A file that was renamed into place is finished. One that was removed and made again may not be.
  is_replaced = is_new_file and @candidates.size == 1
  if is_replaced or now - since >= settling_time {
    @candidates.remove_range(0, @candidates.size - 1)
    @settled_at = now
    if @settled == text { return :no_news }
    @settled = text
    return :new_text
  }

  if @settled is none or now - @settled_at < max_unsettled_time { return :no_news }
  @settled = none
  :unsettled
}
