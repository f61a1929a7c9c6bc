// Forgetting goes by dates, since a tab may sleep through it and wake with the old notebook.
// Whatever is dated before a forgetting goes whole. Dates are milliseconds by the device's clock.
part of notebook

// When you first rode with this notebook, or until then when you last forgot everything.
pub fn Notebook.date(self) -> Int { max(@forgotten_at, @begun_at else @forgotten_at) }

pub fn Notebook.date_if_begun(self) -> Int? {
  if @begun_at is none { none } else { @date() }
}

// Whether a notebook with this date, and each night that adds to it, is one that you've forgotten.
pub fn Notebook.has_forgotten(self, date: Int) -> Bool { date < @forgotten_at }

pub fn Notebook.date_of_a_new_night(self, now: Int) -> Int {
  // No forgetting that's already past takes it, even if the clock has been put back.
  claim result >= @forgotten_at
  claim if @begun_at is none { result >= now } else { result == @date() }

  max(@forgotten_at, @begun_at else now)
}

pub fn Notebook.forget_everything(edit self, now: Int) {
  claim @bookmarks.is_empty() and @connections.is_empty() and @begun_at is none

  // It takes this notebook even if the clock has been put back, and otherwise nothing from later.
  claim @forgotten_at > old @date() and @forgotten_at >= now
  claim if now > old @date() { @forgotten_at == now }

  @forget_up_to(max(now - 1, @date()))
}

// Forgets any notebook with this date or an earlier one, which may or may not include this one.
pub fn Notebook.forget_up_to(edit self, date: Int) {
  claim @forgotten_at == max(old @forgotten_at, date + 1)
  claim if old @date() <= date {
    @bookmarks.is_empty() and @gaps.is_empty() and @connections.is_empty() and @begun_at is none
  } else {
    identical(self, Notebook { ..old self, forgotten_at: @forgotten_at })
  }

  forgotten_at = max(@forgotten_at, date + 1)
  if @date() <= date { self = Notebook() }
  @forgotten_at = forgotten_at
}
