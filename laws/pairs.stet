// A session of two pacers, one of which is read often and the other seldom.
part of proved

// An extra reading only goes to the one that's read often.
pub type Entry = extra_reading(Int) | shared(Event)

fn Entry.event(self) -> Event {
  match self {
    :extra_reading(now) => Event { now, call: :advance }
    :shared(event) => event
  }
}

// The totals are the steps that each has issued, dropped or discarded in the whole session.
spec data PairLog {
  line: Timeline,
  often_tally: Tally = Tally {},
  seldom_tally: Tally = Tally {},
  often_total: Int = 0,
  seldom_total: Int = 0,
}

// Records how each pacer answered. `last` is the reading that the one read often had before.
spec fn PairLog.after(self, entry: Entry, often: Outcome, seldom: Outcome, last: Int) -> PairLog {
  event = entry.event()
  PairLog {
    line: if often.refusal is none { @line.after(event, last) } else { @line },
    often_tally: if often.refusal is none {
      @often_tally.after(event, often)
    } else {
      @often_tally
    },
    seldom_tally: if seldom.refusal is none {
      @seldom_tally.after(event, seldom)
    } else {
      @seldom_tally
    },
    often_total: @often_total + often.released + (often.discarded?.steps else 0),
    seldom_total: @seldom_total + seldom.released + (seldom.discarded?.steps else 0),
  }
}

// They agree because both follow the same timeline, and their totals were equal at the last seek.
spec fn both_follow(often: Pacer, seldom: Pacer, log: PairLog) -> Bool {
  follows(often, log.line, log.often_tally)
    and follows(seldom, log.line, log.seldom_tally)
    and log.often_total - log.often_tally.released == log.seldom_total - log.seldom_tally.released
}
