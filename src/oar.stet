// What the server knows about one oar's sensor.
//
// A *fault* is an echo that contradicts an earlier one, so the sensor's clock must have jumped or
// drifted too fast. It has three effects, and each has its own word:
// - The recent catches are *withdrawn*, and get no verdict. Any other catch *stands*.
// - The span of the server's time in which they may have happened is *doubted*.
// - The readings that the clock may already have shown are *distrusted*, in catches yet to arrive.
import ./clock { Boot, Drift, Estimate, Reading, ServerTime, Sync }

const max_probes = 32
const max_syncs = 16
pub const max_catches = 4096  // over two hours at 32 strokes a minute
const max_premature = 4096
const max_spans = 4096

// The longest that a clock's readings are distrusted after it's set back, in microseconds.
const max_distrust = 60_000_000

// A random number that ties an echo to its probe.
pub type Token = Int where it >= 0

pub data Probe { token: Token, sent_at: ServerTime }

// A catch that counts. Its `time` was worked out from `sync` when it arrived, and never changes.
pub data Catch {
  reading: Reading,
  sync: Sync,
  time: Estimate,
  arrived_at: ServerTime,
  is_withdrawn: Bool = false,  // whether another probe showed that `time` can't be relied on
}

// Identifies the clock that read a catch. A restart begins a new one, and so does a fault, which
// moves `trusted_from`. Readings can only be compared with others from the same clock.
pub data ClockId { boot: Boot, trusted_from: Int }

pub ClockId is Ordered

pub fn Catch.clock(self) -> ClockId {
  ClockId { boot: @reading.boot, trusted_from: @sync.trusted_from }
}

// Whether the blade could really have gone in at `time`, going only by the catch's reading, the
// probe that was answered in the same boot, and a clock that keeps within `drift`.
pub spec fn Catch.allows(self, time: Int, drift: Drift) -> Bool {
  @reading.boot == @sync.reading.boot
    and any answered_at: Int { @sync.allows(answered_at, @reading, time, drift) }
}

// A catch is recent if one of the `kept` syncs timed it, or if its estimated time or its arrival is
// since the oldest was sent.
spec fn Catch.is_recent(self, kept: [Sync]) -> Bool {
  kept.has(@sync)
    or (kept.first() is some(oldest)
      and (@time.at > oldest.sent_at or @arrived_at >= oldest.sent_at))
}

// Whether the catch's times make it recent, if the oldest kept sync was sent at `since`. A clock
// that's set back makes a new catch seem old, so its estimate isn't enough to go by.
fn Catch.is_recent_by_time(self, since: ServerTime) -> Bool {
  @time.at > since or @arrived_at >= since
}

// The catch after a fault in `boot`, where `kept` are the syncs from before that.
spec fn Catch.after_fault(self, boot: Boot, kept: [Sync]) -> Catch {
  Catch { ..self, is_withdrawn: @is_withdrawn or (@reading.boot == boot and @is_recent(kept)) }
}

// A stretch of the server's time in which a clock may have mistimed its catches by any amount.
pub data Span { from: ServerTime, to: ServerTime }

spec fn Span.holds(self, other: Span) -> Bool { @from <= other.from and other.to <= @to }

// Adds a span to a list. A full one makes room by joining its oldest two, so no doubt is forgotten.
fn with_span(take spans: List<Span>, span: Span) -> List<Span> {
  proved require spans.size <= max_spans
  claim result.size <= max_spans, result.last() == span
  claim if (old spans).size < 4096 { result == old spans + [span] }
  claim every earlier in old spans { result.any(kept => kept.holds(earlier)) }

  if spans.size == max_spans {
    oldest = spans.remove(0)
    spans[0] = Span { from: min(oldest.from, spans[0].from), to: max(oldest.to, spans[0].to) }
  }

  spans.push(span)
  spans
}

pub type Receipt = counted | unsynchronized | in_future

// No boot is treated as the current one. Each reading is only ever used with syncs from its own
// boot, so a late frame from before a restart does no harm.
pub type Oar {
  pub readonly drift: Drift,
  pub readonly probes: List<Probe> = [],   // the unanswered ones, oldest first
  pub readonly syncs: List<Sync> = [],     // oldest first
  pub readonly catches: List<Catch> = [],  // in order of estimated time

  // The catches that were turned away as being in the future, oldest first.
  pub readonly premature: List<Reading> = [],

  // The time on which each fault cast doubt, oldest first.
  pub readonly doubted_spans: List<Span> = [],

  // True from an echo until a catch is turned away for want of one. It only explains a refusal.
  pub readonly is_synchronized: Bool = false,
}
  claim @probes.size <= max_probes and @syncs.size <= max_syncs and @catches.size <= max_catches
  claim @premature.size <= max_premature and @doubted_spans.size <= max_spans

  // A catch that has been in the future isn't believed once its time has come.
  claim every caught in @catches { caught.is_withdrawn or not @premature.has(caught.reading) }

  // Nor is one that may be from before a jump, if its probe is from after it.
  claim every caught in @catches {
    caught.is_withdrawn or caught.reading.micros >= caught.sync.trusted_from
  }

  // Each catch was timed by a probe that was answered in the same boot.
  claim every caught in @catches {
    caught.reading.boot == caught.sync.reading.boot
      and caught.time == caught.sync.estimate(caught.reading, @drift)
  }

  claim every i in 1..@catches.size { @catches[i - 1].time.at <= @catches[i].time.at }

  // No catch is counted twice.
  claim every i in 0..@catches.size {
    every j in 0..i { @catches[i].reading != @catches[j].reading }
  }

  // A catch that has been withdrawn never comes back, for as long as it's kept.
  claim every method {
    every earlier in old @catches {
      every caught in @catches {
        if earlier.is_withdrawn and caught.reading == earlier.reading { caught.is_withdrawn }
      }
    }
  }

// Each catch's estimate covers its true time.
pub proof fn estimates_cover(oar: Oar) {
  claim every caught in oar.catches {
    every time: Int {
      if caught.allows(time, oar.drift) { caught.time.covers(time) }
    }
  }
}

pub fn Oar.new(drift: Drift) -> Oar {
  claim result.drift == drift and not result.is_synchronized and result.premature.is_empty()
  claim result.probes.is_empty() and result.syncs.is_empty() and result.catches.is_empty()
  claim result.doubted_spans.is_empty()

  Oar { drift }
}

pub fn Oar.record_probe(edit self, probe: Probe) {
  // The latest 32 probes stay open, and nothing else changes.
  claim @probes == (old @probes).last_items(31) + [probe]
  claim identical(self, Oar { ..old self, probes: @probes })

  if @probes.size == max_probes { _ = @probes.remove(0) }
  @probes.push(probe)
}

// Whether the sync is kept, or timed a recent catch that stands.
spec fn Oar.relies_on(self, sync: Sync) -> Bool {
  @syncs.has(sync) or any caught in @catches {
    caught.sync == sync and not caught.is_withdrawn and caught.is_recent(@syncs)
  }
}

spec fn Oar.is_faulted_by(self, latest: Sync) -> Bool {
  any sync: Sync { @relies_on(sync) and sync.contradicts(latest, @drift) }
}

// The position of the open probe that an echo answers, if there is one.
spec fn Oar.answered_probe(self, token: Token, now: ServerTime) -> Int? {
  @probes.find_where(probe => probe.token == token and probe.sent_at <= now)
}

// The sync that the echo makes. Its round trip is timed from the very probe that was answered.
spec fn Oar.sync_from(self, token: Token, reading: Reading, now: ServerTime) -> Sync? {
  at = try @answered_probe(token, now)
  timed = Sync { sent_at: @probes[at].sent_at, reading, received_at: now }
  Sync { ..timed, trusted_from: @first_trusted(timed) }
}

// An echo that answers an open probe becomes the latest sync, and may show a fault. Returns false,
// and changes nothing, for any other.
pub fn Oar.record_echo(edit self, token: Token, reading: Reading, now: ServerTime) -> Bool {
  spec added = (old self).sync_from(token, reading, now)
  spec shows_fault = added is some(latest) and (old self).is_faulted_by(latest)
  claim result == (added is not none)

  // That probe and the earlier ones are closed, and the later ones stay open.
  claim if (old self).answered_probe(token, now) is some(at) {
    @probes == (old @probes)[at + 1..] and @is_synchronized and @premature == old @premature
  } else {
    identical(self, old self)
  }

  // Without a fault, the latest 16 syncs are kept, and no catch is affected.
  claim if added is some(latest) and not shows_fault {
    @syncs == (old @syncs).last_items(15) + [latest]
      and @catches == old @catches
      and @doubted_spans == old @doubted_spans
  }

  // A fault also drops its own boot's syncs, withdraws that boot's recent catches, and casts doubt
  // on the time until this echo.
  claim if added is some(latest) and shows_fault {
    spared = (old @syncs).filter(sync => sync.reading.boot != reading.boot)
    span = Span { from: (old self).doubt_start(reading.boot), to: now }
    @syncs == spared[max(spared.size - 15, 0)..] + [latest]
      and @catches == (old @catches).map(caught => caught.after_fault(reading.boot, old @syncs))
      and @doubted_spans == with_span(old @doubted_spans, span)
  }

  // Once a clock is shown to have jumped, nothing rests on the syncs that were kept for its boot,
  // since any of them may be from before the jump.
  claim if added is some(latest) and (old @syncs).any(sync => sync.contradicts(latest, @drift)) {
    (every sync in @syncs { sync.reading.boot != reading.boot or sync == latest })
      and every caught in @catches {
        if caught.reading.boot == reading.boot and (old @syncs).has(caught.sync) {
          caught.is_withdrawn
        }
      }
  }

  // A catch of that boot's stands only if it was here before any kept probe was sent. That goes by
  // the server's clock alone, so no jump can make a new catch pass for an old one.
  claim if shows_fault {
    every caught in @catches {
      if caught.reading.boot == reading.boot and not caught.is_withdrawn {
        (old @syncs).first() is some(oldest) and caught.arrived_at < oldest.sent_at
      }
    }
  }

  index =
    @probes.find_where(probe => probe.token == token and probe.sent_at <= now) else return false
  sync = Sync { sent_at: @probes[index].sent_at, reading, received_at: now }

  // An earlier probe that's answered after this one could only have a longer round trip.
  @probes.remove_range(0, index + 1)
  trusted_from = @first_trusted(sync)
  is_fault = not @contradicted_by(sync).is_empty()
  prove is_fault == (old self).is_faulted_by(sync)
  prove is_fault == (old self).is_faulted_by(Sync { ..sync, trusted_from })
  if is_fault {
    @doubted_spans = with_span(@doubted_spans, Span { from: @doubt_start(reading.boot), to: now })
    @withdraw_recent(reading.boot)
  }

  if @syncs.size == max_syncs { _ = @syncs.remove(0) }
  @syncs.push(Sync { ..sync, trusted_from })
  @is_synchronized = true
  true
}

// Returns the syncs still in use that `latest` contradicts. A recent catch may have been timed by
// one that newer ones have since pushed out.
fn Oar.contradicted_by(self, latest: Sync) -> List<Sync> {
  claim every sync in result { @relies_on(sync) and sync.contradicts(latest, @drift) }
  claim every sync: Sync {
    if @relies_on(sync) and sync.contradicts(latest, @drift) { result.has(sync) }
  }

  recent_since = @syncs.first()?.sent_at else return []
  recent =
    @catches.filter(caught => not caught.is_withdrawn and caught.is_recent_by_time(recent_since))
  in_use = @syncs + recent.map(caught => caught.sync)
  prove every sync in in_use { @relies_on(sync) }
  prove every caught in recent { in_use.has(caught.sync) }
  prove every sync: Sync {
    if @relies_on(sync) { in_use.has(sync) }
  }

  in_use.filter(sync => sync.contradicts(latest, @drift))
}

// Returns the lowest reading that `latest` may time. A clock that's set back shows some times
// twice, so those are distrusted too, until frames from before the jump have had time to arrive.
fn Oar.first_trusted(self, latest: Sync) -> Int {
  spec limit = latest.reading.micros + 60_000_000
  claim result <= limit

  // All that a faulty clock can have shown so far is distrusted, on either side of its jump.
  claim every sync in @contradicted_by(latest) {
    result >= latest.reading.micros
      and (result > sync.highest_reading(latest.received_at, @drift) or result == limit)
  }

  // An earlier fault isn't forgotten.
  spec own = @syncs.filter(sync => sync.reading.boot == latest.reading.boot)
  claim every sync in own { result >= sync.trusted_from or result == limit }

  // Nothing more is distrusted.
  claim result == 0
    or (any sync in own { result <= sync.trusted_from })
    or any sync in @contradicted_by(latest) {
      result <= latest.reading.micros
        or result - 1 <= sync.highest_reading(latest.received_at, @drift)
    }

  inherited =
    @syncs.filter(sync => sync.reading.boot == latest.reading.boot).map(sync => sync.trusted_from)
  fresh = @contradicted_by(latest).map(sync => {
    max(latest.reading.micros, sync.highest_reading(latest.received_at, @drift) + 1)
  })

  min(max(inherited.max() else 0, fresh.max() else 0), latest.reading.micros + max_distrust)
}

// Returns when the oldest probe that a fault would drop was sent. If another boot has pushed them
// all out, the oldest that's kept stands in, since the catches after it are still withdrawn.
fn Oar.doubt_start(self, boot: Boot) -> ServerTime {
  proved require not @syncs.is_empty()

  @syncs[@syncs.find_where(sync => sync.reading.boot == boot) else 0].sent_at
}

// Gives up on the syncs and the recent catches of a clock that has jumped, or drifts faster than
// the coach allowed for. Even a sync that isn't contradicted may be from before the jump.
fn Oar.withdraw_recent(edit self, boot: Boot) {
  recent_since = @syncs.first()?.sent_at else return
  for at, edit caught in @catches {
    invariant every i in 0..@catches.size {
      earlier = (old @catches)[i]
      @catches[i] == if i < at { earlier.after_fault(boot, @syncs) } else { earlier }
    }

    if caught.reading.boot == boot
        and (caught.is_recent_by_time(recent_since) or @syncs.has(caught.sync)) {
      caught.is_withdrawn = true
    }
  }

  @syncs.retain(sync => sync.reading.boot != boot)
}

// Of the syncs from the reading's own boot, returns the one that leaves it least uncertain.
fn Oar.best_sync(self, reading: Reading) -> Sync? {
  claim (result is not none) == @syncs.any(sync => sync.reading.boot == reading.boot)
  claim if result is some(best) { best.reading.boot == reading.boot and @syncs.has(best) }
  claim every sync in @syncs {
    if result is some(best) and sync.reading.boot == reading.boot {
      best.estimate(reading, @drift).uncertainty <= sync.estimate(reading, @drift).uncertainty
    }
  }

  @syncs
    .filter(sync => sync.reading.boot == reading.boot)
    .min_by(sync => sync.estimate(reading, @drift).uncertainty)
}

fn Oar.has_catch(self, reading: Reading) -> Bool {
  @catches.any(caught => caught.reading == reading)
}

pub fn Oar.record_catch(edit self, reading: Reading, now: ServerTime) -> Receipt {
  spec is_repeat = (old @catches).any(caught => caught.reading == reading)
  spec has_sync_for_boot = (old @syncs).any(sync => sync.reading.boot == reading.boot)
  claim (result == :unsynchronized) == (not is_repeat and not has_sync_for_boot)
  claim if result == :in_future {
    any sync in @syncs {
      sync.reading.boot == reading.boot
        and sync.estimate(reading, @drift).at - sync.estimate(reading, @drift).uncertainty > now
    }
  }

  claim if is_repeat or result != :counted { @catches == old @catches }

  // A catch that's acknowledged is kept, while there's room, and no other is made up.
  claim if result == :counted and (old @catches).size < max_catches {
    @catches.any(caught => caught.reading == reading)
  }

  claim every caught in @catches {
    (old @catches).has(caught) or (caught.reading == reading and @syncs.has(caught.sync))
  }

  // Every earlier catch is kept as it was, apart from the oldest in a full history.
  claim every i, caught in old @catches {
    @catches.has(caught) or (i == 0 and (old @catches).size == 4096)
  }

  // A new catch is timed by its best sync. It's kept unless it's certainly in the future, or is
  // itself the oldest in a full history.
  claim if not is_repeat and (old self).best_sync(reading) is some(sync) {
    time = sync.estimate(reading, @drift)
    is_withdrawn = @premature.has(reading) or reading.micros < sync.trusted_from
    if time.at - time.uncertainty > now {
      result == :in_future
    } else if (old @catches).size == 4096 and time.at < (old @catches)[0].time.at {
      result == :counted and @catches == old @catches
    } else {
      result == :counted
        and @catches.has(Catch { reading, sync, time, arrived_at: now, is_withdrawn })
    }
  }

  // The latest 4,096 catches that were in the future are remembered, once each.
  claim @premature
    == if result == :in_future and not (old @premature).has(reading) {
      (old @premature).last_items(4095) + [reading]
    } else {
      old @premature
    }

  claim @is_synchronized == (old @is_synchronized and result != :unsynchronized)
  claim identical(self, Oar {
    ..old self,
    catches: @catches,
    premature: @premature,
    is_synchronized: @is_synchronized,
  })

  if @has_catch(reading) { return :counted }
  sync = @best_sync(reading) else {
    @is_synchronized = false
    return :unsynchronized
  }

  time = sync.estimate(reading, @drift)

  // Only a clock that has jumped can report this, and it would be paired with a stroke to come.
  if time.at - time.uncertainty > now {
    if not @premature.has(reading) { @premature.push(reading) }
    if @premature.size > max_premature { _ = @premature.remove(0) }
    return :in_future
  }

  is_withdrawn = @premature.has(reading) or reading.micros < sync.trusted_from
  index = @catches.find_where(caught => caught.time.at > time.at) else @catches.size
  @catches.insert(index, Catch { reading, sync, time, arrived_at: now, is_withdrawn })
  if @catches.size > max_catches { _ = @catches.remove(0) }
  :counted
}
