// The seasons that one worker has counted, as the claims state them. Nothing here is compiled.
import ./model { Event, Run }
import ./promotion { Quota }
import ./rows { Seasons, lanes }

// The seasons from `first` up to `end`. The next batch has season `end + k` in lane `k`.
pub spec data Span { run: Run, first: Int, end: Int }

pub spec fn Span.times(self, event: Event) -> Int { @run.times(event, @first, @end) }

// The span with the next batch added.
pub spec fn Span.next(self) -> Span { Span { ..self, end: min(@end + lanes, @run.plan.seasons) } }

// Whether these are just the seasons of the next batch in which an event happens.
pub spec fn Span.is_set(self, seasons: Seasons, event: Event) -> Bool {
  every k in 0..lanes {
    has_bit(seasons, k) == (@end + k < @run.plan.seasons and @run.happens(event, @end + k))
  }
}

pub proof fn a_set_adds_its_size(span: Span, seasons: Seasons, event: Event) {
  require span.first <= span.end <= span.run.plan.seasons, span.is_set(seasons, event)
  claim span.next().times(event) == span.times(event) + seasons.count_ones()

  low_bits_add_up(span, seasons, event, lanes)
}

proof fn low_bits_add_up(span: Span, seasons: Seasons, event: Event, bits: Int) {
  require span.first <= span.end <= span.run.plan.seasons, span.is_set(seasons, event)
  require 0 <= bits <= lanes
  claim span.run.times(event, span.first, min(span.end + bits, span.run.plan.seasons))
    == span.times(event) + count_ones(seasons, bits)

  if bits > 0 { low_bits_add_up(span, seasons, event, bits - 1) }
}

pub proof fn spans_join(span: Span, event: Event) {
  require 0 <= span.first <= span.end
  decreases span.end - span.first
  claim span.run.times(event, 0, span.end)
    == span.run.times(event, 0, span.first) + span.times(event)

  if span.first < span.end { spans_join(Span { ..span, end: span.end - 1 }, event) }
}

// Every match has one of the three outcomes.
pub proof fn outcomes_add_up(span: Span, went_up: Int?, fixture: Int) {
  decreases span.end - span.first
  claim span.times(Event { went_up })
    == span.times(Event { went_up, ended: (fixture, 0) })
      + span.times(Event { went_up, ended: (fixture, 1) })
      + span.times(Event { went_up, ended: (fixture, 2) })

  if span.first < span.end {
    outcomes_add_up(Span { ..span, end: span.end - 1 }, went_up, fixture)
  }
}

// In each season of the next batch, a club goes up if it isn't barred, and is high enough once the
// barred clubs are left out.
pub proof fn quota_decides(span: Span, quota: Quota, club: Size) {
  spec run = span.run
  spec clubs = span.run.season.clubs

  require quota.is_for(clubs, run.plan.promoted), club < clubs.size

  claim every k in 0..lanes {
    ranks = run.ranks(span.end + k)
    is_high_enough = quota.place_without(quota.barred.size, ranks, club) < quota.promoted
    run.goes_up(span.end + k, club) == (is_high_enough and not quota.barred.has(club))
      and every count in 0..=quota.barred.size { quota.place_without(count, ranks, club) >= 0 }
  } by {
    promotion.leaving_out_the_barred(quota, run.ranks(span.end + k), clubs, club)
  }
}
