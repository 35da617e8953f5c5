// Why a Counter has the number of seasons in which each club took each place.
part of counter

spec fn is_band(totals: [u64; band_size], span: Span, club: Int, band: Int) -> Bool {
  every k in 0..band_size {
    totals[k] == span.times(Event { placed: (club, band_size * band + k) })
  }
}

spec fn are_places(bands: [[u64; band_size]], span: Span, club: Int) -> Bool {
  bands.size == span.run.season.clubs.size.ceil_div(band_size)
    and every band, totals in bands { is_band(totals, span, club, band) }
}

proof fn bits_of_both(a: Seasons, b: Seasons) {
  claim every k in 0..64 { has_bit(a & b, k) == (has_bit(a, k) and has_bit(b, k)) }
}

// Whether these are the seasons in use whose place has the same low `bits` as `position`.
spec fn are_alike(
  seasons: Seasons,
  places: [u8; lanes],
  in_use: Seasons,
  position: Int,
  bits: Int,
) -> Bool {
  opaque
  size = if bits <= 0 { 1 } else if bits == 1 { 2 } else if bits == 2 { 4 } else { 8 }
  every k in 0..lanes {
    has_bit(seasons, k) == (has_bit(in_use, k) and places[k] % size == position % size)
  }
}

proof fn one_more_bit(
  seasons: Seasons,
  with_bit: Seasons,
  places: [u8; lanes],
  in_use: Seasons,
  position: Int,
  bit: Int,
) {
  require 0 <= position < band_size, 0 <= bit < 3, are_alike(seasons, places, in_use, position, bit)
  require every k in 0..lanes { has_bit(with_bit, k) == (places[k] & (1 << bit) != 0) }
  claim are_alike(seasons & (with_bit ^ lacks[bit][position]), places, in_use, position, bit + 1)

  is_lacking = position & (1 << bit) == 0
  prove lacks[bit][position] == if is_lacking { Seasons.max_value() } else { 0 } by {
    cases bit, position
  }

  prove every k in 0..64 {
    has_bit(with_bit ^ lacks[bit][position], k) == (has_bit(with_bit, k) != is_lacking)
  } by {
    cases is_lacking
  }

  bits_of_both(seasons, with_bit ^ lacks[bit][position])
  unfold are_alike(seasons, places, in_use, position, bit)
  unfold are_alike(seasons & (with_bit ^ lacks[bit][position]), places, in_use, position, bit + 1)
  cases bit
}

proof fn counts_a_place(
  at_position: Seasons,
  in_band: Seasons,
  places: [u8; lanes],
  in_use: Seasons,
  span: Span,
  club: Int,
  band: Int,
  position: Int,
) {
  require 0 <= position < band_size, span.first <= span.end <= span.run.plan.seasons
  require span.is_set(in_use, Event {}), are_alike(at_position, places, in_use, position, 3)
  require every k in 0..lanes { places[k] == span.run.place(span.end + k, club) }
  require every k in 0..lanes { has_bit(in_band, k) == (places[k] / band_size == band) }

  spec place = band_size * band + position
  spec event = Event { placed: (club, place) }
  claim span.next().times(event) == span.times(event) + (at_position & in_band).count_ones()

  spans.a_set_adds_its_size(span, at_position & in_band, event)
}
