// The first half says what a strip's functions do to its numbers. The second says why that finds
// the best cuts.
part of strip

pub spec fn Strip.size_count(self) -> Int { @values.size }

pub spec fn Strip.is_new(self, first_cut_code: Int) -> Bool {
  @first_cut_code == first_cut_code
    and @values.size == 0
    and @leads.size == 0
    and every k in 0..lanes { @trim_codes[k] == first_cut_code }
}

pub spec fn Strip.has_leads_in_order(self) -> Bool {
  every j in 0..@leads.size {
    every i in 0..j { @leads[i].size <= @leads[j].size }
  }
}

// In lane `k`, or 0 if that size isn't settled.
spec fn Strip.value_at(self, index: Int, k: Int) -> Int {
  if 0 <= index < @values.size and 0 <= k < lanes { @values[index][k] } else { 0 }
}

spec fn Strip.value_with(self, lead: Lead, axis: Axis, kerf: Int, size: Int, k: Int) -> Int {
  @value_at(lead.index, k) + @value_at(axis.index_of(size - kerf - lead.size), k)
}

// Whether this is the best of the leads that are at most half the piece.
spec fn Strip.is_best_lead(
  self,
  leads: [Lead],
  axis: Axis,
  kerf: Int,
  size: Int,
  k: Int,
  value: Int,
  index: Int,
) -> Bool {
  (every lead in leads {
    if 2 * lead.size + kerf <= size { @value_with(lead, axis, kerf, size, k) <= value }
  })
    and (value == 0 or any lead in leads {
      lead.index == index
        and 2 * lead.size + kerf <= size
        and @value_with(lead, axis, kerf, size, k) == value
    })
}

pub spec fn Strip.has_best_leads(self, axis: Axis, kerf: Int, size: Int, choices: Choices) -> Bool {
  every k in 0..lanes {
    @is_best_lead(
      @leads,
      axis,
      kerf,
      size,
      k,
      choices.values[k],
      choices.codes[k] - @first_cut_code,
    )
  }
}

pub spec fn is_settling(
  before: Strip,
  after: Strip,
  size: Int,
  divisions: Choices,
  others: Choices,
  best: Choices,
) -> Bool {
  index = before.values.size
  has_lead = any k in 0..lanes {
    best.values[k] > max(before.value_at(index - 1, k), divisions.values[k])
  }

  after.first_cut_code == before.first_cut_code
    and after.values.size == index + 1
    and after.values[..index] == before.values
    and after.leads.size == before.leads.size + Int(has_lead)
    and after.leads[..before.leads.size] == before.leads
    and (not has_lead
      or (after.leads[before.leads.size].index == index
        and after.leads[before.leads.size].size == size))
    and every k in 0..lanes {
      trim = before.value_at(index - 1, k)
      best.values[k] == max(trim, max(others.values[k], divisions.values[k]))
        and after.values[index][k] == best.values[k]
        and if best.values[k] == trim {
          best.codes[k] == before.trim_codes[k] and after.trim_codes[k] == before.trim_codes[k]
        } else {
          after.trim_codes[k] == before.first_cut_code + index
            and best.codes[k]
              == if best.values[k] == others.values[k] {
                others.codes[k]
              } else {
                divisions.codes[k]
              }
        }
    }
}

// The rows or columns from `first` up to `end`, which a strip is solving by cuts in `direction`.
// The lanes past those act as row or column 0, where nothing fits.
pub spec data Span { layout: Layout, direction: Direction, first: Int, end: Int }

pub spec fn Span.index(self, k: Int) -> Int {
  if @first + k < @end { @first + k } else { 0 }
}

pub spec fn Span.axis(self) -> Axis {
  if @direction is :crosscut { @layout.lengths } else { @layout.widths }
}

pub spec fn Span.first_code(self) -> Int {
  if @direction is :crosscut { @layout.widths.sizes.size } else { 0 }
}

pub spec fn Span.across(self, k: Int) -> Int {
  sizes = if @direction is :crosscut { @layout.widths.sizes } else { @layout.lengths.sizes }
  sizes.get(@index(k)) else 0
}

pub spec fn Span.worth(self, k: Int, size: Int) -> Int {
  @layout.worth_along(@direction, size, @across(k))
}

// What a cut at `at` gives, if both pieces are then sawn as well as they can be.
pub spec fn Span.worth_of_cut(self, k: Int, size: Int, at: Int) -> Int {
  @worth(k, at) + @worth(k, size - at - @layout.shop.kerf)
}

// Whether the code is for a cut of the size at `index` that gives this value.
pub spec fn Span.is_cut(self, k: Int, index: Int, value: Int, code: Int) -> Bool {
  sizes = @axis().sizes
  0 < code - @first_code() < index < sizes.size
    and @worth_of_cut(k, sizes[index], sizes[code - @first_code()]) == value
}

pub spec fn Span.are_best_divisions(self, index: Int, divisions: Choices) -> Bool {
  0 <= index < @axis().sizes.size and every k in 0..lanes {
    value = divisions.values[k]
    size = @axis().sizes[index]
    @layout.beats_divisions(@direction, size, @across(k), value)
      and value <= @worth(k, size)
      and (value == 0 or @is_cut(k, index, value, divisions.codes[k]))
  }
}

spec fn Span.begins_with_lead(self, leads: [Lead], k: Int, size: Int) -> Bool {
  @worth(k, size) == 0 or any lead in leads {
    lead.size <= size and @worth(k, size) <= @worth_of_cut(k, size, lead.size)
  }
}

// Whether it has the true values of the sizes so far, and a lead to begin each one's best plan.
pub spec fn Strip.is_right(self, span: Span) -> Bool {
  opaque

  sizes = span.axis().sizes
  count = @values.size
  span.layout.is_complete()
    and count <= sizes.size
    and @first_cut_code == span.first_code()
    and @has_leads_in_order()
    and (every lead in @leads { 0 < lead.index < count and lead.size == sizes[lead.index] })
    and (every index in 0..count {
      every k in 0..lanes { @values[index][k] == span.worth(k, sizes[index]) }
    })
    and (every index in 0..count {
      every k in 0..lanes { span.begins_with_lead(@leads, k, sizes[index]) }
    })
    and every k in 0..lanes {
      trim = @trim_codes[k] - @first_cut_code
      if @value_at(count - 1, k) == 0 {
        trim == 0
      } else {
        0 < trim < count and @values[trim][k] == @values[count - 1][k]
      }
    }
}

pub proof fn new_strip_is_right(strip: Strip, span: Span) {
  require span.layout.is_complete(), strip.is_new(span.first_code())
  claim strip.is_right(span)
}

pub proof fn leads_are_in_order(strip: Strip, span: Span) {
  require strip.is_right(span)
  claim strip.has_leads_in_order() and span.layout.is_complete()
}

proof fn lane_rounds_down(span: Span, k: Int, size: Int, index: Int) {
  require span.layout.is_complete(),
    0 <= index < span.axis().sizes.size,
    size <= span.axis().sizes[index]
  claim span.worth(k, size) == span.worth(k, span.axis().round_down(size))

  if span.direction is :crosscut {
    layout.one_side_rounds_down(span.layout, size, span.across(k))
  } else {
    layout.one_side_rounds_down(span.layout, span.across(k), size)
  }
}

// A cut whose near piece begins with a lead is no better than a cut at that lead.
proof fn lead_comes_first(span: Span, k: Int, size: Int, at: Int, lead: Int) {
  require lead <= at <= size, span.worth(k, at) <= span.worth_of_cut(k, at, lead)
  claim span.worth_of_cut(k, size, at) <= span.worth_of_cut(k, size, lead)

  kerf = span.layout.shop.kerf
  layout.pair_is_no_better(
    span.layout,
    span.direction,
    at - lead - kerf,
    size - at - kerf,
    size - lead - kerf,
    span.across(k),
  )
}

proof fn cut_is_no_better(span: Span, k: Int, size: Int, at: Int) {
  require 0 <= at <= size
  claim span.worth_of_cut(k, size, at) <= span.worth(k, size)

  layout.pair_is_no_better(
    span.layout,
    span.direction,
    at,
    size - at - span.layout.shop.kerf,
    size,
    span.across(k),
  )
}

// Whether dividing the size at `index` can only leave sizes before the one at `count`.
pub spec fn Span.is_within_reach(self, count: Int, index: Int) -> Bool {
  sizes = @axis().sizes
  0 <= count <= index < sizes.size
    and (index == 0 or sizes[index] < sizes[count] + @layout.shop.kerf + sizes[1])
}

pub proof fn leads_give_best_divisions(strip: Strip, span: Span, index: Int, divisions: Choices) {
  require strip.is_right(span), span.is_within_reach(strip.size_count(), index)
  require strip.has_best_leads(
    span.axis(),
    span.layout.shop.kerf,
    span.axis().sizes[index],
    divisions,
  )
  claim span.are_best_divisions(index, divisions)

  size = span.axis().sizes[index]
  prove every k in 0..lanes {
    value = divisions.values[k]
    span.layout.beats_divisions(span.direction, size, span.across(k), value)
      and value <= span.worth(k, size)
      and (value == 0 or span.is_cut(k, index, value, divisions.codes[k]))
  } by {
    lane_has_best_division(strip, span, index, k, divisions.values[k], divisions.codes[k])
  }
}

proof fn lane_has_best_division(
  strip: Strip,
  span: Span,
  index: Int,
  k: Int,
  value: Int,
  code: Int,
) {
  require strip.is_right(span),
    span.is_within_reach(strip.size_count(), index),
    0 <= k < lanes,
    value >= 0
  require strip.is_best_lead(
    strip.leads,
    span.axis(),
    span.layout.shop.kerf,
    span.axis().sizes[index],
    k,
    value,
    code - strip.first_cut_code,
  )
  claim span.layout.beats_divisions(span.direction, span.axis().sizes[index], span.across(k), value)
  claim value <= span.worth(k, span.axis().sizes[index])
  claim value == 0 or span.is_cut(k, index, value, code)

  (sums, kerf) = (span.axis(), span.layout.shop.kerf)
  size = sums.sizes[index]
  axis.sizes_rise(sums)
  prove every lead in strip.leads {
    if 2 * lead.size + kerf <= size {
      strip.value_with(lead, sums, kerf, size, k) == span.worth_of_cut(k, size, lead.size)
        and span.worth_of_cut(k, size, lead.size) <= span.worth(k, size)
    }
  } by {
    lane_rounds_down(span, k, size - kerf - lead.size, index)
    cut_is_no_better(span, k, size, lead.size)
  }

  prove every at in 1..size {
    if span.worth(k, at) > 0 and span.worth(k, size - at - kerf) > 0 {
      span.worth_of_cut(k, size, at) <= value
    }
  } by {
    short_half_has_lead(strip, span, index, k, value, min(at, size - at - kerf))
  }
}

proof fn short_half_has_lead(strip: Strip, span: Span, index: Int, k: Int, value: Int, at: Int) {
  require strip.is_right(span), span.is_within_reach(strip.size_count(), index), 0 <= k < lanes
  require span.worth(k, at) > 0, 2 * at + span.layout.shop.kerf <= span.axis().sizes[index]
  require every lead in strip.leads {
    if 2 * lead.size + span.layout.shop.kerf <= span.axis().sizes[index] {
      span.worth_of_cut(k, span.axis().sizes[index], lead.size) <= value
    }
  }

  claim span.worth_of_cut(k, span.axis().sizes[index], at) <= value

  (sums, kerf) = (span.axis(), span.layout.shop.kerf)
  (size, near) = (sums.sizes[index], sums.round_down(at))
  lane_rounds_down(span, k, at, index)
  layout.longer_is_no_worse(
    span.layout,
    span.direction,
    size - at - kerf,
    size - near - kerf,
    span.across(k),
  )
  prove span.begins_with_lead(strip.leads, k, near)
  prove every lead in strip.leads {
    if lead.size <= near and span.worth(k, near) <= span.worth_of_cut(k, near, lead.size) {
      span.worth_of_cut(k, size, near) <= value
    }
  } by {
    lead_comes_first(span, k, size, near, lead.size)
  }
}

// The worth of the size before the one at `index`.
pub spec fn Span.worth_before(self, k: Int, index: Int) -> Int {
  @worth(k, @axis().sizes.get(index - 1) else 0)
}

// Whether a trim, a division or another choice has each lane's true value.
pub spec fn Span.is_covered(self, index: Int, divisions: Choices, others: Choices) -> Bool {
  @are_best_divisions(index, divisions) and every k in 0..lanes {
    @worth(k, @axis().sizes[index])
      == max(@worth_before(k, index), max(others.values[k], divisions.values[k]))
  }
}

// Whether each lane has its true value, by a cut along the strip or else by the other choice.
pub spec fn Span.is_settled(self, index: Int, others: Choices, best: Choices) -> Bool {
  0 <= index < @axis().sizes.size and every k in 0..lanes {
    (value, code) = (best.values[k], best.codes[k])
    value == @worth(k, @axis().sizes[index])
      and value <= max_value
      and if value == 0 {
        code == @first_code()
      } else {
        @is_cut(k, index, value, code)
          or (value > @worth_before(k, index)
            and value == others.values[k]
            and code == others.codes[k])
      }
  }
}

pub proof fn settling_is_right(
  before: Strip,
  after: Strip,
  span: Span,
  divisions: Choices,
  others: Choices,
  best: Choices,
) {
  require before.is_right(span), span.is_covered(before.size_count(), divisions, others)
  require is_settling(
    before,
    after,
    span.axis().sizes[before.size_count()],
    divisions,
    others,
    best,
  )
  claim after.is_right(span) and after.size_count() == before.size_count() + 1
  claim span.is_settled(before.size_count(), others, best)

  (sizes, index) = (span.axis().sizes, before.values.size)
  size = sizes[index]
  axis.sizes_rise(span.axis())
  prove every k in 0..lanes { before.value_at(index - 1, k) == span.worth_before(k, index) }
  prove every k in 0..lanes { best.values[k] == span.worth(k, size) }
  prove every k in 0..lanes {
    trim = before.trim_codes[k] - before.first_cut_code
    if best.values[k] > 0 and best.values[k] == span.worth_before(k, index) {
      span.is_cut(k, index, best.values[k], before.trim_codes[k]) and trim > 0
    }
  }

  prove every k in 0..lanes { span.begins_with_lead(after.leads, k, size) } by {
    if best.values[k] > max(span.worth_before(k, index), divisions.values[k]) {
      prove after.leads[before.leads.size].size == size
    } else {
      if best.values[k] > 0 {
        at = if best.values[k] == span.worth_before(k, index) {
          index - 1
        } else {
          divisions.codes[k] - span.first_code()
        }

        lead_carries_on(span, after.leads, k, index, at)
      }
    }
  }
}

proof fn lead_carries_on(span: Span, leads: [Lead], k: Int, index: Int, at: Int) {
  spec sizes = span.axis().sizes

  require span.layout.is_complete(),
    0 < at < index < sizes.size,
    span.begins_with_lead(leads, k, sizes[at])
  require span.worth(k, sizes[index]) <= span.worth_of_cut(k, sizes[index], sizes[at])
  require span.worth(k, sizes[at]) > 0 or span.worth(k, sizes[index]) > span.worth_before(k, index)

  claim span.begins_with_lead(leads, k, sizes[index])

  axis.sizes_rise(span.axis())
  rest = sizes[index] - sizes[at] - span.layout.shop.kerf
  if at > 0 {
    lane_rounds_down(span, k, rest, index)
    layout.longer_is_no_worse(
      span.layout,
      span.direction,
      span.axis().round_down(rest),
      sizes[index - 1],
      span.across(k),
    )
  }

  prove every lead in leads {
    if lead.size <= sizes[at]
        and span.worth(k, sizes[at]) <= span.worth_of_cut(k, sizes[at], lead.size) {
      span.worth(k, sizes[index]) <= span.worth_of_cut(k, sizes[index], lead.size)
    }
  } by {
    lead_comes_first(span, k, sizes[index], sizes[at], lead.size)
  }
}
