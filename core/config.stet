// What a history is told when it's made. All lengths of time are in microseconds.

import ./reading { Kind, Span }

// Readings stay in buckets this wide, or finer, until they're at least `keep` older than the
// newest.
pub data Tier { width: Int, keep: Int }

pub data Config {
  kind: Kind,
  // From the finest to the widest. Buckets begin at multiples of their width, counted from 1970.
  tiers: List<Tier>,
  // Each bucket counts how many of its readings are at most each of these.
  edges: List<Int>,
  // How far a reading may be ahead of the caller's clock.
  max_lead: Int,
  // How far a reading may be after the newest one, unless the caller confirms it. 0 means no limit.
  max_leap: Int,
}

// The part of a config that a save remembers.
pub data Shape { kind: Kind, tiers: List<Tier>, edges: List<Int> }

// A case's number is the position of the tier at fault.
pub type ConfigProblem =
  | no_tiers
  | bad_span(Int)
  | not_a_multiple(Int)
  | keeps_less(Int)
  | negative_lead
  | negative_leap

pub ConfigProblem is Shown {
  fn text(self) -> Text {
    match self {
      :no_tiers => "there has to be at least one tier"
      :bad_span(at) => "tier {at}'s width and keep have to be from a microsecond to 570 years"
      :not_a_multiple(at) => "tier {at}'s width isn't a multiple of the one before"
      :keeps_less(at) => "tier {at} keeps less time than the one before"
      :negative_lead => "the lead can't be negative"
      :negative_leap => "the leap can't be negative"
    }
  }
}

pub spec fn Config.is_valid(self) -> Bool {
  not @tiers.is_empty()
    and @max_lead >= 0
    and @max_leap >= 0
    and @tiers.all(tier => 1 <= tier.width <= 1 << 54 and 1 <= tier.keep <= 1 << 54)
    and every at in 1..@tiers.size {
      @tiers[at].width % @tiers[at - 1].width == 0 and @tiers[at - 1].keep <= @tiers[at].keep
    }
}

pub fn Config.check(self) fails ConfigProblem {
  claim succeeds == @is_valid()

  if @tiers.is_empty() { fail :no_tiers }
  if @max_lead < 0 { fail :negative_lead }
  if @max_leap < 0 { fail :negative_leap }

  for at, tier in @tiers {
    if Span.of(tier.width) is none or Span.of(tier.keep) is none { fail :bad_span(at) }
    if at == 0 { continue }

    // Otherwise a bucket could straddle two wider ones, and folding would have to split it.
    if tier.width % @tiers[at - 1].width != 0 { fail :not_a_multiple(at) }
    if tier.keep < @tiers[at - 1].keep { fail :keeps_less(at) }
  }
}
