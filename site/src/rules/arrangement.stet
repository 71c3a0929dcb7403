// A show, with the music for each of its gaps. Whatever the page draws or plays comes from here.
import ./fitter { Fitter }
import ./opening { Opening }
import ./pace { bar_time }
import ./promises {
  acceptable_keeps_promises, has_nearest_tempo, is_acceptable, keeps_promises, last_opening,
  opens_as_wanted, would_do,
}
import ./show { Show }
import ./timeline { Span, Time, max_length }
import ./tune { BarIndex, Join }
import ./version { Version, run }

// `versions` has an item for each gap, which is none if that gap can't be fitted.
pub type Arrangement {
  pub readonly show: Show,
  pub readonly versions: List<Version?>,
  fitter: Fitter,
}
  claim @versions.size == @show.timeline.breaks.size + 1
  claim are_settled(@show, @versions)
  claim @fitter.is_for(@show) and @show.timeline.length <= @fitter.longest

spec fn are_settled(show: Show, versions: [Version?]) -> Bool {
  every index, version in versions {
    is_settled(show, index, last_opening(versions[..index]), version)
  }
}

// A version keeps every promise, and a gap goes without one only if none at all would do.
pub spec fn is_settled(show: Show, index: Size, previous: BarIndex?, found: Version?) -> Bool {
  gap = show.timeline.gap(index)
  match found {
    some(version) => would_do(show, index, version)
      and opens_as_wanted(show, index, previous, version)
      and keeps_promises(show, gap, version)
      and has_nearest_tempo(show.pace, gap.end - gap.start, version)
    none => every version: Version { not would_do(show, index, version) }
  }
}

pub fn Arrangement.new(take show: Show) -> Arrangement {
  claim result.show == show
  claim are_fitted(show, result.fitter, result.versions) and result.fitter == fitter_for(show)

  // The other claims would hold of a search that gave up, or never finished.
  claim never panics
  claim terminates

  fitter = fitter_for(show)
  var versions = List<Version?>(), previous: BarIndex? = none
  for index in 0..=show.timeline.breaks.size {
    invariant versions.size == index and are_settled(show, versions)
    invariant previous == last_opening(versions) and are_fitted(show, fitter, versions)

    found = fit_gap(show, fitter, index, previous)
    if found is some(version) { previous = version.bars[0] }
    versions.push(found)
  }

  Arrangement { show, versions, fitter }
}

spec fn are_fitted(show: Show, fitter: Fitter, versions: [Version?]) -> Bool {
  every index, version in versions {
    version == fit_gap(show, fitter, index, last_opening(versions[..index]))
  }
}

// Each gap has the same bars and tempo, or is flagged just the same, whatever Ring out is set to.
pub proof fn ring_out_changes_no_version(show: Show, other: Show) {
  require identical(other, Show { ..show, ring_out: other.ring_out })
  claim Arrangement(other).versions == Arrangement(show).versions

  first_versions_agree(show, other, show.timeline.breaks.size + 1)
}

proof fn first_versions_agree(show: Show, other: Show, count: Int) {
  require identical(other, Show { ..show, ring_out: other.ring_out })
  require 0 <= count <= show.timeline.breaks.size + 1
  claim Arrangement(other).versions[..count] == Arrangement(show).versions[..count]

  if count > 0 { first_versions_agree(show, other, count - 1) }
}

fn fitter_for(show: Show) -> Fitter {
  Fitter(show, min(show.timeline.length + lookahead(show), max_length))
}

// How much longer a gap is tried, when looking for a length that would fit. No repeat is longer
// than the tune, so the next such length is never further off than the whole tune at its slowest.
fn lookahead(show: Show) -> Int {
  (show.tune.bars.size * bar_time).ceil_div(show.pace.slowest()) + show.pace.silence
}

fn fit_gap(show: Show, fitter: Fitter, index: Size, previous: BarIndex?) -> Version? {
  require index <= show.timeline.breaks.size and show.timeline.length <= fitter.longest
  proved require fitter.is_for(show)
  claim is_settled(show, index, previous, result)

  (length, opening) = (show.timeline.gap(index).length(), show.timeline.opening(index))
  var found = fitter.fit(length, opening.preferred(show.tune, previous))
  if found is none { found = fitter.fit(length, opening.allowed(show.tune)) }
  if found is some(version) {
    proof acceptable_keeps_promises(show, index, version)
  }

  found
}

pub fn Arrangement.gap(self, index: Size) -> Span { @show.timeline.gap(index) }

fn Arrangement.starts(self, index: Size) -> List<BarIndex> {
  @show.timeline.opening(index).allowed(@show.tune)
}

// Two breaks that touch leave an empty gap, which needs no music.
pub fn Arrangement.is_flagged(self, index: Size) -> Bool {
  @versions[index] is none and @gap(index).length() > 0
}

pub fn Arrangement.flagged(self) -> List<Size> {
  claim every index, version in @versions {
    gap = @show.timeline.gap(index)
    result.has(index) == (version is none and gap.start < gap.end)
  }

  List.filled_by(@versions.size, index => Size(index)).filter(index => @is_flagged(index))
}

// For each join that's used, the gaps that use it.
pub fn Arrangement.gaps_by_join(self) -> Map<Join, List<Size>> {
  var gaps = Map<Join, List<Size>>()
  for index, version in @versions {
    music = version else continue
    for join, _ in music.join_counts() { gaps.get_or_insert(join, []).push(index) }
  }

  gaps
}

// The nearest lengths, shorter and longer, that would clear a gap's flag under its choice. If no
// shorter one would, it can be closed up.
pub fn Arrangement.remedies(self, index: Size) -> List<Time> {
  (length, starts) = (@gap(index).length(), @starts(index))
  var nearest: List<Time> = [@fitter.shorter_fit(length, starts) else 0]
  if @fitter.longer_fit(length, starts) is some(longer) { nearest.push(longer) }
  nearest.filter(other => @show.timeline.can_resize_gap(index, other))
}

// The best version that would fit a gap as it is, from any bar at all and whatever its choice.
pub fn Arrangement.best_from_any_bar(self, index: Size) -> Version? {
  require index < @versions.size
  claim match result {
    some(version) => is_acceptable(@show, @show.timeline.gap(index), version)
    none => every version: Version { not is_acceptable(@show, @show.timeline.gap(index), version) }
  }

  @fitter.fit(@gap(index).length(), run(0, @show.tune.ending))
}

// Where to put a break of this length in a gap: near its middle, with music that fits on both sides
// if that can be had.
pub fn Arrangement.place_for_break(self, index: Size, length: Time) -> Span {
  gap = @gap(index)
  spare = gap.length() - length
  leads = List.filled_by(spare + 1, lead => lead).sorted_by(lead => (2 * lead - spare).abs())
  before = @fitter.bar_counts(@starts(index))
  after = @fitter.bar_counts(Opening.top.allowed(@show.tune))
  fitting = leads.first_where(
    lead => @show.pace.can_fill(lead, before) and @show.pace.can_fill(spare - lead, after)
  )
  start = gap.start + (fitting else leads[0])
  Span { start, end: start + length }
}
