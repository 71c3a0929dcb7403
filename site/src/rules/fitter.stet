// Builds the version for a gap of any length.
import ./joins
import ./pace { Pace, Tempo }
import ./promises { fills, has_nearest_tempo, may_follow }
import ./routes { Routes, finds_every_route, has_move, is_route }
import ./show { Show }
import ./timeline { Time }
import ./tune { BarIndex }
import ./version { Version }

// Straying 1% from the written tempo is as bad as a join that's this many points less smooth.
const cost_per_percent = 5

// `longest` is the longest gap that the routes have been worked out for.
pub type Fitter { pub readonly pace: Pace, pub readonly longest: Time, pub readonly routes: Routes }
  claim @pace.most_bars(@longest) <= @routes.most_bars()

data Choice { start: BarIndex, count: Size, tempo: Tempo, cost: i128 }

pub fn Fitter.new(show: Show, longest: Time) -> Fitter {
  claim result.is_for(show) and result.longest == longest
  claim never panics

  moves = joins.moves(show.tune, show.threshold)
  routes = Routes(moves, show.tune.bars.size - 1, show.pace.most_bars(longest))
  Fitter { pace: show.pace, longest, routes }
}

pub spec fn Fitter.is_for(self, show: Show) -> Bool {
  @pace == show.pace and @routes.goal == show.tune.bars.size - 1 and every from: BarIndex {
    every to: BarIndex {
      has_move(@routes.moves, from, to) == may_follow(show.tune, show.threshold, from, to)
    }
  }
}

pub spec fn Fitter.accepts(self, gap: Time, starts: [BarIndex], version: Version) -> Bool {
  is_route(@routes.moves, @routes.goal, version.bars)
    and starts.has(version.bars[0])
    and fills(@pace, gap, version.bars.size, version.tempo)
}

// The best version that opens at one of `starts`. If several are as good, the one listed first
// wins.
pub fn Fitter.fit(self, gap: Time, starts: [BarIndex]) -> Version? {
  require gap <= @longest
  claim never panics
  claim if result is some(version) {
    @accepts(gap, starts, version) and has_nearest_tempo(@pace, gap, version)
  }

  claim if result is none {
    every version: Version { not @accepts(gap, starts, version) }
  }

  choice = starts.filter_map(start => @best_choice(gap, start)).min_by(best => best.cost) else {
    prove every version: Version { not @accepts(gap, starts, version) } by {
      if @accepts(gap, starts, version) { finds_every_route(@routes, version.bars) }
    }

    return none
  }

  Version { bars: @routes.cheapest(choice.start, choice.count), tempo: choice.tempo }
}

// How many bars a version may have, if it opens at one of `starts`.
pub fn Fitter.bar_counts(self, starts: [BarIndex]) -> List<Size> {
  List
    .filled_by(@routes.most_bars(), moves => Size(moves + 1))
    .filter(count => starts.any(start => @routes.cost(start, count) is not none))
}

// The nearest lengths of gap that could be filled, below and above this one.
pub fn Fitter.shorter_fit(self, gap: Time, starts: [BarIndex]) -> Time? {
  require gap <= @longest

  counts = @bar_counts(starts)
  for length in reverse 0..gap {
    if @pace.can_fill(length, counts) { return length }
  }

  none
}

pub fn Fitter.longer_fit(self, gap: Time, starts: [BarIndex]) -> Time? {
  counts = @bar_counts(starts)
  for length in gap + 1..=@longest {
    if @pace.can_fill(length, counts) { return length }
  }

  none
}

// Weighs each number of bars by the joins and the change of tempo that it would take.
fn Fitter.best_choice(self, gap: Time, start: BarIndex) -> Choice? {
  require gap <= @longest
  claim match result {
    some(best) =>
      1 <= best.count <= @pace.most_bars(gap) and @choice(gap, start, best.count) == best
    none => every count in 1..=@pace.most_bars(gap) { @choice(gap, start, count) is none }
  }

  var best: Choice? = none
  for count in 1..=@pace.most_bars(gap) {
    choice = @choice(gap, start, count) else continue
    if best is some(other) and other.cost <= choice.cost { continue }
    best = choice
  }

  best
}

fn Fitter.choice(self, gap: Time, start: BarIndex, count: Size) -> Choice? {
  require gap <= @longest and 1 <= count <= @pace.most_bars(gap)

  route_cost = try @routes.cost(start, count)
  tempo = try @pace.tempo_for(gap, count)
  strain = (tempo - @pace.written()).abs() * cost_per_percent / @pace.bpm
  Choice { start, count, tempo, cost: i128(route_cost) + strain }
}
