// Fills the background with false passages that look like the route.
//
// The route is a long corridor that packs itself tightly and has no dead ends. So false passages
// are long too, keep close to what's already dug, and are steered to turn as often as it does.
import random { Rng }
import ./grid { Side }
import ./maze { Maze }
import ./turns { Turns, is_turn }

const max_attempts = 12
const close_enough = 0.01
const tolerance = 0.05  // what "about as often" is taken to mean

// How much a passage wants to enter a cell that has 0, 1, 2 or 3 undug neighbors. Taking the
// cramped cells first leaves few pockets, which could only be filled by short stubs.
const appeal = [1.0, 40.0, 6.0, 1.0]

// The chance that one of the first passages starts from a given cell at the route's edge.
const fork_chance = 0.15

// For each turn that the passages are behind, the odds of turning are multiplied by this.
const steering = 1.3
const max_steering_turns = 25.0

// Strict passages and lanes may get this many turns off their aim before they're set right.
const slack_turns = 1.0

// Lanes of at least this many cells count as equally long, so that looking down them stays cheap.
const sight = 64

// Ways to dig, in the order that they're tried. Long passages hide the route best, but the walls
// that they run into can force too many turns on them, or too few.
// - `side_by_side`: the first passages grow together. Those would cut lanes short.
// - `ends_early`: a passage stops where its only way on would lead further from the aim.
// - `steps`: gives the cells that a passage may enter next.
table Style | side_by_side: Bool | ends_early: Bool | steps: fn(Digger, Int) -> List<Int> {
  free      | true               | false            | Digger.undug_around
  strict    | true               | true             | Digger.steps_within_slack
  exact     | true               | true             | Digger.steps_nearest_aim
  lanes     | false              | false            | Digger.steps_along_lane
}

// Digs every cell that's off the route, in the first style that turns about as often as it does.
pub fn fill(bare: Maze, edit rng: Rng) -> Maze {
  claim result.grid == bare.grid and result.route == bare.route

  var best = Attempt { maze: bare, miss: F64.infinity() }
  for style in Style.all {
    attempt = closest_attempt(bare, style, edit rng)
    if attempt.miss < best.miss { best = attempt }
    if best.miss <= tolerance { break }
  }

  best.maze
}

// `miss` is how far the false passages' share of turns is from the route's. Stubs of one cell
// have no steps to judge by, so a maze with nothing else misses by as much as any can.
data Attempt { maze: Maze, miss: F64 }

// The last pockets leave no choice of direction, so an attempt can miss its aim. The next one then
// aims off by as much the other way, and the closest is kept.
fn closest_attempt(bare: Maze, style: Style, edit rng: Rng) -> Attempt {
  claim result.maze.grid == bare.grid and result.maze.route == bare.route

  target = turns.on_route(bare).rate() else panic("a route has at least one pixel's four cells")
  var best = Attempt { maze: bare, miss: F64.infinity() }, aim = target
  for _ in 0..max_attempts {
    var digger = Digger { maze: bare, is_on_route: bare.route_flags(), aim, style }
    digger.dig_all(edit rng)
    rate = turns.off_route(digger.maze).rate()
    miss = if rate is some(share) { (share - target).abs() } else { 1.0 }
    if miss < best.miss { best = Attempt { maze: digger.maze, miss } }
    if miss <= close_enough { break }
    aim += target - (rate else break)
  }

  best
}

type Digger { maze: Maze, is_on_route: List<Bool>, aim: F64, style: Style, tally: Turns = Turns {} }

// The growing end of a false passage.
data Tip { previous: Int, here: Int }

fn Digger.dig_all(edit self, edit rng: Rng) {
  var starts = if @style.side_by_side { @dig_first_passages(edit rng) } else { [] }
  starts.extend(@maze.route.cells)

  var put_off = Deque<Int>()
  @dig_from(starts, edit put_off, edit rng)
  @dig_refused_steps(put_off, edit rng)
}

// Grows passages side by side from the route, and returns their cells. One alone would wrap itself
// around the route, which would outline the picture and leave the solver with hardly a fork.
fn Digger.dig_first_passages(edit self, edit rng: Rng) -> List<Int> {
  var tips = List<Tip>()
  for cell in copy @maze.route.cells {
    if rng.chance(fork_chance) and @branch(cell, edit rng) is some(tip) { tips.push(tip) }
  }

  @grow(tips, edit rng)
}

// Digs one passage at a time, from these cells and then from its own, until the style allows no
// more. A cell that it may have refused a step from is put off.
fn Digger.dig_from(edit self, take starts: List<Int>, edit put_off: Deque<Int>, edit rng: Rng) {
  while starts.size > 0 {
    place = rng.below(starts.size)
    if @branch(starts[place], edit rng) is some(tip) {
      starts.extend(@grow([tip], edit rng))
    } else {
      start = starts.swap_remove(place)
      if @style.ends_early { put_off.push_back(start) }
    }
  }
}

// Every cell has to be dug in the end, even by a step that the style has refused. The oldest go
// first, since newer ones would cut across them and force yet more turns.
fn Digger.dig_refused_steps(edit self, take put_off: Deque<Int>, edit rng: Rng) {
  while put_off.pop_front() is some(start) {
    first = rng.choice(@undug_around(start)) else continue
    tip = @fork(start, first)
    starts = @grow([tip], edit rng) + [start]
    @dig_from(starts, edit put_off, edit rng)
  }
}

// Begins a passage from a dug cell, if there's a step to take.
fn Digger.branch(edit self, start: Int, edit rng: Rng) -> Tip? {
  first = try rng.choice(@choices(start))
  @fork(start, first)
}

fn Digger.fork(edit self, start: Int, first: Int) -> Tip {
  // Long passages have too few forks to steer by.
  if @style.ends_early and not @is_on_route[start] { @tally.add(@would_turn(start, first)) }
  @maze.dig(start, first)
  Tip { previous: start, here: first }
}

// Lets passages take a step each in turn until all have ended, and returns their cells.
fn Digger.grow(edit self, tips: [Tip], edit rng: Rng) -> List<Int> {
  var cells = List<Int>(), waiting = Deque<Tip>()
  for tip in tips { waiting.push_back(tip) }
  while waiting.pop_front() is some(tip) {
    cells.push(tip.here)
    if @advance(tip, edit rng) is some(further) { waiting.push_back(further) }
  }

  cells
}

// Digs a passage one cell further, or returns none if it ends here.
fn Digger.advance(edit self, tip: Tip, edit rng: Rng) -> Tip? {
  choices = @choices(tip.here)
  weights = choices.map(next => @weight(next, is_turn(tip.previous, tip.here, next)))
  next = choices[try rng.weighted(weights)]
  @tally.add(is_turn(tip.previous, tip.here, next))
  @maze.dig(tip.here, next)
  Tip { previous: tip.here, here: next }
}

fn Digger.weight(self, next: Int, would_turn: Bool) -> F64 {
  weight = appeal[@undug_around(next).size]
  share = @aim.clamp(0.001, 0.999)  // Neither choice is ruled out, as it may be the only one.
  if not would_turn { return weight * (1.0 - share) }

  weight * share * steering.pow(@turns_behind().clamp(-max_steering_turns, max_steering_turns))
}

fn Digger.turns_behind(self) -> F64 { @aim * F64(@tally.steps) - F64(@tally.turns) }

// The cells that a passage may enter next. A step off the route isn't counted, so any will do.
fn Digger.choices(self, cell: Int) -> List<Int> {
  if @is_on_route[cell] { @undug_around(cell) } else { (@style.steps)(self, cell) }
}

fn Digger.steps_within_slack(self, cell: Int) -> List<Int> {
  behind = @turns_behind()
  @undug_around(cell).filter(next => {
    if @would_turn(cell, next) { behind > -slack_turns } else { behind < slack_turns }
  })
}

// This has no slack, for pockets with so few steps that each turn counts. Any step puts the
// passages `aim` further behind, and a turn then makes up 1. So turning ends up nearer the aim just
// when going straight would leave them over half a turn behind.
fn Digger.steps_nearest_aim(self, cell: Int) -> List<Int> {
  should_turn = @turns_behind() + @aim > 0.5
  @undug_around(cell).filter(next => @would_turn(cell, next) == should_turn)
}

// Runs the length of a narrow background, where crossing it turns too often.
fn Digger.steps_along_lane(self, cell: Int) -> List<Int> {
  if @turns_behind() < slack_turns { @longest_lane(cell) } else { @undug_around(cell) }
}

// The first cell of the longest straight lane from here, if there's one. Straight on wins a tie.
fn Digger.longest_lane(self, cell: Int) -> List<Int> {
  longest = Side.all.max_by(side => {
    (@lane_length(cell, side), not @would_turn(cell, cell + @maze.grid.offset(side)))
  })

  side = longest else panic("a cell has sides")
  if @lane_length(cell, side) > 0 { [cell + @maze.grid.offset(side)] } else { [] }
}

fn Digger.lane_length(self, cell: Int, side: Side) -> Int {
  var length = 0, here = cell
  while length < sight and @maze.grid.beside(here, side) is some(next) and not @maze.is_dug(next) {
    length += 1
    here = next
  }

  length
}

fn Digger.would_turn(self, cell: Int, next: Int) -> Bool {
  previous = @maze.before(cell) else panic("a false passage leads back to the route")
  is_turn(previous, cell, next)
}

fn Digger.undug_around(self, cell: Int) -> List<Int> {
  var around = List<Int>()
  for side in Side.all {
    if @maze.grid.beside(cell, side) is some(next) and not @maze.is_dug(next) { around.push(next) }
  }

  around
}
