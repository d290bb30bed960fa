// The rules of painting: which moves are legal, what they do to other panels, and what they pay.
part symmetry

import ./draft { Color, Draft, Painter, Shelf, color_count, each_painter_gets_paint }
import ./truck { Motif, Panel, Truck, design_count, mirror, panel_count }

// What a painter is charged for each panel that they strand, in rupees.
pub const penalty = 300

pub table Job  | multiple: Int {
  opening      | 1
  own_mirror   | 1
  rival_mirror | 2
}

// For each color, whether a panel can still take it.
pub type Options = [Bool; color_count]
pub data Coat { color: Color, painter: Painter, job: Job, pay: Int }
pub type Surface = bare(options: Options) | painted(Coat) | stranded(charged_to: Painter)
pub type Surfaces = [Surface; panel_count]

// The truck during the draft, when any color is possible anywhere.
pub const unpainted: Surfaces = [:bare([true; color_count]); panel_count]

pub data Move { panel: Panel, color: Color }

// What a move paid, and the panels that it was charged for.
pub data Receipt { job: Job, pay: Int, stranded: List<Panel> }

pub type Refusal =
  | already_painted
  | is_stranded
  | reserved_for(Color)
  | out_of_paint
  | clashes_with(Panel)

pub type Game {
  pub readonly truck: Truck,
  pub readonly surfaces: Surfaces,
  pub readonly shelves: [Shelf; 2],
  pub readonly turn: Painter,
}
  // Touching panels never share a color.
  claim every a in 0..panel_count, b in 0..panel_count {
    if @truck.designs_touch(a, b) and @surfaces[a].color() is some(color) {
      @surfaces[b].color() != color
    }
  }
  // Painted mirror panels always do.
  claim every panel in 0..panel_count {
    if @surfaces[panel] is :painted(coat) and @surfaces[mirror(panel)] is :painted(other) {
      coat.color == other.color
    }
  }
  // The options that are tracked are exactly the possible colors, and a stranded panel has none.
  claim every panel in 0..panel_count, color: Color {
    if @surfaces[panel] is not :painted(_) {
      @surfaces[panel].allows(color) == is_possible(@truck, @surfaces, @shelves, panel, color)
    }
  }
  // A panel with no options is marked as stranded.
  claim every surface in @surfaces {
    if surface is :bare(options) { options.has(true) }
  }
  // While a panel is bare, the painter whose turn it is has a move.
  claim every panel in 0..panel_count {
    if @surfaces[panel] is :bare(_) { has_move(@surfaces, @shelves[Int(@turn)]) }
  }

// The first of those claims in terms of the grid's cells, so that it doesn't rest on
// `designs_touch`.
pub proof fn colors_differ_across_every_edge(game: Game, a: Panel, b: Panel) {
  require a != b and truck.side_of(a) == truck.side_of(b)
  require truck.share_edge(
    game.truck.designs[a % design_count],
    game.truck.designs[b % design_count],
  )
  claim if game.surfaces[a] is :painted(coat) and game.surfaces[b] is :painted(other) {
    coat.color != other.color
  }
}

spec fn has_move(surfaces: Surfaces, shelf: Shelf) -> Bool {
  any panel in 0..panel_count, color: Color {
    surfaces[panel].allows(color) and shelf[Int(color)] > 0
  }
}

pub spec fn bare_count(surfaces: Surfaces) -> Int { surfaces.count(surface => surface is :bare(_)) }

spec fn is_stocked(shelves: [Shelf; 2], color: Color) -> Bool {
  shelves[0][Int(color)] > 0 or shelves[1][Int(color)] > 0
}

// What it means for an unpainted panel to be able to take a color.
spec fn is_possible(
  truck: Truck,
  surfaces: Surfaces,
  shelves: [Shelf; 2],
  panel: Panel,
  color: Color,
) -> Bool {
  is_stocked(shelves, color)
    and (if surfaces[mirror(panel)] is :painted(coat) { coat.color == color } else { true })
    and every other in 0..panel_count {
      if truck.designs_touch(panel, other) { surfaces[other].color() != color }
    }
}

pub fn Game.new(truck: Truck, player: Shelf, computer: Shelf, first: Painter) -> Game {
  require player.any(coats => coats > 0) and computer.any(coats => coats > 0)

  var options = [false; color_count]
  for index in 0..color_count { options[index] = player[index] > 0 or computer[index] > 0 }
  Game { truck, surfaces: [:bare(options); panel_count], shelves: [player, computer], turn: first }
}

// Whoever picked first also paints first. Painting second, they won 222 of 322 games between
// journeymen, which is less fair.
pub fn Game.after_draft(truck: Truck, draft: Draft) -> Game {
  require draft.turn() is none
  claim never panics
  claim result.truck == truck and result.turn == draft.first
  claim every surface in result.surfaces { surface is :bare(_) }
  claim every painter: Painter { result.wages(painter) == 0 }

  // Each painter starts with the paint in the pots that they picked, and no other.
  claim every painter: Painter, color: Color {
    result.coats(painter, color) == draft.picked_coats(painter, color)
  }

  proof each_painter_gets_paint(draft, :player)
  proof each_painter_gets_paint(draft, :computer)
  Game(truck, draft.shelf(:player), draft.shelf(:computer), draft.first)
}

pub fn pay(motif: Motif, job: Job) -> Int { motif.rupees * job.multiple }

pub proof fn a_rivals_mirror_pays_most(motif: Motif, job: Job) {
  claim if job != :rival_mirror { 0 < pay(motif, job) < pay(motif, :rival_mirror) }
}

pub fn Receipt.charge(self) -> Int { penalty * @stranded.size }
pub fn Receipt.net(self) -> Int { @pay - @charge() }

pub fn Surface.color(self) -> Color? {
  if self is :painted(coat) { coat.color } else { none }
}

pub fn Surface.allows(self, color: Color) -> Bool { self is :bare(options) and options[Int(color)] }

pub fn Game.coats(self, painter: Painter, color: Color) -> Size {
  @shelves[Int(painter)][Int(color)]
}

// The panels that are neither painted nor stranded.
pub fn Game.panels_left(self) -> Size { @surfaces.count(surface => surface is :bare(_)) }

pub fn Game.is_over(self) -> Bool {
  claim result == every surface in @surfaces { surface is :painted(_) | :stranded(_) }

  not @surfaces.any(surface => surface is :bare(_))
}

pub fn Game.is_legal(self, painter: Painter, move: Move) -> Bool {
  @surfaces[move.panel].allows(move.color) and @coats(painter, move.color) > 0
}

// This holds out of turn too, which is how the computer counts the pay on offer to its rival.
pub proof fn legal_moves_follow_the_rules(game: Game, painter: Painter, move: Move) {
  claim game.is_legal(painter, move)
    == (game.surfaces[move.panel] is not :painted(_)
      and is_possible(game.truck, game.surfaces, game.shelves, move.panel, move.color)
      and game.coats(painter, move.color) > 0)
}

// By panel and then by color, with no move listed twice.
spec fn are_in_order(moves: [Move]) -> Bool {
  every later in 0..moves.size, earlier in 0..later {
    (a, b) = (moves[earlier], moves[later])
    a.panel < b.panel or (a.panel == b.panel and Int(a.color) < Int(b.color))
  }
}

pub fn Game.legal_moves(self) -> List<Move> {
  claim every move: Move { result.has(move) == @is_legal(@turn, move) }
  claim result.is_empty() == @is_over()
  claim are_in_order(result)
  claim never panics

  var moves = List<Move>()
  for panel in 0..panel_count {
    for index, color in Color.all {
      invariant are_in_order(moves)
      invariant every move: Move {
        is_tried = move.panel < panel or (move.panel == panel and Int(move.color) < index)
        moves.has(move) == (is_tried and @is_legal(@turn, move))
      }

      if @is_legal(@turn, Move { panel, color }) { moves.push(Move { panel, color }) }
    }
  }

  prove every panel in 0..panel_count, color: Color {
    moves.has(Move { panel, color })
      == (@surfaces[panel].allows(color) and @shelves[Int(@turn)][Int(color)] > 0)
  }

  prove if moves.is_empty() { not has_move(@surfaces, @shelves[Int(@turn)]) }
  moves
}

// Two of the legal moves differ in color, or are on two panels that aren't mirrors.
pub spec fn Game.has_choice(self) -> Bool {
  any a: Move, b: Move {
    @is_legal(@turn, a)
      and @is_legal(@turn, b)
      and (a.color != b.color or a.panel % design_count != b.panel % design_count)
  }
}

// Returns the move to make for a painter who has no choice on their turn. A panel and its mirror in
// one color are no choice, and the near one is listed first.
pub fn Game.forced_move(self) -> Move? {
  claim (result is none) == (@has_choice() or @is_over())
  claim if result is some(move) { @is_legal(@turn, move) }
  claim if result is some(move) and @is_legal(@turn, Move { ..move, panel: mirror(move.panel) }) {
    truck.side_of(move.panel) is :near
  }

  moves = @legal_moves()

  // A design has only two panels, so three moves can't all give it the same color.
  prove if moves.size > 2 { @has_choice() } by {
    prove @is_legal(@turn, moves[0]) and @is_legal(@turn, moves[1]) and @is_legal(@turn, moves[2])
  }

  match moves {
    [only] => only
    [near, far] if far.panel == mirror(near.panel) and far.color == near.color => near
    else => none
  }
}

fn can_move(surfaces: Surfaces, shelf: Shelf) -> Bool {
  claim result == has_move(surfaces, shelf)

  surfaces.any(surface => Color.all.any(color => surface.allows(color) and shelf[Int(color)] > 0))
}

// The panel is waiting for its mirror's color, and can still take it.
spec fn Game.is_reserved(self, panel: Panel, color: Color) -> Bool {
  @surfaces[mirror(panel)].color() == color and @surfaces[panel].allows(color)
}

spec fn Game.is_true_reason(self, move: Move, reason: Refusal) -> Bool {
  match reason {
    :already_painted => @surfaces[move.panel] is :painted(_)
    :is_stranded => @surfaces[move.panel] is :stranded(_)
    :reserved_for(color) => color != move.color and @is_reserved(move.panel, color)
    :out_of_paint => @coats(@turn, move.color) == 0
    :clashes_with(other) => truck.side_of(other) == truck.side_of(move.panel)
      and @truck.designs_touch(move.panel, other)
      and (@surfaces[other].color() == move.color or @is_reserved(other, move.color))
  }
}

// Says why the painter whose turn it is can't make this move, or returns none if they can.
pub fn Game.refusal(self, move: Move) -> Refusal? {
  claim (result is none) == @is_legal(@turn, move)
  claim if result is some(reason) { @is_true_reason(move, reason) }

  if @is_legal(@turn, move) { return none }
  match @surfaces[move.panel] {
    :painted(_) => return :already_painted
    :stranded(_) => return :is_stranded
    :bare(_) => {}
  }

  if @surfaces[mirror(move.panel)].color() is some(reserved) and reserved != move.color {
    return :reserved_for(reserved)
  }

  for other, surface in @surfaces {
    invariant every done in 0..other {
      if is_stocked(@shelves, move.color) and @truck.designs_touch(move.panel, done) {
        @surfaces[done].color() != move.color
      }
    }

    if @truck.designs_touch(move.panel, other) and surface.color() == move.color {
      neighbor = truck.panel_at(truck.side_of(move.panel), truck.design_index(other))

      // A stranded neighbor has lost its reservation, because the color has run out.
      if @surfaces[neighbor] is not :stranded(_) { return :clashes_with(neighbor) }
    }
  }

  prove @surfaces[move.panel].allows(move.color)
    == is_possible(@truck, @surfaces, @shelves, move.panel, move.color)
  prove is_possible(@truck, @surfaces, @shelves, move.panel, move.color)
    == is_stocked(@shelves, move.color)
  :out_of_paint
}

// What it would count as, if this painter painted this panel.
pub fn Game.job_at(self, painter: Painter, panel: Panel) -> Job {
  :painted(coat) = @surfaces[mirror(panel)] else return :opening
  if coat.painter == painter { :own_mirror } else { :rival_mirror }
}

// Makes a move for the painter whose turn it is. They move again if their rival then can't.
pub fn Game.paint(edit self, move: Move) -> Receipt {
  // A move is refused only if it breaks a rule, and then nothing changes.
  claim succeeds
    == ((old @surfaces)[move.panel] is not :painted(_)
      and is_possible(@truck, old @surfaces, old @shelves, move.panel, move.color)
      and (old self).coats(old @turn, move.color) > 0)
  claim if fails { identical(self, old self) }
  claim @truck == old @truck

  // It paints that panel and no other, with one of the painter's own coats.
  claim if succeeds {
    @surfaces[move.panel]
      == :painted(Coat { color: move.color, painter: old @turn, job: result.job, pay: result.pay })
  }

  claim every panel in 0..panel_count {
    if panel != move.panel { @surfaces[panel].color() == (old @surfaces)[panel].color() }
  }

  claim every painter: Painter, color: Color {
    used = if succeeds and painter == old @turn and color == move.color { 1 } else { 0 }
    @coats(painter, color) == (old self).coats(painter, color) - used
  }

  // A panel that's painted or stranded stays as it is, so it's never paid or charged again.
  claim every panel in 0..panel_count {
    if (old @surfaces)[panel] is not :bare(_) { @surfaces[panel] == (old @surfaces)[panel] }
  }

  // The receipt lists each panel that lost its last option, once, and they're charged to the mover.
  claim if succeeds {
    every panel in 0..panel_count {
      is_lost = (old @surfaces)[panel] is :bare(_) and @surfaces[panel] is :stranded(_)
      result.stranded.count(each => each == panel) == (if is_lost { 1 } else { 0 })
        and (if is_lost { @surfaces[panel] == :stranded(old @turn) })
    }
  }

  // The mover earns the panel's rate, doubled for a rival's mirror, less Rs 300 for each of those.
  claim if succeeds {
    is_rivals = (old @surfaces)[mirror(move.panel)] is :painted(coat) and coat.painter != old @turn
    result.pay == @truck.design(move.panel).motif.rupees * (if is_rivals { 2 } else { 1 })
  }

  claim if succeeds {
    every painter: Painter {
      gain = if painter == old @turn { result.pay - 300 * result.stranded.size } else { 0 }
      @wages(painter) == (old self).wages(painter) + gain
    }
  }

  // The turn goes to the rival if they have a move, and otherwise stays with the mover.
  claim if succeeds {
    rival = (old @turn).rival()
    @turn == if has_move(@surfaces, @shelves[Int(rival)]) { rival } else { old @turn }
  }

  // This sums up the change, for the proofs about the search.
  claim if succeeds {
    leads_to(old self, move, self) and result.stranded.size <= panel_count
  }

  claim if succeeds {
    @lead(old @turn) == (old self).lead(old @turn) + result.pay - 300 * result.stranded.size
  }

  // Each move leaves fewer bare panels, so the game ends.
  claim if succeeds { bare_count(@surfaces) < bare_count(old @surfaces) }

  if @refusal(move) is some(reason) { fail reason }
  prove is_possible(@truck, @surfaces, @shelves, move.panel, move.color)
  painter = @turn
  job = @job_at(painter, move.panel)
  coat = Coat { color: move.color, painter, job, pay: pay(@truck.design(move.panel).motif, job) }
  @surfaces[move.panel] = :painted(coat)
  @shelves[Int(painter)][Int(move.color)] -= 1
  has_run_out = @shelves.all(shelf => shelf[Int(move.color)] == 0)
  stroke = Stroke { move, painter, has_run_out }
  prove every earner: Painter {
    earned(@surfaces, earner)
      == earned(old @surfaces, earner) + (if earner == painter { coat.pay } else { 0 })
  }

  stranded = restrict_panels(edit @surfaces, @truck, stroke)
  prove every panel in 0..panel_count {
    @surfaces[panel].color()
      == if panel == move.panel { move.color } else { (old @surfaces)[panel].color() }
  }

  prove every panel in 0..panel_count, color: Color {
    is_possible(@truck, @surfaces, @shelves, panel, color)
      == (is_possible(@truck, old @surfaces, old @shelves, panel, color)
        and not rules_out(@truck, stroke, panel, color))
  } by {
    possible_after(@truck, old @surfaces, old @shelves, @surfaces, @shelves, stroke, panel, color)
  }

  prove every panel in 0..panel_count, color: Color {
    if @surfaces[panel] is not :painted(_) {
      @surfaces[panel].allows(color) == is_possible(@truck, @surfaces, @shelves, panel, color)
    }
  }

  proof somebody_can_move(@truck, @surfaces, @shelves)
  if can_move(@surfaces, @shelves[Int(painter.rival())]) { @turn = painter.rival() }
  Receipt { job, pay: coat.pay, stranded }
}

spec fn rules_out(truck: Truck, stroke: Stroke, panel: Panel, color: Color) -> Bool {
  if color == stroke.move.color {
    stroke.has_run_out or truck.designs_touch(panel, stroke.move.panel)
  } else {
    panel == mirror(stroke.move.panel)
  }
}

// A stroke makes no color possible, and makes impossible just those that it rules out.
proof fn possible_after(
  truck: Truck,
  before: Surfaces,
  shelves_before: [Shelf; 2],
  after: Surfaces,
  shelves_after: [Shelf; 2],
  stroke: Stroke,
  panel: Panel,
  color: Color,
) {
  require before[stroke.move.panel].color() is none
  require every other in 0..panel_count {
    after[other].color()
      == if other == stroke.move.panel { stroke.move.color } else { before[other].color() }
  }

  require is_stocked(shelves_after, color)
    == (is_stocked(shelves_before, color)
      and not (color == stroke.move.color and stroke.has_run_out))
  claim is_possible(truck, after, shelves_after, panel, color)
    == (is_possible(truck, before, shelves_before, panel, color)
      and not rules_out(truck, stroke, panel, color))
}

// A bare panel has an option, and an option needs paint that one of the painters has.
proof fn somebody_can_move(truck: Truck, surfaces: Surfaces, shelves: [Shelf; 2]) {
  require every panel in 0..panel_count, color: Color {
    if surfaces[panel].allows(color) { is_possible(truck, surfaces, shelves, panel, color) }
  }

  require every panel in 0..panel_count {
    if surfaces[panel] is :bare(options) { options.has(true) }
  }

  claim every panel in 0..panel_count {
    if surfaces[panel] is :bare(_) {
      has_move(surfaces, shelves[0]) or has_move(surfaces, shelves[1])
    }
  }
}

// A move that has just been made. `has_run_out` says that it used the last coat of its color.
data Stroke { move: Move, painter: Painter, has_run_out: Bool }

// Takes away the options that a stroke rules out, and returns the panels that this strands.
fn restrict_panels(edit surfaces: Surfaces, truck: Truck, stroke: Stroke) -> List<Panel> {
  claim result.size <= panel_count
  claim every panel in 0..panel_count {
    surfaces[panel] == restricted((old surfaces)[panel], panel, truck, stroke)
  }

  claim every panel in 0..panel_count {
    is_lost = (old surfaces)[panel] is :bare(_) and surfaces[panel] is :stranded(_)
    result.count(each => each == panel) == (if is_lost { 1 } else { 0 })
  }

  claim every painter: Painter {
    charge = if painter == stroke.painter { penalty * result.size } else { 0 }
    earned(surfaces, painter) == earned(old surfaces, painter) - charge
  }

  var stranded = List<Panel>()
  for panel in 0..panel_count {
    if surfaces[panel] is not :bare(_) { continue }
    surfaces[panel] = restricted(surfaces[panel], panel, truck, stroke)
    if surfaces[panel] is :stranded(_) { stranded.push(panel) }
  }

  stranded
}

fn restricted(surface: Surface, panel: Panel, truck: Truck, stroke: Stroke) -> Surface {
  :bare(options) = surface else return surface
  color = Int(stroke.move.color)
  is_blocked = stroke.has_run_out or truck.designs_touch(panel, stroke.move.panel)
  var left = if panel == mirror(stroke.move.panel) { [false; color_count] } else { options }
  left[color] = options[color] and not is_blocked
  if left.has(true) { :bare(left) } else { :stranded(stroke.painter) }
}

// All that a legal move does to a game.
pub spec fn leads_to(before: Game, move: Move, after: Game) -> Bool {
  rival = before.turn.rival()
  after.truck == before.truck
    and (every panel in 0..panel_count {
      after.surfaces[panel] == surface_after(before, move, panel)
    })
    and (every painter: Painter, color: Color {
      used = if painter == before.turn and color == move.color { 1 } else { 0 }
      after.coats(painter, color) == before.coats(painter, color) - used
    })
    and after.turn
      == if has_move(after.surfaces, after.shelves[Int(rival)]) { rival } else { before.turn }
}

spec fn surface_after(game: Game, move: Move, panel: Panel) -> Surface {
  painter = game.turn
  if panel == move.panel {
    job = game.job_at(painter, panel)
    :painted(Coat {
      color: move.color,
      painter,
      job,
      pay: pay(game.truck.design(panel).motif, job),
    })
  } else {
    has_run_out = game.coats(:player, move.color) + game.coats(:computer, move.color) == 1
    restricted(game.surfaces[panel], panel, game.truck, Stroke { move, painter, has_run_out })
  }
}

pub data Preview { game: Game, receipt: Receipt }

// Returns what a legal move would lead to, without making it.
pub fn Game.preview(self, move: Move) -> Preview {
  require @is_legal(@turn, move)
  claim never panics
  claim terminates
  claim leads_to(self, move, result.game)
  claim result.receipt.net() == result.game.lead(@turn) - @lead(@turn)
  claim -penalty * panel_count <= result.receipt.net() <= 600
  claim bare_count(result.game.surfaces) < bare_count(@surfaces)

  var game = self
  receipt = game.paint(move) catch _ { panic("a legal move isn't refused") }
  Preview { game, receipt }
}

// What a panel adds to a painter's wages. It's negative for a panel that they stranded.
pub fn Surface.earnings(self, painter: Painter) -> Int {
  match self {
    :painted(coat) if coat.painter == painter => coat.pay
    :stranded(charged_to) if charged_to == painter => -penalty
    else => 0
  }
}

// Wages are read off the truck, so they can't disagree with it.
pub fn Game.wages(self, painter: Painter) -> Int {
  claim result == earned(@surfaces, painter)

  @surfaces.sum(surface => surface.earnings(painter))
}

spec fn earned(surfaces: Surfaces, painter: Painter) -> Int {
  surfaces.sum(surface => surface.earnings(painter))
}

// How much more than their rival a painter has earned, after penalties.
pub spec fn Game.lead(self, painter: Painter) -> Int {
  earned(@surfaces, painter) - earned(@surfaces, painter.rival())
}

// The painter can be at least `lead` rupees ahead on the payslip, whatever their rival does.
pub spec fn can_force(game: Game, painter: Painter, lead: Int) -> Bool {
  decreases bare_count(game.surfaces)

  if game.is_over() { return game.lead(painter) >= lead }
  if game.turn == painter {
    any move: Move {
      game.is_legal(game.turn, move) and can_force(game.preview(move).game, painter, lead)
    }
  } else {
    every move: Move {
      if game.is_legal(game.turn, move) { can_force(game.preview(move).game, painter, lead) }
    }
  }
}
