// The rules of painting: which moves are legal, what they do to other panels, and what they pay.
import ./draft { Color, Draft, Painter, Shelf, color_count }
import ./truck { Motif, Panel, Truck, mirror, panel_count }

// What a painter is charged for each panel that they strand, in rupees.
pub const penalty = 300

pub table Job  | multiple: Int {
  opening      | 1
  own_mirror   | 1
  rival_mirror | 2
}

// For each color, whether a panel can still take it.
pub type Options = [Bool; color_count]
pub data Coat { color: Color, painter: Painter, job: Job }
pub type Surface = bare(options: Options) | painted(Coat) | stranded(charged_to: Painter)
pub type Surfaces = [Surface; panel_count]

// The truck during the draft, when any color is possible anywhere.
pub const unpainted: Surfaces = [:bare([true; color_count]); panel_count]

pub data Move { panel: Panel, color: Color }

// What a move paid, and the panels that it was charged for.
pub data Receipt { job: Job, pay: Int, stranded: List<Panel> }

pub type Refusal =
  | already_painted
  | is_stranded
  | reserved_for(Color)
  | out_of_paint
  | clashes_with(Panel)

pub type Game {
  pub readonly truck: Truck,
  pub readonly surfaces: Surfaces,
  pub readonly shelves: [Shelf; 2],
  pub readonly turn: Painter,
}

pub fn Game.new(truck: Truck, player: Shelf, computer: Shelf, first: Painter) -> Game {
  require player.any(coats => coats > 0) and computer.any(coats => coats > 0)

  var options = [false; color_count]
  for index in 0..color_count { options[index] = player[index] > 0 or computer[index] > 0 }
  Game { truck, surfaces: [:bare(options); panel_count], shelves: [player, computer], turn: first }
}

// Whoever picked first also paints first.
pub fn Game.after_draft(truck: Truck, draft: Draft) -> Game {
  require draft.turn() is none

  Game(truck, draft.shelf(:player), draft.shelf(:computer), draft.first)
}

pub fn pay(motif: Motif, job: Job) -> Int { motif.rupees * job.multiple }

pub fn Receipt.charge(self) -> Int { penalty * @stranded.size }
pub fn Receipt.net(self) -> Int { @pay - @charge() }

pub fn Surface.color(self) -> Color? {
  if self is :painted(coat) { coat.color } else { none }
}

pub fn Surface.allows(self, color: Color) -> Bool { self is :bare(options) and options[Int(color)] }

pub fn Game.coats(self, painter: Painter, color: Color) -> Size {
  @shelves[Int(painter)][Int(color)]
}

pub fn Game.is_over(self) -> Bool { not @surfaces.any(surface => surface is :bare(_)) }

pub fn Game.is_legal(self, painter: Painter, move: Move) -> Bool {
  @surfaces[move.panel].allows(move.color) and @coats(painter, move.color) > 0
}

pub fn Game.legal_moves(self) -> List<Move> {
  var moves = List<Move>()
  for panel in 0..panel_count {
    for color in Color.all {
      if @is_legal(@turn, Move { panel, color }) { moves.push(Move { panel, color }) }
    }
  }

  moves
}

fn Game.can_move(self, painter: Painter) -> Bool {
  for panel in 0..panel_count {
    for color in Color.all {
      if @is_legal(painter, Move { panel, color }) { return true }
    }
  }

  false
}

// Says why the painter whose turn it is can't make this move, or returns none if they can.
pub fn Game.refusal(self, move: Move) -> Refusal? {
  if @is_legal(@turn, move) { return none }
  match @surfaces[move.panel] {
    :painted(_) => return :already_painted
    :stranded(_) => return :is_stranded
    :bare(_) => {}
  }

  if @surfaces[mirror(move.panel)].color() is some(reserved) and reserved != move.color {
    return :reserved_for(reserved)
  }

  for other, surface in @surfaces {
    if @truck.designs_touch(move.panel, other) and surface.color() == move.color {
      return :clashes_with(truck.panel_at(truck.side_of(move.panel), truck.design_index(other)))
    }
  }

  :out_of_paint
}

// What it would count as, if this painter painted this panel.
pub fn Game.job_at(self, painter: Painter, panel: Panel) -> Job {
  :painted(coat) = @surfaces[mirror(panel)] else return :opening
  if coat.painter == painter { :own_mirror } else { :rival_mirror }
}

// Makes a move for the painter whose turn it is. They move again if their rival then can't.
pub fn Game.paint(edit self, move: Move) -> Receipt {
  if @refusal(move) is some(reason) { fail reason }
  painter = @turn
  job = @job_at(painter, move.panel)
  @surfaces[move.panel] = :painted(Coat { color: move.color, painter, job })
  @shelves[Int(painter)][Int(move.color)] -= 1
  has_run_out = @coats(:player, move.color) == 0 and @coats(:computer, move.color) == 0

  var stranded = List<Panel>()
  for panel in 0..panel_count {
    :bare(options) = @surfaces[panel] else continue
    is_blocked = has_run_out or @truck.designs_touch(panel, move.panel)
    left = narrowed(options, move.color, panel == mirror(move.panel), is_blocked)
    if left.has(true) {
      @surfaces[panel] = :bare(left)
    } else {
      @surfaces[panel] = :stranded(painter)
      stranded.push(panel)
    }
  }

  if @can_move(painter.rival()) { @turn = painter.rival() }
  Receipt { job, pay: pay(@truck.design(move.panel).motif, job), stranded }
}

pub data Preview { game: Game, receipt: Receipt }

// Returns what a legal move would lead to, without making it.
pub fn Game.preview(self, move: Move) -> Preview {
  require @is_legal(@turn, move)

  var game = self
  receipt = game.paint(move) catch _ { panic("a legal move isn't refused") }
  Preview { game, receipt }
}

// Returns a panel's options after another panel has been painted in `color`.
fn narrowed(options: Options, color: Color, is_reserved: Bool, is_blocked: Bool) -> Options {
  var left = if is_reserved { [false; color_count] } else { options }
  left[Int(color)] = options[Int(color)] and not is_blocked
  left
}

// What this panel adds to a painter's wages. It's negative for a panel that they stranded.
pub fn Game.earnings(self, painter: Painter, panel: Panel) -> Int {
  match @surfaces[panel] {
    :painted(coat) if coat.painter == painter => pay(@truck.design(panel).motif, coat.job)
    :stranded(charged_to) if charged_to == painter => -penalty
    else => 0
  }
}

// Wages are read off the truck, so they can't disagree with it.
pub fn Game.wages(self, painter: Painter) -> Int {
  var total = 0
  for panel in 0..panel_count { total += @earnings(painter, panel) }
  total
}
