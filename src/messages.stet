// The words that the player reads: the rules, the pots, each move's pay and the final wages.
import ./coach { Remark }
import ./draft { Color, Draft, Painter, PotIndex }
import ./game { Game, Job, Move, Receipt, Refusal, penalty }
import ./history { Action }
import ./truck { Motif, panel_count, panel_name }

pub const no_choice = "You have no choice."

pub fn rules() -> Text {
  """
    Take turns picking pots, and then painting panels. The higher wages win.
    - Touching panels must differ. Meeting at a corner is fine.
    - Painting a panel reserves its mirror (N3 and F3, say) for the same color.
    - A border /\\/ pays {rupees(Motif.border.rupees)}, a flower (@) {rupees(Motif.flower.rupees)} and a bird {rupees(Motif.bird.rupees)}.
      Finishing your rival's mirror pays double.
    - Each panel that you leave with no possible color costs you {rupees(penalty)}. That
      happens if you block its last color, or use up the last coat that it needed.
    - If you can paint, you must.
    On a panel:  r.g. could be red or green   RED painted   XXX stranded
                 =red mirrors your panel      $red mirrors the computer's
    Type:        a pot's number, a move such as N3 red (or n3 r),
                 moves, show, help or quit
    Coaching:    hint, undo, review, or retry 3 to go back to your third move
    """
}

fn rupees(amount: Int) -> Text { "Rs {amount.with_commas()}" }

table subject(painter: Painter) -> Str {
  :player   => "You"
  :computer => "The computer"
}

table label(painter: Painter) -> Str {
  :player   => "You"
  :computer => "Computer"
}

fn verb(painter: Painter, stem: Str) -> Text {
  if painter is :player { stem } else { "{stem}s" }
}

// Lists the pots in two rows, with each color's two pots in one column.
pub fn pots(picks: Draft) -> Text {
  var rows: List<Text> = ["", ""]
  for index, pot in picks.pots {
    entry = match picks.owners[index] {
      none => "[{index + 1}] {pot.color.name} x{pot.coats}"
      some(:player) => "(your {pot.color.name} x{pot.coats})"
      some(:computer) => "(rival's {pot.color.name} x{pot.coats})"
    }

    rows[index % 2].add(entry.pad_end(20))
  }

  rows.map(row => row.trim_end()).join("\n")
}

pub fn pot_picked(picks: Draft, painter: Painter, index: PotIndex) -> Text {
  pot = picks.pots[index]
  "{subject(painter)} {verb(painter, "take")} pot {index + 1}: {pot.coats} coats of {pot.color.name}."
}

// A line for each painter, with their wages and the paint that they have left.
pub fn standings(game: Game) -> Text {
  Painter.all
    .map(painter => {
      paint = Color.all
        .filter(color => game.coats(painter, color) > 0)
        .map(color => "{color.name} x{game.coats(painter, color)}")
      shelf = if paint.is_empty() { "no paint left" } else { paint.join(", ") }
      "{label(painter).pad_end(9)}{rupees(game.wages(painter)).pad_end(11)}{shelf}"
    })
    .join("\n")
}

// `game` is as the move left it.
pub fn move_made(game: Game, painter: Painter, move: Move, receipt: Receipt) -> Text {
  motif = game.truck.design(move.panel).motif
  mirror = truck.mirror(move.panel)
  effect = match (receipt.job, painter) {
    (:opening, _) if game.surfaces[mirror] is :stranded(_) => ""
    (:opening, _) => ", reserving {panel_name(mirror)}"
    (:own_mirror, :player) => ", finishing your own mirror"
    (:own_mirror, :computer) => ", finishing its own mirror"
    (:rival_mirror, :player) => ", finishing the computer's mirror"
    (:rival_mirror, :computer) => ", finishing your mirror"
  }

  what = "the {motif.name} {panel_name(move.panel)} {move.color.name}"
  line = "{subject(painter)} {verb(painter, "paint")} {what}{effect}: {rupees(receipt.pay)}."
  if receipt.stranded.is_empty() { return line }
  names = receipt.stranded.map(panel => panel_name(panel)).join(", ")
  "{line}\n  That strands {names}! {subject(painter)} {verb(painter, "pay")} {rupees(receipt.charge())}."
}

pub fn passed_over(painter: Painter) -> Text { "{subject(painter)} can't paint anything now." }

pub fn move_refused(move: Move, reason: Refusal) -> Text {
  panel = panel_name(move.panel)
  match reason {
    :already_painted => "{panel} is already painted."
    :is_stranded => "{panel} is stranded. No color can go there."
    :reserved_for(color) => "{panel} is reserved for {color.name}, to match its mirror."
    :out_of_paint => "You have no {move.color.name} paint."
    :clashes_with(other) =>
      "{panel} touches {panel_name(other)}, which has claimed {move.color.name}."
  }
}

// A line for each panel that can be painted now, with what each color would earn there.
pub fn legal_moves(game: Game) -> Text {
  var lines = List<Text>()
  for moves in game.legal_moves().chunks_by(move => move.panel) {
    panel = moves[0].panel
    var line = "{panel_name(panel)} {game.truck.design(panel).motif.name.pad_end(8)}"
    for move in moves {
      receipt = game.preview(move).receipt
      warning = if receipt.stranded.is_empty() { "" } else { "!" }
      line.add("{move.color.name} {receipt.net()}{warning}".pad_end(14))
    }

    lines.push(line.trim_end())
  }

  lines.push("Amounts are in rupees, after penalties. A move marked ! strands a panel.")
  lines.join("\n")
}

fn move_name(move: Move) -> Text { "{panel_name(move.panel)} {move.color.name}" }

pub fn hint(move: Move) -> Text { "The ustad would paint {move_name(move)}." }

pub fn move_reviewed(number: Int, move: Move, remark: Remark) -> Text {
  opinion = match remark {
    :good => "good"
    :beaten_by(better, gap) => "{move_name(better)} was better by about {rupees(gap)}"
  }

  "Move {number}, {move_name(move)}: {opinion}."
}

pub fn taken_back(action: Action) -> Text {
  match action {
    :pick(_, pot) => "You take back pot {pot + 1}."
    :paint(_, move) => "You take back {move_name(move)}."
  }
}

pub fn payslip(game: Game) -> Text {
  lines = [
    payslip_row("Wages, in rupees", painter => label(painter)),
    payslip_row("New panels", painter => pay_for(game, painter, :opening).with_commas()),
    payslip_row("Own mirrors", painter => pay_for(game, painter, :own_mirror).with_commas()),
    payslip_row("Rival's mirrors", painter => pay_for(game, painter, :rival_mirror).with_commas()),
    payslip_row("Stranded panels", painter => {
      (-penalty * game.surfaces.count(surface => surface == :stranded(painter))).with_commas()
    }),
    payslip_row("Total", painter => game.wages(painter).with_commas()),
    verdict(game.wages(:player) - game.wages(:computer)),
  ]
  lines.join("\n")
}

fn payslip_row(title: Str, cell: fn(Painter) -> Text) -> Text {
  title.pad_end(16) + cell(:player).pad_start(10) + cell(:computer).pad_start(10)
}

fn pay_for(game: Game, painter: Painter, job: Job) -> Int {
  game.surfaces
    .filter(surface => surface is :painted(coat) and coat.job == job)
    .sum(surface => surface.earnings(painter))
}

fn verdict(lead: Int) -> Text {
  if lead > 0 { return "You win by {rupees(lead)}. Shabash!" }
  if lead < 0 { return "The computer wins by {rupees(-lead)}." }
  "It's a draw. You split a pot of chai."
}
