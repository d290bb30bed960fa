// A Lesson compares the program with itself: a game with hints, take-backs or --auto has to print
// what a fresh, plain game does. Use one to check that a feature leaves no trace in play. It takes
// the plain game on trust, which is what a Dialogue checks (dialogue.tests).
import random
import ./transcript { choices_in, last_view, only_choice, replies, screens }

pub const pick_count = 4

pub data Choice { line: Text, is_typed: Bool }

// A game with coaching. Each reply that it expects comes from a fresh game without --auto, in which
// nothing is typed but the picks and moves that stand.
pub data Lesson {
  arguments: Text,
  has_auto_option: Bool = false,
  standing: List<Choice> = [],
  typed: List<Text> = [],
  expected: List<Text> = [],
  hints: Int = 0,
  take_backs: Int = 0,
}

// What the fresh game prints for the last choice that stands, and then for one question.
pub fn Lesson.fresh(self, question: Str) -> (Text, Text) {
  var lines = @standing.map(choice => choice.line)
  lines.push(question)
  said = screens(@arguments, lines.join(","))
  (said[@standing.size], said[@standing.size + 1])
}

pub fn Lesson.choices(self) -> List<Text> { choices_in(@fresh("moves").1) }

pub fn Lesson.say(edit self, line: Str, reply: Str) {
  @typed.push(line)
  @expected.push(reply)
}

pub fn Lesson.choose(edit self, choice: Str) {
  @standing.push(Choice { line: choice, is_typed: true })
  var reply = @fresh("moves").0
  while @has_auto_option and only_choice(@choices()) is some(line) {
    @standing.push(Choice { line, is_typed: false })
    reply = "{reply.trim_suffix(last_view(reply))}You have no choice.\n{@fresh("moves").0}"
  }

  if reply.contains("Wages, in rupees") and @hints + @take_backs > 0 {
    reply.add("Hints: {@hints}. Take-backs: {@take_backs}.\n")
  }

  @say(choice, reply)
}

pub fn Lesson.finish_game(edit self, edit whim: random.Rng) {
  while whim.choice(@choices()) is some(choice) { @choose(choice) }
}

// Types a line that should leave only the first `kept` choices standing, and show the next turn.
fn Lesson.go_back(edit self, line: Str, kept: Size) {
  name = if kept < pick_count { "pot {@standing[kept].line}" } else { @standing[kept].line }
  @standing.truncate(kept)
  @take_backs += 1
  @say(line, "You take back {name}.\n{last_view(@fresh("moves").0)}")
}

pub fn Lesson.undo(edit self) {
  last = @standing.find_last_where(choice => choice.is_typed) else panic("nothing was typed")
  @go_back("undo", last)
}

pub fn Lesson.retry(edit self, number: Int) { @go_back("retry {number}", pick_count + number - 1) }

pub fn Lesson.expect_replies(self) {
  arguments = if @has_auto_option { "{@arguments} --auto" } else { @arguments }
  expect replies(arguments, @typed.join(","))[..@typed.size] == @expected
}

pub fn Lesson.act(edit self, edit whim: random.Rng) {
  choices = @choices()
  move_count = @standing.size - pick_count
  roll = whim.below(12)
  if roll == 0 and move_count > 0 {
    @retry(whim.between(1, move_count))
  } else if (roll <= 2 or choices.is_empty()) and not @standing.is_empty() {
    @undo()
  } else if roll <= 5 and move_count >= 0 and choices.size <= 12 {
    // A hint takes too long here while there are more moves than that.
    @hints += 1
    @say("hint", @fresh("hint").1)
  } else {
    @choose(whim.choice(choices) else panic("there's a choice"))
  }
}
