// The puzzle that's being played, and the moves that the player can make.
import ./board { Board }
import ./cutter { Recipe, cut_puzzle }
import ./voice
import ./vowels

const recipe = Recipe { word: [:oo, :ah, :ee], needed: 3, spares: 1, seed: 7 }

pub var game = Board(cut_puzzle(recipe) else panic("no fair puzzle was found"))

pub live word = @game.puzzle.word
pub live attempt = @game.attempt()
pub live is_solved = @game.is_solved()

pub fn turn(id: Int, clicks: Int) {
  @game.turn(id, clicks)
  if @game.positions[id].is_on_pot { answer_move() }
}

pub fn toggle(id: Int) {
  @game.toggle(id)
  answer_move()
}

pub fn move(id: Int, is_on_pot: Bool, above: Int?) {
  @game.move(id, is_on_pot, above)
  answer_move()
}

pub fn say_target() { voice.say(vowels.pronounce(@word), [:target]) }

pub fn say_attempt(after_move: Bool = false) {
  voice.say(
    @attempt,
    if @is_solved { [:attempt, :word] } else { [:attempt] },
    after_move: after_move,
  )
}

fn answer_move() { say_attempt(after_move: true) }
