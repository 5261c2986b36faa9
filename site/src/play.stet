// The puzzle that's being played, and the moves that the player can make.
import ./board { Board }
import ./cutter { Recipe, cut_puzzle }

const recipe = Recipe { word: [:oo, :ah, :ee], needed: 3, spares: 1, seed: 7 }

pub var game = Board(cut_puzzle(recipe) else panic("no fair puzzle was found"))

pub live word = @game.puzzle.word
pub live attempt = @game.attempt()
pub live is_solved = @game.is_solved()

pub fn turn(id: Int, clicks: Int) { @game.turn(id, clicks) }

pub fn toggle(id: Int) { @game.toggle(id) }

pub fn move(id: Int, is_on_pot: Bool, above: Int?) { @game.move(id, is_on_pot, above) }
