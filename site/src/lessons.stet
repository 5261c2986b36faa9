// The course of lessons. Each one's vowels make an English word or phrase when they're run
// together.
import ./cutter { NeededCount, Recipe, SpareCount }
import ./vowels { Word }

pub table Lesson | phrase: Str | word: Word                | needed: NeededCount | spares: SpareCount {
  why            | "Why?"      | [:oo, :ah, :ee]           | 1                   | 0
  whee           | "Whee!"     | [:oo, :ee]                | 2                   | 0
  yeah           | "Yeah!"     | [:ee, :eh, :aa]           | 2                   | 0
  wow            | "Wow!"      | [:oo, :ah, :oo]           | 2                   | 1
  hour           | "Hour"      | [:ah, :oo, :er]           | 3                   | 0
  yay            | "Yay!"      | [:ee, :eh, :ee]           | 3                   | 1
  wire           | "Wire"      | [:oo, :ah, :ee, :er]      | 3                   | 1
  yo_yo          | "Yo-yo"     | [:ee, :oh, :ee, :oh]      | 3                   | 2
  away           | "Away!"     | [:ah, :oo, :eh, :ee]      | 4                   | 0
  oh_yeah        | "Oh yeah!"  | [:oh, :ee, :eh, :aa]      | 4                   | 1
  iowa           | "Iowa"      | [:ah, :ee, :oh, :oo, :ah] | 4                   | 1
  i_owe_you      | "I owe you" | [:ah, :ee, :oh, :ee, :oo] | 4                   | 2
}

pub table tip_for(lesson: Lesson) -> Str {
  :why       => "Hear the target. Then stack the lid, and turn it until the mud says the same."
  :whee      => "Notches add up. Turn both lids until, together, they cut just enough from each pitch."
  :yeah      => "Find the highest peak of each vowel. No lid may have a notch under it."
  :wow       => "One lid is a spare. It spoils a vowel whichever way it's turned."
  :hour      => "Drag a lid by its handle to restack it. The order never changes the sound."
  :yay       => "A lid can be turned on the shelf too, so you can try its fit before you stack it."
  :wire      => "Start with a lid that has deep notches, since they fit in few places."
  :yo_yo     => "This word repeats itself, so there's more than one right answer."
  :away      => "Listen for a vowel that's nearly there. The mud calls those “-ish”."
  :oh_yeah   => "“eh” and “aa” are neighbors. It's mostly their low peak that differs."
  :iowa      => "With five blurps, each lid has five sectors. Take one lid at a time."
  :i_owe_you => "This is the last lesson, and the mud has something to tell you."
}

pub fn Lesson.number(self) -> Int { Int(self) + 1 }

pub fn Lesson.next(self) -> Lesson? { Lesson.all.get(Int(self) + 1) }

pub fn Lesson.recipe(self) -> Recipe {
  Recipe { word: @word, needed: @needed, spares: @spares, seed: @number() }
}
