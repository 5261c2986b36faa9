// The course of lessons. Each one's vowels make an English word or phrase when they're run
// together.
import ./cutter { NeededCount, Recipe, SpareCount }
import ./vowels { Word }

pub table Lesson | phrase: Str | word: Word | needed: NeededCount | spares: SpareCount
    | is_tangle: Bool {
  why         | "Why?"         | [:oo, :ah, :ee]           | 1 | 0 | false
  whee        | "Whee!"        | [:oo, :ee]                | 2 | 0 | false
  yeah        | "Yeah!"        | [:ee, :eh, :aa]           | 2 | 0 | false
  wow         | "Wow!"         | [:oo, :ah, :oo]           | 2 | 1 | false
  hour        | "Hour"         | [:ah, :oo, :er]           | 3 | 0 | false
  yay         | "Yay!"         | [:ee, :eh, :ee]           | 3 | 1 | false
  wire        | "Wire"         | [:oo, :ah, :ee, :er]      | 3 | 1 | false
  yo_yo       | "Yo-yo"        | [:ee, :oh, :ee, :oh]      | 3 | 2 | false
  away        | "Away!"        | [:ah, :oo, :eh, :ee]      | 4 | 0 | false
  oh_yeah     | "Oh yeah!"     | [:oh, :ee, :eh, :aa]      | 4 | 1 | false
  iowa        | "Iowa"         | [:ah, :ee, :oh, :oo, :ah] | 4 | 1 | false
  i_owe_you   | "I owe you"    | [:ah, :ee, :oh, :ee, :oo] | 4 | 2 | false
  hooray      | "Hooray!"      | [:oo, :er, :eh, :ee]      | 3 | 0 | true
  oh_wow      | "Oh wow!"      | [:oh, :oo, :ah, :oo]      | 3 | 0 | true
  highway     | "Highway"      | [:ah, :ee, :oo, :eh, :ee] | 3 | 0 | true
  higher      | "Higher"       | [:ah, :ee, :er]           | 4 | 0 | true
  area        | "Area"         | [:eh, :er, :ee, :ah]      | 4 | 0 | true
  who_are_you | "Who are you?" | [:oo, :ah, :er, :ee, :oo] | 4 | 0 | true
}

pub table tip_for(lesson: Lesson) -> Str {
  :why         => "Hear the target. Then stack the lid, and turn it until the mud says the same."
  :whee        => "Notches add up. Turn both lids until, together, they cut just enough from each pitch."
  :yeah        => "Find the highest peak of each vowel. No lid may have a notch under it."
  :wow         => "One lid is a spare. It spoils a vowel whichever way it's turned."
  :hour        => "Drag a lid by its handle to restack it. The order never changes the sound."
  :yay         => "A lid can be turned on the shelf too, so you can try its fit before you stack it."
  :wire        => "Start with a lid that has deep notches, since they fit in few places."
  :yo_yo       => "This word repeats itself, so there's more than one right answer."
  :away        => "Listen for a vowel that's nearly there. The mud calls those “-ish”."
  :oh_yeah     => "“eh” and “aa” are neighbors. It's mostly their low peak that differs."
  :iowa        => "With five blurps, each lid has five sectors. Take one lid at a time."
  :i_owe_you   => "Two of these six lids are spares, and the mud has something to tell you."
  :hooray      => "Each lid fits at two turns, but only one is right. Stack two lids, and see if they still fit."
  :oh_wow      => "Two lids can fit together and still be wrong. If the third then fits nowhere, back out with Undo."
  :highway     => "Start with Copper, which cuts the most. Any lid that fits along with it is turned as it should be."
  :higher      => "Every dead end here has Cobalt in it, so leave Cobalt until last."
  :area        => "Copper and Plum fit together in two ways. A third lid will show which is right."
  :who_are_you => "This is the last lesson. Two lids can fool you, but any three that fit together are right."
}

pub fn Lesson.number(self) -> Int { Int(self) + 1 }

pub fn Lesson.next(self) -> Lesson? { Lesson.all.get(Int(self) + 1) }

pub fn Lesson.recipe(self) -> Recipe {
  // Lesson 14's own number gives a wrong setting that's just 12 dB off by the ear's numbers, and a
  // hair under that in the samples.
  seed = if self == :oh_wow { 114 } else { @number() }
  Recipe { word: @word, needed: @needed, spares: @spares, seed, is_tangle: @is_tangle }
}
