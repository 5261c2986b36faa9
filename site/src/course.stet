// The stars that the player has in the lessons, which the browser keeps.
import storage
import ./lessons { Lesson }
import ./medals { Medal, Progress }

live saved_progress = storage.slot("progress", Progress {})
pub live progress = @saved_progress.value

pub fn award(lesson: Lesson, medal: Medal) { @saved_progress.change(it => it.award(lesson, medal)) }
