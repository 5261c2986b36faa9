import ./challenges { Challenge }
import ./course
import ./lessons { Lesson }
import ./medals { Medal }
import ./play
import ./vowels { spell }

pub view LessonList(on.choose) {
  <Lessons are_tangles={false} on.choose={on.choose()}/>
  <h3>"Tangles"</h3>
  <Lessons are_tangles={true} on.choose={on.choose()}/>
}

view Lessons(are_tangles: Bool, on.choose) {
  <ol class="lessons" class.tangles={are_tangles}>
    for lesson in Lesson.all.filter(lesson => lesson.is_tangle == are_tangles) {
      challenge = Challenge.lesson(lesson)
      <li>
        <a
          href={challenge.link()}
          aria-current={if challenge == play.challenge { "page" }}
          on.click={on.choose()}
        >
          <small>
            "Lesson {lesson.number()} · {(lesson.needed + lesson.spares).with_noun("lid", "lids")}"
          </small>
          <b>{spell(lesson.word, " ")}</b>
          if course.progress.medal(lesson) is some(medal) {
            <span class="result"><Stars medal={medal}/>" " <q>{lesson.phrase}</q></span>
          } else {
            <span class="muted">"Not yet said"</span>
          }
        </a>
      </li>
    }
  </ol>
}

pub view Stars(medal: Medal) {
  live count = medal.stars()

  <span class="stars" role="img" aria-label="{@count} of {Medal.all.size} stars">
    {"★".repeat(@count) + "☆".repeat(Medal.all.size - @count)}
  </span>
}
