import ./challenges { Challenge }
import ./lessons { Lesson }
import ./play
import ./vowels { spell }

pub view LessonList(on.choose) {
  <ol class="lessons">
    for lesson in Lesson.all {
      challenge = Challenge.lesson(lesson)
      <li>
        <a
          href={challenge.link()}
          aria-current={if challenge == play.challenge { "page" }}
          on.click={on.choose()}
        >
          <small>
            "Lesson {lesson.number()} · {(lesson.needed + lesson.spares).with_noun("lid", "lids")}"
          </small>
          <b>{spell(lesson.word, " ")}</b>
        </a>
      </li>
    }
  </ol>
}
