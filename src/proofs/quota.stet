// Why as many lessons count as the tally says.
part of quota

proof fn one_for_each_moment(found: [Size], lessons: [Lesson], way: Way, weighing: Weighing) {
  require are_in_known_order(found, lessons)
  require every at in found {
    justifies(lessons, lessons[at], way, weighing, weighing.top())
  }

  require every lesson in lessons {
    if justifies(lessons, lesson, way, weighing, weighing.top()) {
      any at in found { coincide(lesson, lessons[at]) }
    }
  }

  claim found.size == tally(lessons, way, weighing)

  good = lessons.filter(lesson => justifies(lessons, lesson, way, weighing, weighing.top()))
  all = SpecSet.of(good.map(lesson => moment(lesson))).keys()
  kept = found.map(at => moment(lessons[at]))
  prove every lesson in good { kept.has(moment(lesson)) }
  pigeonhole(kept, each => each, all)
  pigeonhole(all, each => each, kept)
}
