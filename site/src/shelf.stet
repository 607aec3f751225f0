// What the browser keeps between visits: the land of each lesson that the class has changed, and
// the lesson that was opened last. The tabs of one browser share it.
import json { Json }
import storage
import ./rules/land { Land }
import ./rules/lessons { Lesson }
import ./rules/sketch { Sketch }

data Shelf { lands: Map<Lesson, Sketch> = Map(), lesson: Lesson = :five_customs }

Shelf is Json

pub helper saved_lands(on.outside_change) {
  live slot = storage.slot("shelf", Shelf {}, on.outside_change: on.outside_change())
  pub live last_lesson = @slot.value.lesson

  pub fn has(lesson: Lesson) -> Bool { @slot.value.lands.has(lesson) }

  // It's the lesson's own land if none has been kept.
  pub fn land_of(lesson: Lesson) -> Land {
    @slot.value.lands.get(lesson)?.land() else lesson.land()
  }

  pub fn keep(lesson: Lesson, land: Land) {
    sketch = Sketch.of(land)
    @slot.change(it => it.lands[lesson] = sketch)
  }

  pub fn forget(lesson: Lesson) {
    @slot.change(it => it.lands.retain((other, _) => other != lesson))
  }

  pub fn note_opened(lesson: Lesson) { @slot.change(it => it.lesson = lesson) }
}
