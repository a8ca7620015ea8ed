// Times many drills of two allocations each, and a drill whose labels are all different.

import oomdrill { TestHeap }

fn main() {
  began = Clock.monotonic()
  var runs = 0
  for _ in 0..100_000 {
    runs += oomdrill.drill(
      TestHeap.new(64),
      (edit heap) => {
        heap.free(heap.allocate(8, "first"))
        heap.free(heap.allocate(8, "second"))
      },
      (edit _, _) => true,
    ).runs
  }

  Console.print("tiny drills: {runs} runs, {Clock.monotonic() - began}")

  labels = List.filled_by(2000, i => "a rather long label, number {i}")
  labels_began = Clock.monotonic()
  report = oomdrill.drill(
    TestHeap.new(1 << 16),
    (edit heap) => {
      for label in labels { heap.free(heap.allocate(300, label)) }
    },
    (edit _, _) => true,
  )

  Console.print("many labels: {report.runs} runs, {Clock.monotonic() - labels_began}")
}
