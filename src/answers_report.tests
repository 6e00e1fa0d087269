import ./moves { Frame, Rect }
import ./samples { body, fighter, punch }

test "a move that's answered from one distance, or hits nobody, isn't listed as having no answer" {
  tip = Move("tip", [body], [Frame { hit: [Rect { x: 79, y: 50, w: 1, h: 1 }], hurt: [body] }])
  step = Move("step", [body], [Frame { forward: 3 }])
  moves = fighter([punch("short", 1, 60), punch("long", 1, 61), step, punch("quick", 0, 99)])
  report = answers_report(moves, fighter([tip]), 0)
  expect report.contains("long: reaches 0-70; unanswered at 0-69\n")
  expect report.ends_with("\nMoves with no answer: short, quick\n")
}
