import ./moves { Frame }
import ./samples { TinyMove, body, fighter, model, model_wins_in_time, out_of_reach, punch }

test "a quicker move answers a slow one, but only as far as it reaches" {
  found = find(punch("kick", 5, 60), fighter([punch("jab", 2, 30)]), 0)
  expect found.answers.map(answer => (answer.distances.text(), answer.latest)) == [("0-39", 2)]
  expect found.unanswered.text() == "40-69"
  expect not found.has_no_answer()
}

test "a reply is offered even if the ones before it already cover its distances" {
  replies = [punch("kick", 1, 60), punch("slow", 9, 60), punch("jab", 2, 30), punch("copy", 2, 30)]
  found = find(punch("swing", 5, 60), fighter(replies), 0)
  expect found.answers.map(answer => answer.reply) == ["kick", "jab", "copy"]
}

test "a reply that would have to start before the opponent can react isn't an answer" {
  expect not find(punch("kick", 5, 60), fighter([punch("jab", 2, 30)]), 2).has_no_answer()
  expect find(punch("kick", 5, 60), fighter([punch("jab", 2, 30)]), each(3, 99)).has_no_answer()
}

test "a trade isn't an answer, and nor is a hit from outside the move's reach" {
  expect find(punch("jab", 2, 30), fighter([punch("jab", 2, 30), punch("kick", 5, 60)]), 0)
    .has_no_answer()
}

test "a reply that lands on the same frame is an answer only with the higher priority" {
  kick = punch("kick", 5, 60, priority: 2)
  replies = [
    punch("light", 2, 30, priority: 1),
    punch("even", 2, 30, priority: 2),
    punch("heavy", 2, 30, priority: 3),
    punch("plain", 2, 30),
  ]

  expect find(kick, fighter(replies), 0).answers.map(answer => answer.latest) == [2, 2, 3, 2]
}

type Frames = Int where 0 <= it <= 12

test "a reply that dodges has to land while the attacker can't guard" (
  recovery: Frames,
  wait: Frames,
) {
  (fist, idle) = (punch("fist", 0, 30).poses[0].hit, Frame { hurt: [body] })
  strike = Frame { ..idle, hit: fist }
  move = Move("jab", [body], [strike] + List.filled(recovery, idle))
  reply = Move("counter", [body], [Frame {}] + List.filled(wait, idle) + [strike])
  expect find(move, fighter([reply]), 0).has_no_answer() == (wait >= recovery)
}

test "a move that threatens nobody needs no answer" {
  step = Move("step", [body], [Frame { forward: 3, hurt: [body] }])
  expect not find(step, fighter([punch("jab", 2, 30)]), 0).has_no_answer()
}

test "only a move that strikes, and has no reach, goes unjudged" {
  opponent = fighter([punch("jab", 2, 30)])
  anti_air = Move("anti-air", [body], [Frame { hit: [Rect { ..body, y: 100 }] }])
  step = Move("step", [body], [Frame { forward: 3 }])
  expect find(anti_air, opponent, 0).was_not_judged()
  expect not find(each(step, punch("kick", 5, 60)), opponent, 0).was_not_judged()
}

test "the answers are those that the model finds by trying everything" (
  move: TinyMove,
  first: TinyMove,
  second: TinyMove,
  reaction: samples.Level,
) {
  replies = [first, TinyMove { ..second, stance: first.stance }]
  opponent = Fighter { stance: first.move().before.hurt, moves: replies.map(reply => reply.move()) }
  found = find(move.move(), opponent, reaction)

  var latest: List<Int?> = [none, none]
  for distance in 0..=out_of_reach {
    var is_unanswered = model(move, TinyMove { ..first, frames: [] }, 0, distance) == "left"
    if is_unanswered {
      for at, reply in replies {
        for delay in reaction..8 {
          if not model_wins_in_time(move, reply, delay, distance) { continue }
          is_unanswered = false
          latest[at] = max(latest[at] else delay, delay)
        }
      }
    }

    expect found.unanswered.stretch_from(distance).holds == is_unanswered
  }

  expect found.answers.map(answer => Int(answer.latest)) == latest.filter_map(delay => delay)
}
