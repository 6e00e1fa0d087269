import tasks
import ./moves { Frame, Length, Pixels, Push, Rect, Stun }
import ./samples {
  Level, TinyMove, body, fighter, model_advantage, model_punishes, out_of_reach, punch,
}

test "each distance has the cost that playing it pixel by pixel gives" (
  move: TinyMove,
  first: TinyMove,
  second: TinyMove,
  reaction: Level,
) {
  replies = [first, TinyMove { ..second, stance: first.stance }]
  opponent = Fighter { stance: first.move().before.hurt, moves: replies.map(reply => reply.move()) }
  found = rows(move.move(), opponent, reaction)
  threat = reach.reach(move.move(), opponent.stance)
  for distance in 0..=out_of_reach {
    expected = Cost {
      advantage: model_advantage(move, first, distance),
      punished_by: replies.map(reply => model_punishes(move, reply, reaction, distance)),
    }

    expect found.filter(row => row.span.from <= distance < row.span.until).map(row => row.cost)
      == [expected]
    expect (expected.advantage is not none) == threat.stretch_from(distance).holds
  }
}

test "priorities change no advantage, and take away no reply that punishes" (
  move: TinyMove,
  reply: TinyMove,
  reaction: Level,
) {
  stance = reply.move().before.hurt
  found = rows(move.move(), Fighter { stance, moves: [reply.move()] }, reaction)
  plain = rows(
    TinyMove { ..move, priority: none }.move(),
    Fighter { stance, moves: [TinyMove { ..reply, priority: none }.move()] },
    reaction,
  )

  for distance in 0..=out_of_reach {
    (with_them, without) = (piece_at(found, distance).cost, piece_at(plain, distance).cost)
    expect with_them.advantage == without.advantage
    expect with_them.punished_by[0] or not without.punished_by[0]
  }

  if move.priority is none or reply.priority is none { expect found == plain }
}

const dot = Rect { x: 0, y: 0, w: 1, h: 1 }

// A strike that lands on a `dot` at `count` distances starting with `from`, and then a pause.
fn strike(from: Pixels, count: Length, stun: Stun, push: Push) -> List<Frame> {
  [Frame { hit: [Rect { ..dot, x: from - 1, w: count }], stun, push }, Frame {}]
}

// Each strike pushes the nearer half of the distances onto the farther half, so no two of the first
// 2^29 distances are guarded in the same way.
fn halving_strikes() -> List<Frame> {
  List
    .filled_by(29, at => 1 << (28 - at))
    .flat_map(half => strike((1 << 29) - 2 * half, half, 0, half))
}

fn advantages(frames: [Frame]) -> List<(Int, Int?)> {
  opponent = Fighter { stance: [dot], moves: [Move("wait", [dot], [Frame {}])] }
  tasks.isolated(limits: tasks.Limits { cpu: :total(5s) }, () => {
    rows(Move("string", [dot], frames), opponent, 0)
      .map(row => (Int(row.span.from), row.cost.advantage))
  })
}

test "distances that are guarded in different ways, at the same cost, are quick" {
  expect advantages(halving_strikes() + strike((1 << 29) - 1, 1, 3, 0)) == [(0, 2), (1 << 29, none)]
}

test "strikes that the opponent has been pushed clear of are quick" {
  expect advantages(strike(0, 1 << 29, 59, 1 << 29) + halving_strikes())
    == [(0, 0), (1 << 29, none)]
}

test "the opponent doesn't reply between two guarded strikes, however long the pause" {
  fist = Frame { hit: [Rect { x: 0, y: 50, w: 30, h: 10 }], hurt: [body] }
  move = Move("pause", [body], [fist] + List.filled(20, Frame { hurt: [body] }) + [fist])
  found = rows(move, fighter([punch("jab", 0, 30)]), 0)
  expect found[0]
    == Row { span: Span { from: 0, until: 40 }, cost: Cost { advantage: 0, punished_by: [false] } }
}

type Near = Int where 0 <= it <= 200
type WithinJab = Int where -39 <= it <= 39

// Which side of the opponent a move stops on is no protection.
test "a jab punishes a slow move that stops within its reach, on either side" (
  distance: Near,
  gap: WithinJab,
) {
  roll = [Frame { forward: distance + gap }] + List.filled(9, Frame { hurt: [body] })
  found = rows(Move("roll", [body], roll), fighter([punch("jab", 3, 30)]), 0)
  expect piece_at(found, distance).cost.punished_by == [true]
}
