// Finds the opponent's answers to a move.
part promises/answers

import ./contact { right_strikes }
import ./distances { Distances, endless }
import ./fighters { Fighter, Reaction }
import ./moves { Move, Rect, standing }
import ./pairing { Delay, gives, gives_before }
import ./reach { hits, reach }

// A reply answers a move if it wins outright before the move is over, where standing still would
// have lost.
pub spec fn answers_at(move: Move, reply: Move, delay: Int, distance: Int) -> Bool {
  hits(move, reply.before, distance)
    and gives_before(move, reply, delay, distance, :right, move.poses.size)
}

pub spec fn can_answer(move: Move, reply: Move, reaction: Int, distance: Int) -> Bool {
  any delay: Delay {
    delay >= reaction and answers_at(move, reply, delay, distance)
  }
}

pub spec fn works(move: Move, reply: Move, reaction: Int) -> Bool {
  any d in 0..endless { can_answer(move, reply, reaction, d) }
}

// The move hits an opponent who stands still, and none of their replies ever beats it there.
pub spec fn is_unanswerable(move: Move, opponent: Fighter, reaction: Int) -> Bool {
  (any d in 0..endless { hits(move, standing(opponent.stance, 0), d) })
    and every reply in opponent.moves { not works(move, reply, reaction) }
}

// The move has a striking box, but never hits an opponent who stands still.
pub spec fn is_unjudged(move: Move, stance: [Rect]) -> Bool {
  (any pose in move.poses { not pose.hit.is_empty() })
    and every d in 0..endless { not hits(move, standing(stance, 0), d) }
}

pub data Answer {
  reply: Text,
  distances: Distances,  // where it wins with some delay
  latest: Delay,         // the longest delay with which it wins anywhere
  at_latest: Distances,  // where it wins with that delay
}

pub spec fn describes(answer: Answer, move: Move, reply: Move, reaction: Int) -> Bool {
  answer.reply == reply.name
    and answer.latest >= reaction
    and answer.at_latest.spans.size > 0
    and every d in 0..endless {
      answer.distances.has(d) == can_answer(move, reply, reaction, d)
        and answer.at_latest.has(d) == answers_at(move, reply, answer.latest, d)
        and not can_answer(move, reply, answer.latest + 1, d)
    }
}

// There's one answer for each of the replies that work, in the same order.
pub spec fn offers(answers: [Answer], move: Move, replies: [Move], reaction: Int) -> Bool {
  working = replies.filter(reply => works(move, reply, reaction))
  answers.size == working.size
    and every i in 0..answers.size { describes(answers[i], move, working[i], reaction) }
}

fn try_reply(move: Move, threat: Distances, reply: Move, reaction: Reaction) -> Answer? {
  proved require every d in 0..endless { threat.has(d) == hits(move, reply.before, d) }
  claim (result is not none) == works(move, reply, reaction)
  claim if result is some(answer) { describes(answer, move, reply, reaction) }

  var distances = Distances(), at_latest = Distances(), latest: Delay = reaction
  for delay in reaction..move.poses.size {
    invariant every d in 0..endless {
      distances.has(d) == any tried in reaction..delay { answers_at(move, reply, tried, d) }
    }

    invariant if at_latest.spans.size > 0 {
      every d in 0..endless {
        at_latest.has(d) == answers_at(move, reply, latest, d)
          and every tried in latest + 1..delay { not answers_at(move, reply, tried, d) }
      }
    } else {
      every d in 0..endless {
        every tried in reaction..delay { not answers_at(move, reply, tried, d) }
      }
    }

    wins = pairing.right_wins_in_time(move, reply, delay).intersection(threat)
    if wins.is_empty() { continue }
    distances = distances.union(wins)
    latest = delay
    at_latest = wins
  }

  // A reply that starts once the move is over is too late to win before then.
  prove every delay: Delay, d: Int {
    if delay >= move.poses.size { not answers_at(move, reply, delay, d) }
  }

  if at_latest.spans.is_empty() { return none }
  Answer { reply: reply.name, distances, latest, at_latest }
}

pub data Findings {
  has_striking_box: Bool,
  reach: Distances,
  answers: List<Answer>,
  unanswered: Distances,  // the part of the reach in which no reply wins
}

// A move that can't hit an opponent who stands still doesn't need an answer.
pub fn Findings.has_no_answer(self) -> Bool { not @reach.is_empty() and @answers.is_empty() }

// A move that strikes but has no reach, as an anti-air may, had nowhere to be answered.
pub fn Findings.was_not_judged(self) -> Bool { @has_striking_box and @reach.is_empty() }

pub fn find(move: Move, opponent: Fighter, reaction: Reaction) -> Findings {
  claim terminates
  claim never panics
  claim every d in 0..endless {
    result.reach.has(d) == hits(move, standing(opponent.stance, 0), d)
  }

  claim every d in 0..endless {
    result.unanswered.has(d)
      == (result.reach.has(d)
        and every reply in opponent.moves { not can_answer(move, reply, reaction, d) })
  }

  // Every reply that works is offered, once and in the file's order, and no other is.
  claim offers(result.answers, move, opponent.moves, reaction)

  claim result.has_no_answer() == is_unanswerable(move, opponent, reaction)
  claim result.was_not_judged() == is_unjudged(move, opponent.stance)

  threat = reach(move, opponent.stance)
  var answers = List<Answer>(), unanswered = copy threat
  for at, reply in opponent.moves {
    // Each reply is tried against the whole reach, and not just what's still unanswered.
    invariant offers(answers, move, opponent.moves[..at], reaction)

    answer = try_reply(move, threat, reply, reaction) else continue
    unanswered = unanswered.difference(answer.distances)
    answers.push(answer)
  }

  has_striking_box = move.poses.any(pose => not pose.hit.is_empty())
  Findings { has_striking_box, reach: threat, answers, unanswered }
}
