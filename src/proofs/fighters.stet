// Shows that repeating each entry gives the frames that the file describes.
part of fighters

// What `follows` says of a move's poses, said of the frames that it's made from.
spec fn spells_out(frames: [Frame], entries: [FrameEntry], stance: [Rect]) -> Bool {
  frames.size == duration(entries)
    and frames.sum(frame => frame.forward) == advance(entries)
    and frames.sum(frame => frame.up) == rise(entries)
    and every i, entry in entries {
      every at in duration(entries[..i])..duration(entries[..i]) + entry.repeat {
        is_spelled_at(frames, at, entries[..i], entry, stance)
      }
    }
}

spec fn is_spelled_at(
  frames: [Frame],
  at: Int,
  earlier: [FrameEntry],
  entry: FrameEntry,
  stance: [Rect],
) -> Bool {
  times = at - duration(earlier) + 1
  0 <= at < frames.size
    and is_frame_of(frames[at], entry, stance)
    and frames[..at + 1].sum(frame => frame.forward) == advance(earlier) + times * entry.forward
    and frames[..at + 1].sum(frame => frame.up) == rise(earlier) + times * entry.up
}

spec fn is_frame_of(frame: Frame, entry: FrameEntry, stance: [Rect]) -> Bool {
  frame.hit == entry.hit
    and frame.forward == entry.forward
    and frame.up == entry.up
    and frame.invulnerable == entry.invulnerable
    and frame.stun == (entry.stun else 0)
    and frame.push == (entry.push else 0)
    and if entry.hurt is some(some(own)) { frame.hurt == own } else { frame.hurt == stance }
}

proof fn one_more_entry(before: [Frame], frames: [Frame], entries: [FrameEntry], stance: [Rect]) {
  require entries.size > 0, spells_out(before, entries[..entries.size - 1], stance)
  require frames.size == before.size + entries[entries.size - 1].repeat,
    frames[..before.size] == before
  require every at in before.size..frames.size {
    is_frame_of(frames[at], entries[entries.size - 1], stance)
  }

  claim spells_out(frames, entries, stance)

  last = entries.size - 1
  entry = entries[last]
  prove every end in before.size..=frames.size {
    frames[..end].sum(frame => frame.forward)
        == advance(entries[..last]) + (end - before.size) * entry.forward
      and frames[..end].sum(frame => frame.up)
        == rise(entries[..last]) + (end - before.size) * entry.up
  } by {
    // Each repeat makes the entry's movement again.
    repeats_add_up(frames, before.size, end, entry.forward, entry.up)
  }

  prove every i in 0..last {
    every at in duration(entries[..i])..duration(entries[..i]) + entries[i].repeat {
      is_spelled_at(frames, at, entries[..i], entries[i], stance)
    }
  }
}

proof fn repeats_add_up(frames: [Frame], start: Int, end: Int, forward: Int, up: Int) {
  require 0 <= start <= end <= frames.size
  require every at in start..end { frames[at].forward == forward and frames[at].up == up }
  claim frames[..end].sum(frame => frame.forward)
    == frames[..start].sum(frame => frame.forward) + (end - start) * forward
  claim frames[..end].sum(frame => frame.up)
    == frames[..start].sum(frame => frame.up) + (end - start) * up

  if end > start { repeats_add_up(frames, start, end - 1, forward, up) }
}
