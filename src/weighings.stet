// Keeps a weighing with one fish, whichever of its lines are kept or given.
part of settling

// A weighing is known by the position of its first line.
type Weighings {
  first_lines: List<Size>,  // For each weight, by its position.
  fish: Map<Size, Tag>,     // For each weighing that has one.
}

// Each weighing that's in one of these records begins as that record's fish's.
fn Weighings.new(events: [Event], reprints: [Size], handlings: [Handling]) -> Weighings {
  proved require every handling in handlings { is_proper(events, handling) }
  proved require every handling in handlings {
    if handling.weight is some(at) {
      count_records_with(handlings, at) == 1 and not reprints.has(at)
    }
  }

  claim are_first_lines(events, reprints, result.first_lines)
  claim result.agree_with(handlings)

  var fish = Map<Size, Tag>()
  for handling in handlings {
    if handling.weight is some(at) { fish[at] = handling.tag }
  }

  Weighings { first_lines: first_lines_of(events, reprints), fish }
}

// For each event, returns the position of the last measurement up to it that's no reprint, or
// else 0.
fn first_lines_of(events: [Event], reprints: [Size]) -> List<Size> {
  claim are_first_lines(events, reprints, result)

  is_reprint = Set.of(reprints)
  var first_lines = List<Size>(), latest: Size = 0
  for position, event in events {
    invariant first_lines.size == position
    invariant every at in 0..position {
      if share_a_weighing(events, reprints, at, position - 1) { first_lines[at] == latest }
    }

    if event is :measurement(_) and not is_reprint.has(position) { latest = position }
    first_lines.push(latest)
  }

  first_lines
}

// Gives the weighing of the weight at `position` to this fish, or returns false if another has it.
fn Weighings.give(edit self, tag: Tag, position: Size) -> Bool {
  // A weighing that has a fish keeps it.
  claim @first_lines == old @first_lines
  claim every at: Size {
    if (old self).fish_at(at) is some(before) { @fish_at(at) == some(before) }
  }

  claim result == (@fish_at(position) == some(tag))

  @fish.get_or_insert(@first_lines[position], tag) == tag
}
