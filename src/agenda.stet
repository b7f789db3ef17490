// The phrases that a search has still to make. They're taken from left to right, except that the
// one that last couldn't be made goes first. So a word that decides the others is soon picked ahead
// of them, wherever it stands.
import ./syntax { CategoryId, StageId, Syntax }
import ./unifier { Item }

// Only this many of the nearest goals can go first, so that a step takes no longer in a long
// sentence.
const max_rivals = 64

// In a tree that has no blank, every goal is ordinary.
internal type Role = ordinary | holds_blank | is_blank

internal data Goal {
  item: Item,
  category: CategoryId,
  role: Role,
  // The stage at which its rule needs it, and the depth of the choice that took that rule.
  stage: StageId,
  parent: Size?,
}

// A goal that's been taken, where it was, and how many were left.
internal data Turn { goal: Goal, place: Size, rest: Size }

internal type Agenda {
  // Only the first `count` are waiting. The list never shrinks, so backtracking needs no room.
  goals: List<Goal> = [],
  count: Size = 0,
  // The number of the last failure that each stage was blamed for.
  last_failures: List<Int>,
}

internal fn Agenda.new(syntax: Syntax) -> Agenda {
  Agenda { last_failures: List.filled(syntax.stages.size, 0) }
}

internal fn Agenda.is_empty(self) -> Bool { @count == 0 }

internal fn Agenda.keep_oldest(edit self, count: Size) { @count = count }

internal fn Agenda.push(edit self, goal: Goal) {
  @goals.grow_to(@count + 1, goal)
  @goals[@count] = goal
  @count += 1
}

// Nothing goes ahead of the way down to the blank.
internal fn Agenda.take_next(edit self) -> Turn {
  @count -= 1
  var place = @count
  if @goals[place].role is not :holds_blank {
    for rival in reverse max(0, @count - max_rivals)..@count {
      if @last_failure(rival) > @last_failure(place) { place = rival }
    }
  }

  turn = Turn { goal: @goals[place], place, rest: @count }
  @goals[place] = @goals[@count]
  turn
}

// Makes it as it was before a turn. Any later turns have to be undone first.
internal fn Agenda.undo(edit self, turn: Turn) {
  @goals[turn.rest] = @goals[turn.place]
  @goals[turn.place] = turn.goal
  @count = turn.rest + 1
}

internal fn Agenda.blame(edit self, goal: Goal, failure: Int) {
  @last_failures[Int(goal.stage)] = failure
}

fn Agenda.last_failure(self, place: Int) -> Int { @last_failures[Int(@goals[place].stage)] }
