// Finds the columns and the letter of each item that's to be drawn, or says why it has none.
part of timeline

// An item as it's drawn, with columns for times and a letter for its value.
type Mark = Item<Int, Char>

data PlacedLane { name: Text, marks: List<Mark> }

// `start` is that of the obstacle's item, or none if the fault is in its lane's name.
data TimedObstacle<T: Time> { obstacle: Obstacle<T>, start: Bound<T>? }

// Every item that was given is among the marks, or else it or its lane has an obstacle.
data Placement<T: Time> { lanes: List<PlacedLane> = [], obstacles: List<TimedObstacle<T>> = [] }

fn Diagram.place<T: Time, V: Equal + Copy + Owned + Shown>(
  self,
  lanes: [Lane<T, V>],
) -> Placement<T> {
  claim result.obstacles.is_empty() == @can_draw(lanes)
  claim if result.obstacles.is_empty() { @are_placed(result.lanes, lanes) }
  claim has_distinct_names(result.lanes)
  claim every at: T {
    blames_time(result.obstacles, at)
      == (not @ruler.has_column(at) and any lane in lanes { lane.has_time(at) })
  }

  var placement = Placement<T> {}, names = Set<Text>()
  for done, lane in lanes {
    invariant placement.obstacles.is_empty() == @can_draw(lanes[..done])
    invariant if placement.obstacles.is_empty() { @are_placed(placement.lanes, lanes[..done]) }
    invariant has_distinct_names(placement.lanes)
      and every each in placement.lanes { names.has(each.name) }
    invariant every name: Text {
      names.has(name) == any each in lanes[..done] { each.name == name }
    }

    invariant every at: T {
      blames_time(placement.obstacles, at)
        == (not @ruler.has_column(at) and any each in lanes[..done] { each.has_time(at) })
    }

    name = lane.name
    has_good_name = admit_name(name, edit names, edit placement.obstacles)
    marks = @place_items(name, lane.items(), edit placement.obstacles)
    if has_good_name { placement.lanes.push(PlacedLane { name, marks }) }
  }

  placement
}

fn Diagram.place_items<T: Time, V: Equal + Copy + Owned + Shown>(
  self,
  lane: Str,
  items: [Item<T, V>],
  edit obstacles: List<TimedObstacle<T>>,
) -> List<Mark> {
  proved require every item in items { item.kind is not :event or identical(item.start, item.end) }
  claim obstacles.is_empty() == ((old obstacles).is_empty() and every item in items { @fits(item) })
  claim if obstacles.is_empty() { @are_marks(result, items) }
  claim every at: T {
    blames_time(obstacles, at)
      == (blames_time(old obstacles, at)
        or (not @ruler.has_column(at) and any item in items { item.has_time(at) }))
  }

  var marks = List<Mark>()
  for item in items {
    var problems = List<DrawProblem<T>>()
    if @place_item(item, edit problems) is some(mark) { marks.push(mark) }
    spec before = obstacles
    for count, problem in problems {
      invariant obstacles.size == before.size + count
      invariant every at: T {
        blames_time(obstacles, at)
          == (blames_time(before, at) or any each in problems[..count] { each.time() == at })
      }

      obstacles.push(item.obstacle(lane, problem))
    }
  }

  marks
}

// Adds all that's wrong with the item to `problems`, so that both of its ends get named.
fn Diagram.place_item(self, item: Item<T, V>, edit problems: List<DrawProblem<T>>) -> Mark? {
  proved require problems.is_empty()
  proved require item.kind is not :event or identical(item.start, item.end)
  claim problems.is_empty() == @fits(item)
  claim if problems.is_empty() { result is some(mark) and @is_mark(mark, item) }
  claim every at: T {
    (any problem in problems { problem.time() == at })
      == (item.has_time(at) and not @ruler.has_column(at))
  }

  start = @ruler.place_bound(item.start, edit problems)
  end = if item.kind is :event { start } else { @ruler.place_bound(item.end, edit problems) }
  letter = @legend.letter_of(item.value)
  if letter is none { problems.push(:no_letter) }
  if item.lacks_length() {
    problems.push(:no_length)
    return none
  }

  Item { kind: item.kind, start: try start, end: try end, value: try letter }
}

fn Ruler.place_bound(self, bound: Bound<T>, edit problems: List<DrawProblem<T>>) -> Bound<Int>? {
  at = bound.time() else return :unbounded
  column = @column_of(at) catch problem {
    problems.push(problem)
    return none
  }

  if bound is :closed(_) { :closed(column) } else { :open(column) }
}

fn Ruler.column_of(self, at: T) -> Size fails DrawProblem<T> {
  // A time is never moved to a column that's only near it, or refused when it has a column.
  claim if succeeds {
    @scale.tick_at(result) == at.to_ticks()
  } else {
    every column in 0..@scale.width() { @scale.tick_at(column) != at.to_ticks() }
  }

  claim if fails problem { identical(problem.time(), some(at)) }

  place = @scale.locate(ticks_of(at))
  match place {
    :on(column) => column
    :before_start | :after_end => fail :off_ruler(at)
    :between(left, right) | :in_break(left, right) => {
      // The ruler ends early if it outruns its type, as a TimeOfDay's does at midnight.
      (some(before), some(after)) = (time_of<T>(left), time_of<T>(right)) else fail :off_ruler(at)
      if place is :in_break(_, _) { fail :in_break(at, before, after) }
      fail :between_columns(at, before, after)
    }
  }
}

// Adds the name to those that are taken. If a lane can't have it, adds an obstacle and returns
// false.
fn admit_name<T: Time>(
  name: Str,
  edit taken: Set<Text>,
  edit obstacles: List<TimedObstacle<T>>,
) -> Bool {
  found = problem_with_name<T>(name, taken)
  if found is some(problem) {
    obstacle = Obstacle { lane: name, item: "the lane", problem }
    obstacles.push(TimedObstacle { obstacle, start: none })
  }

  taken.add(name)
  found is none
}

fn problem_with_name<T: Time>(name: Str, taken: Set<Text>) -> DrawProblem<T>? {
  if not is_lane_name(name) { :bad_name } else if taken.has(name) { :repeated_name } else { none }
}

fn Item.obstacle<T: Time, V: Copy + Owned + Shown>(
  self,
  lane: Str,
  problem: DrawProblem<T>,
) -> TimedObstacle<T> {
  TimedObstacle { obstacle: Obstacle { lane, item: @describe(), problem }, start: @start }
}
