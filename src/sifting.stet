// Separates what can be drawn from what can't. Drawing, fitting and comparing all get their
// obstacles from `sift`, so a new one goes in `problem_with_name` or `place_item`, which it asks.
part of timeline

// `placed` is what can be drawn, and `rejects` is all the rest. `sound` is what could be drawn if
// every time had a column, which is what a refitted picture shows. With no ruler, there are only
// rejects.
data Sifted<T: Time, V: Copy + Owned> {
  placed: List<PlacedLane> = [],
  rejects: List<Reject<T, V>> = [],
  sound: List<SoundLane<T, V>> = [],
}

data SoundLane<T: Time, V: Copy + Owned> { name: Str, items: List<Item<T, V>> }

// Something that can't be drawn, and every reason why. It's sound if it only lacks columns.
data Reject<T: Time, V: Copy + Owned> {
  lane: Str,
  subject: Subject<T, V>,
  problems: List<DrawProblem<T>>,
  is_sound: Bool = false,
} where not problems.is_empty()

type Subject<T: Time, V: Copy + Owned> = lane_name | item(Item<T, V>)

fn Canvas.sift(self, lanes: [Lane<T, V>]) -> Sifted<T, V> {
  claim result.has_each_lane_once()
  claim if self is :ruled(diagram) { diagram.is_sifted(result, lanes) }
  claim if self is :ruled(diagram) {
    every at: T {
      result.needs_column(at) == diagram.legend.needs_column(lanes, at)
    }
  }

  var sifted = Sifted<T, V> {}, names = Set<Text>()
  for done, lane in lanes {
    invariant every name: Text {
      names.has(name) == any each in lanes[..done] { each.name == name }
    }

    invariant sifted.has_each_lane_once() and every each in sifted.placed { names.has(each.name) }
    invariant if self is :ruled(diagram) { diagram.is_sifted(sifted, lanes[..done]) }
    invariant if self is :ruled(diagram) {
      every at: T {
        sifted.needs_column(at) == any index in 0..done {
          is_well_named(lanes, index) and diagram.legend.lane_needs(lanes[index], at)
        }
      }
    }

    name = lane.name[..]
    name_problem = problem_with_name<T>(name, names)
    names.add(name)
    if name_problem is some(problem) {
      sifted.rejects.push(Reject { lane: name, subject: :lane_name, problems: [problem] })
    }

    has_good_name = name_problem is none
    prove has_good_name == is_well_named(lanes, done)
    (marks, items) = @sift_items(name, has_good_name, lane.items(), edit sifted.rejects)
    if has_good_name and self is :ruled(_) {
      sifted.placed.push(PlacedLane { name, marks })
      sifted.sound.push(SoundLane { name, items })
    }
  }

  sifted
}

// Returns one lane's marks, and those of its items that are sound.
fn Canvas.sift_items(
  self,
  lane: Str,
  has_good_name: Bool,
  take items: List<Item<T, V>>,
  edit rejects: List<Reject<T, V>>,
) -> (List<Mark>, List<Item<T, V>>) {
  from lane

  proved require every item in items { item.kind is not :event or identical(item.start, item.end) }
  claim if self is :ruled(diagram) {
    rejects.is_empty()
        == ((old rejects).is_empty() and every item in old items { diagram.fits(item) })
      and (if rejects.is_empty() { diagram.are_marks(result.0, old items) })
  }

  claim if self is :ruled(diagram) {
    every at: T {
      (any reject in rejects { names_time(reject.problems, at) })
        == ((any reject in old rejects { names_time(reject.problems, at) })
          or (not diagram.ruler.has_column(at) and any item in old items { item.has_time(at) }))
    }
  }

  claim if self is :ruled(diagram) and has_good_name {
    every at: T {
      uses_time(result.1, at)
        == any item in old items { diagram.legend.is_sound(item) and item.has_time(at) }
    }
  }

  var marks = List<Mark>()
  marks.reserve(items.size)

  // The items stay in their own list, since filling a second one slows down every drawing.
  items.retain(item => match take @place_item(item) {
    :placed(mark) => {
      marks.push(mark)
      true
    }
    :refused(problems) => {
      is_sound = has_good_name and problems.all(problem => problem.time() is not none)
      rejects.push(Reject { lane, subject: :item(item), problems, is_sound })
      is_sound
    }
  })

  (marks, items)
}

fn problem_with_name<T: Time>(name: Str, taken: Set<Text>) -> DrawProblem<T>? {
  if not is_lane_name(name) { :bad_name } else if taken.has(name) { :repeated_name } else { none }
}

// Words one of its problems for the caller.
fn Reject.obstacle<T: Time, V: Copy + Owned + Shown>(self, problem: DrawProblem<T>) -> Obstacle<T> {
  item: Text = match @subject {
    :lane_name => "the lane"
    :item(item) => item.describe()
  }

  Obstacle { lane: @lane, item, problem }
}

// Lists an obstacle for each problem of each reject.
fn Sifted.obstacles<T: Time, V: Copy + Owned + Shown>(self) -> List<Obstacle<T>> {
  claim every at: T {
    names_time(result.map(each => each.problem), at)
      == any reject in @rejects { names_time(reject.problems, at) }
  }

  var obstacles = List<Obstacle<T>>()
  for reject in @rejects {
    for problem in reject.problems { obstacles.push(reject.obstacle(problem)) }
  }

  obstacles
}

// Lists what keeps lanes from being fitted. `grid` is none if no step could be chosen.
fn obstacles_to_fit<T: Time, V: Equal + Copy + Owned + Shown>(
  lanes: [Lane<T, V>],
  legend: Legend<V>,
  grid: Grid?,
) -> List<Obstacle<T>> {
  var sifted = Canvas<T, V>.unruled(legend, grid).sift(lanes)

  // Unlike `draw`, this names a time just once if an item both starts and ends at it.
  for edit reject in sifted.rejects { reject.problems.dedup() }
  sifted.obstacles()
}
