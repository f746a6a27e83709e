// Finds the uploads in a pack that a removal matches. Going through the whole pack each time would
// cost uploads times removals.
import ./contents { Filter, Stay }

// Which of a filter's parts are given.
data Shape { has_uploader: Bool, has_hash: Bool, has_name: Bool }

// An upload fits one filter of each shape. It's listed there only once a search of that shape needs
// it, so that uploading costs nothing here.
internal type StayIndex {
  listed_up_to: Map<Shape, Size> = Map(),
  positions: Map<Filter, List<Size>> = Map(),
}

internal fn StayIndex.new() -> StayIndex {
  claim result.describes([])

  StayIndex {}
}

spec fn StayIndex.lists(self, filter: Filter, at: Size) -> Bool {
  @positions.get(filter) is some(listed) and listed.has(at)
}

spec fn StayIndex.reach(self, shape: Shape) -> Int { @listed_up_to.get(shape) else 0 }

spec fn fits(filter: Filter, stay: Stay) -> Bool {
  filter.fits(stay.uploader, stay.hash, stay.name)
}

// Says whether it lists only uploads that fit, and every standing one that it has reached.
internal spec fn StayIndex.describes(self, stays: [Stay]) -> Bool {
  is_within = every shape: Shape { @reach(shape) <= stays.size }
  is_true = every filter: Filter, at: Size {
    if @lists(filter, at) { at < stays.size and fits(filter, stays[at]) }
  }

  is_within and is_true and every filter: Filter {
    every at, stay in stays {
      if at < @reach(shape_of(filter)) and stay.stands() and fits(filter, stay) {
        @lists(filter, at)
      }
    }
  }
}

fn shape_of(filter: Filter) -> Shape {
  Shape {
    has_uploader: filter.uploader is not none,
    has_hash: filter.hash is not none,
    has_name: filter.name is not none,
  }
}

fn Shape.filter_for(self, stay: Stay) -> Filter {
  claim every filter: Filter {
    (filter == result) == (shape_of(filter) == self and fits(filter, stay))
  }

  Filter {
    uploader: if @has_uploader { stay.uploader } else { none },
    hash: if @has_hash { stay.hash } else { none },
    name: if @has_name { stay.name } else { none },
  }
}

// Returns the position of a standing upload that fits, if there is one.
internal fn StayIndex.find(edit self, stays: [Stay], filter: Filter) -> Size? {
  proved require @describes(stays)

  claim @describes(stays)
  claim if result is some(at) {
    at < stays.size and stays[at].stands() and fits(filter, stays[at])
  } else {
    every stay in stays { not (stay.stands() and fits(filter, stay)) }
  }

  @catch_up(stays, shape_of(filter))
  edit listed = @positions.get(filter) else return none
  spec before = listed
  while listed.last() is some(at) {
    invariant every each in listed { before.has(each) }
    invariant every each in before {
      each < stays.size and (listed.has(each) or not stays[each].stands())
    }

    if stays[at].stands() { return at }
    _ = listed.pop()  // It will never stand again, since a new upload gets a new position.
  }

  none
}

fn StayIndex.catch_up(edit self, stays: [Stay], shape: Shape) {
  proved require @describes(stays)

  claim @describes(stays) and @reach(shape) == stays.size

  start = @listed_up_to.put(shape, stays.size) else 0
  for at in start..stays.size {
    invariant every filter: Filter, seen: Size {
      @lists(filter, seen)
        == ((old self).lists(filter, seen)
          or (start <= seen < at
            and stays[seen].stands()
            and filter == shape.filter_for(stays[seen])))
    }

    if stays[at].stands() {
      @positions.get_or_insert(shape.filter_for(stays[at]), []).push(at)
    }
  }
}
