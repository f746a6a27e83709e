// Finds the uploads in a pack that a removal matches. Going through the whole pack each time would
// cost uploads times removals.
import ./contents { Filter, Stay }

// Which of a filter's parts are given.
data Shape { has_uploader: Bool, has_hash: Bool, has_name: Bool }

// An upload fits one filter of each shape. It's listed there only once a search of that shape needs
// it, so that uploading costs nothing here.
internal type StayIndex {
  listed_up_to: Map<Shape, Size> = Map(),
  positions: Map<Filter, List<Size>> = Map(),
}

internal fn StayIndex.new() -> StayIndex { StayIndex {} }

fn shape_of(filter: Filter) -> Shape {
  Shape {
    has_uploader: filter.uploader is not none,
    has_hash: filter.hash is not none,
    has_name: filter.name is not none,
  }
}

fn Shape.filter_for(self, stay: Stay) -> Filter {
  Filter {
    uploader: if @has_uploader { stay.uploader } else { none },
    hash: if @has_hash { stay.hash } else { none },
    name: if @has_name { stay.name } else { none },
  }
}

// Returns the position of a standing upload that fits, if there is one.
internal fn StayIndex.find(edit self, stays: [Stay], filter: Filter) -> Size? {
  @catch_up(stays, shape_of(filter))
  edit listed = @positions.get(filter) else return none
  while listed.last() is some(at) {
    if stays[at].stands() { return at }
    _ = listed.pop()  // It will never stand again, since a new upload gets a new position.
  }

  none
}

fn StayIndex.catch_up(edit self, stays: [Stay], shape: Shape) {
  start = @listed_up_to.put(shape, stays.size) else 0
  for at in start..stays.size {
    if stays[at].stands() {
      @positions.get_or_insert(shape.filter_for(stays[at]), []).push(at)
    }
  }
}
