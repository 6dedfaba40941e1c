// The observer's list of targets and alignment stars.
import ./projection { Direction }
import ./sky { Position }
import ./units { Band, Length }

pub type Priority = Int where 0 <= it <= 1_000_000_000
pub type Kind = target | star

// Something on the sky that a slit can be cut for.
pub data Source {
  name: Text,
  position: Position,
  kind: Kind = :target,
  priority: Priority = 0,
  colors: Band? = none,         // what has to land on the detector
  slit_length: Length? = none,  // in place of the instrument's usual one
}

pub type Catalog {
  pub readonly sources: List<Source>,
  pub readonly directions: List<Direction>,  // of each source, so that a move needs no trigonometry
  pub readonly by_priority: List<Size>,      // each source's index, the most valuable first
  pub readonly target_count: Size,
  index_by_name: Map<Text, Size>,
}
  claim @sources.size > 0 and @directions.size == @sources.size
  claim every name, index in @index_by_name {
    index < @sources.size and @sources[index].name == name
  }

  // So no two sources have the same name.
  claim every index, source in @sources { @index_by_name.get(source.name) == index }
  claim every index, source in @sources {
    identical(@directions[index], Direction.toward(source.position))
  }

// The caller has the index by name already, from making sure that no name is listed twice.
pub fn Catalog.of(take sources: List<Source>, take index_by_name: Map<Text, Size>) -> Catalog {
  proved require sources.size > 0
  proved require every name, index in index_by_name {
    index < sources.size and sources[index].name == name
  }

  proved require every index, source in sources { index_by_name.get(source.name) == index }

  directions = sources.map(source => Direction.toward(source.position))
  by_priority =
    List.filled_by(sources.size, index => Size(index)).sorted_by(index => -sources[index].priority)
  target_count = sources.count(source => source.kind is :target)
  Catalog { sources, directions, by_priority, target_count, index_by_name }
}

// Returns a catalog of just the sources with these indexes, in this order.
pub fn Catalog.subset(self, kept: [Size]) -> Catalog {
  proved require kept.size > 0 and every index in kept { index < @sources.size }
  proved require every i in 0..kept.size {
    every j in 0..i { kept[i] != kept[j] }
  }

  var sources = List<Source>(), index_by_name = Map<Text, Size>()
  for done, index in kept {
    invariant every later in done..kept.size { not index_by_name.has(@sources[kept[later]].name) }

    index_by_name[@sources[index].name] = sources.size
    sources.push(@sources[index])
  }

  Catalog.of(sources, index_by_name)
}

pub fn Catalog.find(self, name: Str) -> Size? {
  claim if result is some(index) { index < @sources.size and @sources[index].name == name }
  claim every index, source in @sources {
    if source.name == name { result == index }
  }

  @index_by_name.get(name)
}

pub fn Catalog.position_of(self, name: Str) -> Position? {
  claim every source in @sources {
    if source.name == name { result == source.position }
  }

  @sources[try @find(name)].position
}

pub fn Catalog.most_central(self) -> read Source {
  @sources[projection.find_most_central(@directions) else panic("it has a source")]
}
