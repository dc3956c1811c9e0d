// Some of the instruments that a subscriber named.
must only panic explicitly

// It takes a byte for each name and shares their text, since one announcement may make one of these
// for every subscriber.
pub type Names {
  pub readonly among: Frozen<Set<Text>>,
  is_included: List<Bool> = [],  // by position in `among`, as far as the last that was added
  pub readonly size: Int = 0,
}
  claim @is_included.size <= @among.size
  claim @size == @is_included.count_of(true) and 0 <= @size <= @is_included.size

pub fn Names.none_of(among: Frozen<Set<Text>>) -> Names {
  claim identical(result.among, among) and every name: Text { not result.has(name) }

  Names { among }
}

pub spec fn Names.has(self, name: Str) -> Bool {
  @among.position(name) is some(at) and at < @is_included.size and @is_included[at]
}

pub fn Names.is_empty(self) -> Bool {
  claim result == every name: Text { not @has(name) }

  @size == 0
}

// A name that the subscriber didn't give is left out.
pub fn Names.add(edit self, name: Str) {
  claim identical(@among, old @among)
  claim every other: Text {
    @has(other) == ((old self).has(other) or (other == name and @among.has(name)))
  }

  at = @among.position(name) else return
  @is_included.grow_to(at + 1, false)
  if not replace(edit @is_included[at], true) { @size += 1 }
}

pub fn Names.remove(edit self, name: Str) {
  claim every other: Text { @has(other) == ((old self).has(other) and other != name) }

  at = @among.position(name) else return
  if at < @is_included.size and replace(edit @is_included[at], false) { @size -= 1 }
}

pub fn Names.sorted(self) -> List<Str> {
  var names = List<Str>()
  for at, is_included in @is_included {
    if is_included { names.push(@among.key_at(at)) }
  }

  names.sorted()
}
