type Name = probe | laser | camera | stranger

test "it agrees with a set of its own" (steps: [(Bool, Name)]) {
  var names = Names.none_of(Frozen.of(Set.of(["probe", "laser", "camera"]))), model = Set<Text>()
  for (is_added, each) in steps {
    if is_added {
      names.add(each.name)
      if each is not :stranger { model.add(each.name) }
    } else {
      names.remove(each.name)
      model.swap_remove(each.name)
    }

    expect names.sorted().join(",") == model.keys().sorted().join(",")
    expect names.size == model.size and names.is_empty() == model.is_empty()
  }
}
