// The names of the causes. One row can begin very many outages, so each holds only a position here.

// A position in `Causes.names`.
pub type Cause = Size

pub const unknown: Cause = 0

pub type Causes { pub readonly names: List<Text>, positions: Map<Text, Cause> }
  claim @names.size > 0 and @names[unknown] == "unknown"
  // No cause is split in two, and no two are merged.
  claim every name, at in @positions { at < @names.size and @names[at] == name }
  claim every at, name in @names { @positions.get(name) == at }

pub fn Causes.new() -> Causes {
  var positions = Map<Text, Cause>()
  positions["unknown"] = unknown
  Causes { names: ["unknown"], positions }
}

// Returns the name of the cause that's written this way, which is empty if it's blank.
pub fn name_of(written: Str) -> Text {
  // The claims below share this with the code, so it can't be left to drift.
  claim result == written.replace("\u{a0}", " ").trim().lower_ascii()

  written.replace("\u{a0}", " ").trim().lower_ascii()
}

// Returns the cause that's written this way, which is added if it's new, or none if it's blank.
pub fn Causes.add(edit self, written: Str) -> Cause? {
  claim (result is none) == name_of(written).is_empty()
  claim if result is some(cause) { @names.get(cause) == name_of(written) }
  claim every at, name in old @names { @names.get(at) == name }

  name = name_of(written)
  if name.is_empty() { return none }
  cause = @positions.get_or_insert(name, @names.size)
  if cause == @names.size { @names.push(name) }
  cause
}

pub spec fn is_named(name: Str, written: [Text]) -> Bool {
  any each in written { not name_of(each).is_empty() and name_of(each) == name }
}

// Returns the causes that are written these ways, and adds any that are new.
pub fn Causes.add_all(edit self, written: [Text]) -> List<Cause> {
  claim every cause, name in @names { result.has(cause) == is_named(name, written) }
  claim every each in written { name_of(each).is_empty() or @names.has(name_of(each)) }

  var found = List<Cause>()
  for done, each in written {
    invariant every cause in found { cause < @names.size and is_named(@names[cause], written) }
    invariant every earlier in written[..done] {
      name_of(earlier).is_empty()
        or (@positions.get(name_of(earlier)) is some(cause) and found.has(cause))
    }

    if @add(each) is some(cause) { found.push(cause) }
  }

  found
}
