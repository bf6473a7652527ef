// The names of the causes. One row can begin very many outages, so each holds only a position here.

// A position in `Causes.names`.
pub type Cause = Size

pub const unknown: Cause = 0

pub type Causes { pub readonly names: List<Text>, positions: Map<Text, Cause> }
  claim @names.size > 0 and @names[unknown] == "unknown"
  // No cause is split in two, and no two are merged.
  claim every name, at in @positions { at < @names.size and @names[at] == name }
  claim every at, name in @names { @positions.get(name) == at }

pub fn Causes.new() -> Causes {
  var positions = Map<Text, Cause>()
  positions["unknown"] = unknown
  Causes { names: ["unknown"], positions }
}

// Returns the cause that's written this way, which is added if it's new, or none if it's blank.
pub fn Causes.add(edit self, written: Str) -> Cause? {
  claim (result is none) == written.trim().is_empty()
  claim if result is some(cause) { @names.get(cause) == written.trim().lower_ascii() }
  claim every at, name in old @names { @names.get(at) == name }

  name = written.trim().lower_ascii()
  if name.is_empty() { return none }
  cause = @positions.get_or_insert(name, @names.size)
  if cause == @names.size { @names.push(name) }
  cause
}

pub spec fn is_named(name: Str, written: [Text]) -> Bool {
  any each in written {
    not each.trim().is_empty() and each.trim().lower_ascii() == name
  }
}

// Returns the causes that are written these ways, and adds any that are new.
pub fn Causes.add_all(edit self, written: [Text]) -> List<Cause> {
  claim every cause, name in @names { result.has(cause) == is_named(name, written) }
  claim every each in written {
    each.trim().is_empty() or @names.has(each.trim().lower_ascii())
  }

  var found = List<Cause>()
  for done, each in written {
    invariant every cause in found { cause < @names.size and is_named(@names[cause], written) }
    invariant every earlier in written[..done] {
      earlier.trim().is_empty()
        or (@positions.get(earlier.trim().lower_ascii()) is some(cause) and found.has(cause))
    }

    if @add(each) is some(cause) { found.push(cause) }
  }

  found
}
