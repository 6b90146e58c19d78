// The rules on the names that a layout gives to things.
import ./parser { Mistake }
import ./spelling

// The things that have names. Two of different kinds may share one.
pub table Kind | may_have_colon: Bool {
  standard     | false  // A colon ends the name in A1:3.
  bay          | true   // A bay's name is always a word by itself, so a colon can't be misread.
  case         | false  // Otherwise `case lift1:100%`, which lacks its name, would be an idle case.
  group        | false  // A colon ends the name in lift1:50%.
}

// How each name so far was first spelled, by its kind and its `spelling.key`.
pub type Names { spellings: Map<(Kind, Text), Text> }

pub fn Names.new() -> Names { Names { spellings: Map() } }

// Whether this name has been added, with just this spelling.
pub spec fn Names.has(self, kind: Kind, name: Text) -> Bool {
  @spellings.get((kind, spelling.key(name))) == name
}

// Records a name, and refuses one that looks the same as an earlier one of its kind. Only a group
// may be named again, since many loads may be in it, and then it has to be spelled the same way.
pub fn Names.add(edit self, kind: Kind, name: Str) {
  if name.has(':') and not kind.may_have_colon { fail Mistake.colon_in_name(kind, name) }

  key = (kind, spelling.key(name))
  if @spellings.get(key) is some(earlier) {
    if kind is not :group { fail Mistake.repeated_name(kind, name) }
    if earlier != name { fail Mistake.lookalike_group(name, earlier) }
  } else {
    @spellings[key] = name
  }
}
