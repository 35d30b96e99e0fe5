// What the engineer has specified for a run. It only ever narrows what the tables offer.
import ./sheet { NameList }
import ./units { Positive }

// A field that's none restricts nothing.
pub data Restrictions {
  fixed_size: Positive? = none,
  min_size: Positive? = none,
  max_size: Positive? = none,
  breakers: NameList? = none,
}

// Says why no size at all could be allowed, if that's so.
pub fn Restrictions.contradiction(self) -> Text? {
  claim (result is not none) == every size: Positive { rules_out_size(self, size) }

  // If any size is allowed, this one is.
  spec witness: Positive = @fixed_size else @min_size else @max_size else 1
  prove rules_out_size(self, witness) == not @allows_size(witness)

  match (@min_size, @fixed_size, @max_size) {
    (some(low), _, some(high)) if low > high => "min_size_mm2 is above max_size_mm2"
    (some(low), some(fixed), _) if fixed < low => "fixed_size_mm2 is below min_size_mm2"
    (_, some(fixed), some(high)) if fixed > high => "fixed_size_mm2 is above max_size_mm2"
    else => none
  }
}

pub spec fn rules_out_size(given: Restrictions, size: Positive) -> Bool {
  (given.fixed_size is some(fixed) and size != fixed)
    or (given.min_size is some(low) and size < low)
    or (given.max_size is some(high) and size > high)
}

pub fn Restrictions.allows_size(self, size: Positive) -> Bool {
  claim result == not rules_out_size(self, size)

  (@fixed_size else size) == size and (@min_size else size) <= size <= (@max_size else size)
}

pub spec fn rules_out_breaker(given: Restrictions, name: Str) -> Bool {
  given.breakers is some(list) and every listed in list.names { listed != name }
}

pub fn Restrictions.allows_breaker(self, name: Str) -> Bool {
  claim result == not rules_out_breaker(self, name)

  list = @breakers else return true
  list.names.any(listed => listed == name)
}

pub fn Restrictions.limits_size(self) -> Bool {
  @fixed_size is not none or @min_size is not none or @max_size is not none
}

// The columns that decide which sizes are allowed, each with its cell.
pub fn Restrictions.size_cells(self) -> List<(Text, Positive)> {
  if @fixed_size is some(fixed) { return [("fixed_size_mm2", fixed)] }
  var cells = List<(Text, Positive)>()
  if @min_size is some(low) { cells.push(("min_size_mm2", low)) }
  if @max_size is some(high) { cells.push(("max_size_mm2", high)) }
  cells
}
