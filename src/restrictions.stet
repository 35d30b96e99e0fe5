// What the engineer has specified for a run. It only ever narrows what the tables offer.
import ./sheet { NameList }
import ./units { Positive }

// A field that's none restricts nothing.
pub data Restrictions {
  fixed_size: Positive? = none,
  min_size: Positive? = none,
  max_size: Positive? = none,
  breakers: NameList? = none,
}

// Says why no size at all could be allowed, if that's so.
pub fn Restrictions.contradiction(self) -> Text? {
  match (@min_size, @fixed_size, @max_size) {
    (some(low), _, some(high)) if low > high => "min_size_mm2 is above max_size_mm2"
    (some(low), some(fixed), _) if fixed < low => "fixed_size_mm2 is below min_size_mm2"
    (_, some(fixed), some(high)) if fixed > high => "fixed_size_mm2 is above max_size_mm2"
    else => none
  }
}
