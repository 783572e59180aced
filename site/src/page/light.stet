// Which feeding ground the viewer has lit. The world knows nothing of this.
import ../life/census { GroundReport }
import ../life/grounds { GroundNumber, Grounds }

pub var lit: GroundNumber? = none

pub fn toggle(ground: GroundNumber) {
  @lit = if @lit == ground { none } else { ground }
}

// Lights each row in turn, and then none.
pub fn pass_on(rows: [GroundReport]) {
  next = if @lit is some(lit) { rows.first_where(row => row.number > lit) } else { rows.first() }
  @lit = next?.number
}

pub fn put_out_if_retired(grounds: Grounds) {
  if @lit is some(lit) and grounds.number_of(grounds.rank_of(lit)) != lit { @lit = none }
}
