// Small views that show one thing about a school.
import ../../src/timing { Standing }
import ./wording

table tone(standing: Standing) -> Literal {
  :missed or :behind    => "danger"
  :due_soon             => "warning"
  :confirmed            => "primary"
  :finished             => "success"
  :waiting or :declined => ""
}

pub view StandingBadge(standing: Standing) {
  <span class="badge {tone(standing)}">{wording.standing(standing)}</span>
}

// An order can be late without being behind, so this goes beside its standing.
pub view LateBadge(is_late: Bool) {
  if is_late { " " <span class="badge danger">"Late"</span> }
}

// What was typed may not be a number that a phone can dial, as with "Ask at the front desk".
pub view PhoneLink(number: Str) {
  if Href.tel(number) is some(link) { <a href={link}>{number}</a> } else { {number} }
}
