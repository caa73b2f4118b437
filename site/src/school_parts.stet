// Small views that show one thing about a school.
import ../../src/timing { Standing }
import ./wording

table tone(standing: Standing) -> Literal {
  :missed or :behind    => "danger"
  :due_soon             => "warning"
  :confirmed            => "primary"
  :finished             => "success"
  :waiting or :declined => ""
}

pub view StandingBadge(standing: Standing) {
  <span class="badge {tone(standing)}">{wording.standing(standing)}</span>
}
