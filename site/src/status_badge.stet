import ../../share/statement { Status }

table tone(status: Status) -> Literal {
  :checking  => "hue-1"
  :ready     => "warning"
  :upheld    => "success"
  :rejected  => "danger"
  :withdrawn => "muted"
}

pub view StatusBadge(status: Status) { <span class="badge {tone(status)}">{status.label}</span> }
