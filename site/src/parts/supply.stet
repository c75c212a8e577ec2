import ../rules/outlook { Supply }

table tone_of(supply: Supply) -> Literal {
  :used_up     => "danger"
  :running_low => "warning"
  :enough      => "success"
}

pub view SupplyBadge(supply: Supply) {
  <span class="badge {tone_of(supply)}">{supply.label}</span>
}
