import ../rules/program { Standing }

pub view StandingBadge(standing: Standing?) {
  <span class="badge" data-standing={standing}>
    match standing {
      some(:dry) => "Losing too much"
      some(:wet) => "Losing too little"
      some(:on_target) => "On target"
      none => "Not weighed yet"
    }
  </span>
}
