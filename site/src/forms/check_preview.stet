// What a check would show, while it's still being typed.
import ../parts/standing_badge { StandingBadge }
import ../rules/findings { Finding }
import ../wording { egg_count }

pub view CheckPreview(finding: Finding) {
  <div class="preview" role="status">
    <div class="row">
      <span>
        if finding.comparison is some(found) {
          <b>"{found.loss}% lost{wording.estimate_mark(found)}"</b>" · target {found.target}% · "
        }
        "{egg_count(finding.eggs_left)} left"
      </span>
      if finding.comparison is some(found) { <StandingBadge standing={found.standing}/> }
    </div>
    if finding.assumes_average { <small class="muted">{wording.assumed_average}</small> }
  </div>
}
