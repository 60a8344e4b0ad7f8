import ../pieces { Clearance, Millimeters }

// Shows where a gap lies between the tightest and the loosest that are allowed.
pub view Gauge(gap: Millimeters, clearance: Clearance) {
  span = (clearance.loosest - clearance.tightest).units
  percent = if span == 0 { 50 } else { (gap - clearance.tightest).units * 100 / span }

  <div class="gauge">
    <strong>"Gap {gap} mm"</strong>
    <span>"Snug {clearance.tightest}"</span>
    <div class="track"><div class="needle" style.left="{percent}%"></div></div>
    <span>"{clearance.loosest} Loose"</span>
  </div>
}
