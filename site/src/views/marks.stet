// The signs for month-end jobs, holidays and runs over the limit.
import icons { Icon }
import ../rules/night { Night }

pub view Marks(night: Night) {
  if night.has_month_end {
    <span class="mark month-end" role="img" aria-label="Month-end jobs">
      <Icon name={icons.calculator}/>
    </span>
  }
  if night.is_holiday {
    <span class="mark holiday" role="img" aria-label="Local holiday">
      <Icon name={icons.party_popper}/>
    </span>
  }
}

pub view LongRunMark() {
  <span class="mark long-run" role="img" aria-label="Too many nights in a row">
    <Icon name={icons.triangle_alert}/>
  </span>
}
