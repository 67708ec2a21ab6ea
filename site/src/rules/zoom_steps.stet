// The zooms that she can switch on, and the limit that they set when she chooses another browser.
import ./audit { Audit, Requirement }
import ./browsers { Browser }
import ./curve { Zoom }

// The browser's zooms, and any others that are allowed, so that none counts without being shown.
pub fn choices(subject: Audit) -> List<Zoom> {
  offered = subject.browser.zooms()
  (offered + subject.requirement.zooms.filter(zoom => not offered.has(zoom))).sorted()
}

// No browser has a step above the first of these limits, or as low as the second.
const no_limit: Zoom = 500
const no_zoom: Zoom = 100

// The highest zoom that choosing a browser may switch on.
pub fn limit(subject: Audit) -> Zoom { subject.hidden_limit else shown_limit(subject) }

fn shown_limit(subject: Audit) -> Zoom {
  spec on = subject.requirement.zooms
  spec has_top_step = any zoom in on {
    every step in subject.browser.zooms() { zoom >= step }
  }

  claim every step in 101..=500 {
    (step <= result) == (has_top_step or any zoom in on { zoom >= step })
  }

  highest = subject.requirement.zooms.max() else no_zoom
  if subject.browser.zooms().all(step => step <= highest) { no_limit } else { highest }
}

pub fn with_browser(subject: Audit, browser: Browser) -> Audit {
  claim result.browser == browser and limit(result) == limit(subject)
  claim every zoom: Zoom {
    result.requirement.zooms.has(zoom) == (browser.zooms().has(zoom) and zoom <= limit(subject))
  }

  highest = limit(subject)
  zooms = browser.zooms().filter(zoom => zoom <= highest)
  var changed = Audit {
    ..subject,
    browser,
    requirement: Requirement { ..subject.requirement, zooms },
  }

  changed.hidden_limit = if shown_limit(changed) == highest { none } else { highest }
  changed
}

pub fn with_toggled(subject: Audit, toggled: Zoom) -> Audit {
  claim limit(result) == shown_limit(result)

  zooms = choices(subject).filter(zoom => subject.requirement.zooms.has(zoom) != (zoom == toggled))
  Audit { ..subject, requirement: Requirement { ..subject.requirement, zooms }, hidden_limit: none }
}
