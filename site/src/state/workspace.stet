// The audit that's open, the style that's being worked on, and what the check finds.
import ../rules/audit { Style }
import ../rules/check
import ../rules/examples { Example }

pub var subject = Example.magazine.audit()
var chosen_style = Style.h1

pub live style = if @subject.curves.has(@chosen_style) { @chosen_style } else { Style.body }
pub live shape = @subject.curve(@style)
pub live requirement = @subject.requirement
pub live all_findings = Map.of(@subject.styles(), each => (each, check.findings(@subject, each)))
pub live findings = @all_findings.get(@style) else panic("every style is checked")

pub fn choose(next: Style) { @chosen_style = next }
