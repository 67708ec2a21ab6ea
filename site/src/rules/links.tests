import random
import ./browsers { Browser }
import ./curve { Zoom }
import ./samples { random_audit }
import ./zoom_steps

test "whichever of the offered zooms she allows in a link's audit, her own link opens it" (
  seed: u64,
  browser: Browser,
) {
  var rng = random.new(seed), sent = Audit { ..random_audit(seed), browser }
  sent.requirement.zooms = List.filled_by(rng.below(17), i => Zoom(101 + 7 * i))
  expect decode(encode(sent)) == sent

  sent.requirement.zooms = zoom_steps.choices(sent).filter(_ => rng.below(8) > 0)
  expect decode(encode(sent)) == sent
}
