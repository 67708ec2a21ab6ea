// Decides which declaration wins at a width.
import ./obstacles { Obstacle }
import ./selectors
import ./sheet { Declaration, Rule, Sheet }
import ./sweep { Sweep }

// From weakest to strongest. A variable that's set nearer to an element hides the root's.
type Tier = layered | normal | animated | important | important_and_layered | outside_root

// `specificity` is 1 for :root, which beats html.
data Entrant { declaration: Declaration, specificity: Int = 0 }

// These three list the declarations that may apply, with the strongest first.
pub fn for_element(source: Sheet, selector: Str, edit across: Sweep) -> List<Declaration> {
  ranked(entrants(source, selector, 0, edit across))
}

pub fn for_root(source: Sheet, edit across: Sweep) -> List<Declaration> {
  by_tag = entrants(source, "html", 0, edit across)
  ranked(by_tag + entrants(source, ":root", 1, edit across))
}

pub fn for_variable(source: Sheet, name: Str, edit across: Sweep) -> List<Declaration> {
  var found = List<Entrant>()
  for declaration in source.variables.get(name) else return [] {
    var entrant = Entrant { declaration }
    listed = if declaration.context.rule is some(rule) {
      source.rules[rule].selectors[..]
    } else {
      []
    }

    across.spend(listed.size * steps_per_selector, declaration.line)
    if listed.has(":root") { entrant.specificity = 1 }
    is_outside = listed.is_empty() or not listed.all(selector => selectors.is_root(selector))
    if is_outside and not declaration.is_registration() {
      entrant.declaration.context.doubt = Obstacle {
        cause: :outside_variable,
        line: declaration.line,
        name,
      }
    }

    found.push(entrant)
  }

  ranked(found)
}

const steps_per_selector = 10

fn entrants(source: Sheet, selector: Str, specificity: Int, edit across: Sweep) -> List<Entrant> {
  var resolved = List<Set<Text>>()
  for rule in source.rules {
    parts = parts_of(selector, rule, source.rules, resolved, edit across)
    resolved.push(parts)
  }

  source.sizes
    .filter(declaration => declaration.context.rule is some(rule) and resolved[rule].has(selector))
    .map(declaration => Entrant { declaration, specificity })
}

// A rule's selectors, with its parent's in place of each &. Nesting multiplies them, so this keeps
// only those that are part of the wanted one.
fn parts_of(
  wanted: Str,
  rule: Rule,
  rules: [Rule],
  resolved: [Set<Text>],
  edit across: Sweep,
) -> Set<Text> {
  steps_per_search = wanted.size / 20
  across.spend(rule.selectors.size * steps_per_search, rule.line)
  parent = rule.parent else return Set.of(rule.selectors.filter(own => wanted.contains(own)))
  var parts = Set<Text>()
  for own in rule.selectors {
    if rules[parent].is_for_ancestor and own.trim_prefix("& ").trim_prefix("> ") == wanted {
      parts.add(wanted)
    }

    if own.size > wanted.size { continue }
    across.spend(resolved[parent].size * (steps_per_selector + steps_per_search), rule.line)
    for outer in resolved[parent] {
      whole = own.replace("&", outer)
      if wanted.contains(whole) { parts.add(whole) }
    }
  }

  parts
}

fn ranked(found: [Entrant]) -> List<Declaration> {
  weakest_first = found.sorted_by(entrant => {
    declaration = entrant.declaration
    specificity = if declaration.context.may_outrank { 2 } else { entrant.specificity }
    (Int(tier_of(declaration)), specificity, declaration.start)
  })

  weakest_first.reversed().map(entrant => entrant.declaration)
}

fn tier_of(declaration: Declaration) -> Tier {
  is_outside = declaration.context.doubt?.cause == :outside_variable
  if is_outside or declaration.is_registration() { return :outside_root }
  if declaration.is_animation() { return :animated }
  match (declaration.is_important, declaration.context.is_layered) {
    (false, true) => :layered
    (false, false) => :normal
    (true, false) => :important
    (true, true) => :important_and_layered
  }
}

// It fails if the strongest declaration that may apply is one that isn't read.
pub fn winner(source: Sheet, strongest_first: [Declaration], edit across: Sweep) -> Declaration? {
  for declaration in strongest_first {
    match answer(source, declaration, edit across) {
      :no => continue
      :maybe(doubt) => fail declaration.context.doubt else doubt
      :yes => {
        if declaration.context.doubt is some(doubt) { fail doubt }
        return declaration
      }
    }
  }

  none
}

type Answer = no | maybe(Obstacle) | yes

// Whether all the media rules around a declaration hold.
fn answer(source: Sheet, declaration: Declaration, edit across: Sweep) -> Answer {
  var so_far = Answer.yes, next = declaration.context.condition
  while next is some(index) {
    condition = source.conditions[index]
    across.spend(condition.queries.size, condition.line)
    var own = Answer.no
    for query in condition.queries {
      if not across.has_reached(query.from) or across.has_reached(query.until) { continue }
      name = query.unread else {
        own = :yes
        break
      }

      own = :maybe(Obstacle { cause: :query, line: condition.line, name })
    }

    if own is :no { return :no }
    if own is :maybe(_) { so_far = own }
    next = condition.parent
  }

  so_far
}
