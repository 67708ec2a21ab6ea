// Decides which declaration wins at a width.
import ./media { Query }
import ./obstacles { Obstacle }
import ./selectors
import ./sheet { Condition, Declaration, Rule, Sheet }
import ./sweep { Sweep }

// From weakest to strongest. A variable that's set nearer to an element hides the root's.
type Tier = layered | normal | animated | important | important_and_layered | outside_root

// `specificity` is 1 for :root, which beats html.
data Entrant { declaration: Declaration, specificity: Int = 0 }

// A rule that isn't nested has that very selector, and sets a size.
pub spec fn is_sized(source: Sheet, selector: Str) -> Bool {
  any declaration in source.sizes {
    declaration.context.rule is some(index)
      and source.rules.get(index) is some(rule)
      and rule.parent is none
      and rule.selectors.has(selector)
  }
}

// These three list the declarations that may apply, with the strongest first.
pub fn for_element(source: Sheet, selector: Str, edit across: Sweep) -> List<Declaration> {
  claim if succeeds and is_sized(source, selector) { not result.is_empty() }

  ranked(entrants(source, selector, 0, edit across))
}

pub fn for_root(source: Sheet, edit across: Sweep) -> List<Declaration> {
  by_tag = entrants(source, "html", 0, edit across)
  ranked(by_tag + entrants(source, ":root", 1, edit across))
}

// `reading` is the selector of the style that's being read, if one is.
pub fn for_variable(
  source: Sheet,
  name: Str,
  reading: Text?,
  edit across: Sweep,
) -> List<Declaration> {
  // No value is trusted unless it's set on the root, and on neither body nor the style itself.
  claim if succeeds {
    every declaration in result {
      if declaration.context.doubt is none and not declaration.is_registration() {
        is_only_on_root(source, declaration, reading)
      }
    }
  }

  steps_each = steps_per_selector + steps_to_look_for(reading else "")
  var found = List<Entrant>()
  for declaration in source.variables.get(name) else return [] {
    invariant every each in found {
      if each.declaration.context.doubt is none and not each.declaration.is_registration() {
        is_only_on_root(source, each.declaration, reading)
      }
    }

    var entrant = Entrant { declaration }
    listed = if declaration.context.rule is some(rule) {
      source.rules[rule].selectors[..]
    } else {
      []
    }

    across.spend(listed.size * steps_each, declaration.line)
    if listed.has(":root") { entrant.specificity = 1 }
    if not sets_root_variables(listed, reading) and not declaration.is_registration() {
      entrant.declaration.context.doubt = Obstacle {
        cause: :outside_variable,
        line: declaration.line,
        name,
      }
    }

    found.push(entrant)
  }

  ranked(found)
}

spec fn is_only_on_root(source: Sheet, declaration: Declaration, reading: Text?) -> Bool {
  declaration.context.rule is some(index)
    and source.rules.get(index) is some(rule)
    and (rule.selectors.has("html") or rule.selectors.has(":root"))
    and not rule.selectors.has("body")
    and if reading is some(own) { not rule.selectors.has(own) }
}

// Whether a rule with these selectors sets the root's variables. Of its other selectors, only body
// and the style's own are known to match, and so to hide the root's value.
fn sets_root_variables(listed: [Text], reading: Text?) -> Bool {
  listed.any(selector => selectors.is_root(selector))
    and not listed.any(selector => selector == "body" or selector == reading)
}

// The work on a sheet's selectors counts against a sweep's steps.
const steps_per_selector = 10

// A style's selector can be as long as the sheet, and is looked for in each of many others. Text is
// compared quickly, so this many bytes count as one step, and a usual selector costs nothing.
const bytes_per_step = 20

fn steps_to_look_for(selector: Str) -> Size { selector.size / bytes_per_step }

fn entrants(source: Sheet, selector: Str, specificity: Int, edit across: Sweep) -> List<Entrant> {
  claim if succeeds and is_sized(source, selector) { not result.is_empty() }

  var resolved = List<Set<Text>>()
  for at, rule in source.rules {
    invariant resolved.size == at
    invariant every i in 0..at {
      if source.rules[i].parent is none and source.rules[i].selectors.has(selector) {
        resolved[i].has(selector)
      }
    }

    parts = parts_of(selector, rule, source.rules, resolved, edit across)
    resolved.push(parts)
  }

  source.sizes
    .filter(declaration => declaration.context.rule is some(rule) and resolved[rule].has(selector))
    .map(declaration => Entrant { declaration, specificity })
}

// A rule's selectors, with its parent's in place of each &. Nesting multiplies them, so this keeps
// only those that are part of the wanted one.
fn parts_of(
  wanted: Str,
  rule: Rule,
  rules: [Rule],
  resolved: [Set<Text>],
  edit across: Sweep,
) -> Set<Text> {
  claim if succeeds and rule.parent is none and rule.selectors.has(wanted) { result.has(wanted) }

  steps_per_search = steps_to_look_for(wanted)
  across.spend(rule.selectors.size * steps_per_search, rule.line)
  parent = rule.parent else return Set.of(rule.selectors.filter(own => wanted.contains(own)))
  var parts = Set<Text>()
  for own in rule.selectors {
    // Every element is in the root and body, so being nested in those leaves a selector as it is.
    alone = own.trim_prefix("& ").trim_prefix("> ")
    if rules[parent].matches_an_ancestor() and wanted.contains(alone) { parts.add(alone) }

    if own.size > wanted.size { continue }
    across.spend(resolved[parent].size * (steps_per_selector + steps_per_search), rule.line)
    for outer in resolved[parent] {
      whole = own.replace("&", outer)
      if wanted.contains(whole) { parts.add(whole) }
    }
  }

  parts
}

fn ranked(found: [Entrant]) -> List<Declaration> {
  claim result.size == found.size
  claim every declaration in result {
    any entrant in found { entrant.declaration == declaration }
  }

  weakest_first = found.sorted_by(entrant => {
    declaration = entrant.declaration
    specificity = if declaration.context.may_outrank { 2 } else { entrant.specificity }
    (Int(tier_of(declaration)), specificity, declaration.start)
  })

  weakest_first.reversed().map(entrant => entrant.declaration)
}

fn tier_of(declaration: Declaration) -> Tier {
  is_outside = declaration.context.doubt?.cause == :outside_variable
  if is_outside or declaration.is_registration() { return :outside_root }
  if declaration.is_animation() { return :animated }
  match (declaration.is_important, declaration.context.is_layered) {
    (false, true) => :layered
    (false, false) => :normal
    (true, false) => :important
    (true, true) => :important_and_layered
  }
}

// It fails if the strongest declaration that may apply is one that isn't read.
pub fn winner(source: Sheet, strongest_first: [Declaration], edit across: Sweep) -> Declaration? {
  // At each width that the sweep still covers, it's sure to apply and nothing stronger can.
  claim if succeeds {
    every width: F64 {
      if across.covers(width) {
        match result {
          none => are_ruled_out(source, strongest_first, width)
          some(found) => any i, declaration in strongest_first {
            declaration == found
              and found.context.doubt is none
              and are_met(source, found.context.condition, width, true)
              and are_ruled_out(source, strongest_first[..i], width)
          }
        }
      }
    }
  }

  for i, declaration in strongest_first {
    invariant every width: F64 {
      if across.covers(width) { are_ruled_out(source, strongest_first[..i], width) }
    }

    match answer(source, declaration, edit across) {
      :no => continue
      :maybe(doubt) => fail declaration.context.doubt else doubt
      :yes => {
        if declaration.context.doubt is some(doubt) { fail doubt }
        return declaration
      }
    }
  }

  none
}

spec fn are_ruled_out(source: Sheet, declarations: [Declaration], width: F64) -> Bool {
  every declaration in declarations {
    not are_met(source, declaration.context.condition, width, false)
  }
}

// A media rule and those around it each have a query that may hold, or that surely does.
spec fn are_met(source: Sheet, innermost: Size?, width: F64, surely: Bool) -> Bool {
  decreases if innermost is some(index) { index + 1 } else { 0 }

  index = innermost else return true
  condition = source.conditions.get(index) else return true
  if condition.parent is some(parent) and parent >= index { return true }
  has_query(condition.queries, width, surely) and are_met(source, condition.parent, width, surely)
}

spec fn has_query(queries: [Query], width: F64, surely: Bool) -> Bool {
  any query in queries {
    width >= query.from and not (width >= query.until) and (query.unread is none or not surely)
  }
}

type Answer = no | maybe(Obstacle) | yes

spec fn Answer.is_true(self, may_hold: Bool, surely_holds: Bool) -> Bool {
  match self {
    :no => not may_hold
    :maybe(_) => true
    :yes => surely_holds
  }
}

// Whether all the media rules around a declaration hold.
fn answer(source: Sheet, declaration: Declaration, edit across: Sweep) -> Answer {
  spec innermost = declaration.context.condition
  claim if succeeds {
    every width: F64 {
      if across.covers(width) {
        (old across).covers(width)
          and result.is_true(
            are_met(source, innermost, width, false),
            are_met(source, innermost, width, true),
          )
      }
    }
  }

  var so_far = Answer.yes, next = declaration.context.condition
  while next is some(index) {
    invariant every width: F64 {
      if across.covers(width) {
        (old across).covers(width)
          and (if are_met(source, innermost, width, false) { are_met(source, next, width, false) })
          and (if so_far is :yes and are_met(source, next, width, true) {
            are_met(source, innermost, width, true)
          })
      }
    }

    condition = source.conditions[index]
    if condition.parent is some(parent) and parent >= index {
      panic("a rule is inside an earlier one")
    }

    across.spend(condition.queries.size, condition.line)
    own = answer_of(condition, edit across)
    if own is :no { return :no }
    if own is :maybe(_) { so_far = own }
    next = condition.parent
  }

  so_far
}

fn answer_of(condition: Condition, edit across: Sweep) -> Answer {
  claim every width: F64 {
    if across.covers(width) {
      (old across).covers(width)
        and result.is_true(
          has_query(condition.queries, width, false),
          has_query(condition.queries, width, true),
        )
    }
  }

  var found = Answer.no
  for query in condition.queries {
    if not across.has_reached(query.from) or across.has_reached(query.until) { continue }
    name = query.unread else return :yes
    found = :maybe(Obstacle { cause: :query, line: condition.line, name })
  }

  found
}
