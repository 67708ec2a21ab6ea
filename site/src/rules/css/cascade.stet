// Decides which declaration wins at a width.
import ./media { Query }
import ./obstacles { Obstacle }
import ./selectors
import ./sheet { Condition, Context, Declaration, Definition, Rule, Sheet }
import ./sweep { Sweep }

// Something that may decide a size or a variable, wherever the media rules around it hold.
pub type Candidate { effect: Effect, condition: Size?, pub readonly line: Int }
  // A declaration only sets anything if it can be read, and under its own media rules.
  claim if @effect is :sets(declaration) {
    is_readable(declaration) and declaration.context.condition == @condition
  }

type Effect = sets(Declaration) | unread(Obstacle)

spec fn is_readable(declaration: Declaration) -> Bool {
  declaration.property is :font_size | :variable and declaration.context.doubt is none
}

// Both go from weakest to strongest. A variable that's set nearer to an element hides the root's.
// `:root` is a pseudo-class, so it beats `html`. What's `unknown` is taken to beat both.
type Tier = layered | normal | animated | important | important_and_layered | outside_root
type Specificity = usual | pseudo_class | unknown

// Candidates are ranked by tier, then by specificity, and then by their place in the sheet.
data Entrant { candidate: Candidate, tier: Tier, specificity: Specificity, place: Size }

// A rule that isn't nested has that very selector, and sets a size.
pub spec fn is_sized(source: Sheet, selector: Str) -> Bool {
  any declaration in source.sizes {
    declaration.context.rule is some(index)
      and source.rules.get(index) is some(rule)
      and rule.parent is none
      and rule.selectors.has(selector)
  }
}

// These three list the candidates, with the strongest first.
pub fn for_element(source: Sheet, selector: Str, edit across: Sweep) -> List<Candidate> {
  claim if succeeds and is_sized(source, selector) { not result.is_empty() }

  ranked(entrants(source, selector, :usual, edit across))
}

pub fn for_root(source: Sheet, edit across: Sweep) -> List<Candidate> {
  by_tag = entrants(source, "html", :usual, edit across)
  ranked(by_tag + entrants(source, ":root", :pseudo_class, edit across))
}

// `reading` is the selector of the style that's being read, if one is.
pub fn for_variable(
  source: Sheet,
  name: Str,
  reading: Text?,
  edit across: Sweep,
) -> List<Candidate> {
  // No value is trusted unless it's set on the root, and on neither body nor the style itself.
  claim if succeeds {
    every candidate in result {
      if candidate.effect is :sets(declaration) { is_only_on_root(source, declaration, reading) }
    }
  }

  var found = List<Entrant>()
  for definition in source.variables.get(name) else return [] {
    invariant every each in found {
      if each.candidate.effect is :sets(declaration) {
        is_only_on_root(source, declaration, reading)
      }
    }

    found.push(variable_entrant(source, name, definition, reading, edit across))
  }

  ranked(found)
}

fn variable_entrant(
  source: Sheet,
  name: Str,
  definition: Definition,
  reading: Text?,
  edit across: Sweep,
) -> Entrant {
  claim if succeeds and result.candidate.effect is :sets(declaration) {
    is_only_on_root(source, declaration, reading)
  }

  (context, line) = match definition {
    :declared(declaration) => (declaration.context, declaration.line)
    :registered(registration) => (registration.context, registration.line)
  }

  listed = if context.rule is some(rule) { source.rules[rule].selectors[..] } else { [] }
  across.spend(listed.size * (steps_per_selector + steps_to_look_for(reading else "")), line)
  own: Specificity = if listed.has(":root") { :pseudo_class } else { :usual }
  match definition {
    :declared(declaration) if sets_root_variables(listed, reading) => entrant_of(declaration, own)
    :declared(declaration) => over_the_root(
      Obstacle { cause: :outside_variable, line, name },
      context,
      own,
      declaration.start,
    )

    // Its place is the sheet's start, so that a declaration which ranks alike is named instead.
    :registered(_) =>
      over_the_root(Obstacle { cause: :at_rule, line, name: "property" }, context, own, 0)
  }
}

// This may take the place of the root's value, however strong that is.
fn over_the_root(obstacle: Obstacle, context: Context, own: Specificity, place: Size) -> Entrant {
  Entrant {
    candidate: Candidate {
      effect: :unread(obstacle),
      condition: context.condition,
      line: obstacle.line,
    },
    tier: :outside_root,
    specificity: specificity_in(context, own),
    place,
  }
}

spec fn is_only_on_root(source: Sheet, declaration: Declaration, reading: Text?) -> Bool {
  declaration.context.rule is some(index)
    and source.rules.get(index) is some(rule)
    and (rule.selectors.has("html") or rule.selectors.has(":root"))
    and not rule.selectors.has("body")
    and if reading is some(own) { not rule.selectors.has(own) }
}

// Whether a rule with these selectors sets the root's variables. Of its other selectors, only body
// and the style's own are known to match, and so to hide the root's value.
fn sets_root_variables(listed: [Text], reading: Text?) -> Bool {
  listed.any(selector => selectors.is_root(selector))
    and not listed.any(selector => selector == "body" or selector == reading)
}

// The work on a sheet's selectors counts against a sweep's steps.
const steps_per_selector = 10

// A style's selector can be as long as the sheet, and is looked for in each of many others. Text is
// compared quickly, so this many bytes count as one step, and a usual selector costs nothing.
const bytes_per_step = 20

fn steps_to_look_for(selector: Str) -> Size { selector.size / bytes_per_step }

fn entrants(source: Sheet, selector: Str, own: Specificity, edit across: Sweep) -> List<Entrant> {
  claim if succeeds and is_sized(source, selector) { not result.is_empty() }

  var resolved = List<Set<Text>>()
  for at, rule in source.rules {
    invariant resolved.size == at
    invariant every i in 0..at {
      if source.rules[i].parent is none and source.rules[i].selectors.has(selector) {
        resolved[i].has(selector)
      }
    }

    parts = parts_of(selector, rule, source.rules, resolved, edit across)
    resolved.push(parts)
  }

  source.sizes
    .filter(declaration => declaration.context.rule is some(rule) and resolved[rule].has(selector))
    .map(declaration => entrant_of(declaration, own))
}

// A rule's selectors, with its parent's in place of each &. Nesting multiplies them, so this keeps
// only those that are part of the wanted one.
fn parts_of(
  wanted: Str,
  rule: Rule,
  rules: [Rule],
  resolved: [Set<Text>],
  edit across: Sweep,
) -> Set<Text> {
  claim if succeeds and rule.parent is none and rule.selectors.has(wanted) { result.has(wanted) }

  steps_per_search = steps_to_look_for(wanted)
  across.spend(rule.selectors.size * steps_per_search, rule.line)
  parent = rule.parent else return Set.of(rule.selectors.filter(own => wanted.contains(own)))
  var parts = Set<Text>()
  for own in rule.selectors {
    // Every element is in the root and body, so being nested in those leaves a selector as it is.
    alone = own.trim_prefix("& ").trim_prefix("> ")
    if rules[parent].matches_an_ancestor() and wanted.contains(alone) { parts.add(alone) }

    if own.size > wanted.size { continue }
    across.spend(resolved[parent].size * (steps_per_selector + steps_per_search), rule.line)
    for outer in resolved[parent] {
      whole = own.replace("&", outer)
      if wanted.contains(whole) { parts.add(whole) }
    }
  }

  parts
}

// `own` is the specificity of the selector that it was found by.
fn entrant_of(declaration: Declaration, own: Specificity) -> Entrant {
  effect: Effect = match declaration.obstacle() {
    some(obstacle) => :unread(obstacle)
    none => :sets(declaration)
  }

  Entrant {
    candidate: Candidate {
      effect,
      condition: declaration.context.condition,
      line: declaration.line,
    },
    tier: tier_of(declaration),
    specificity: specificity_in(declaration.context, own),
    place: declaration.start,
  }
}

fn specificity_in(context: Context, own: Specificity) -> Specificity {
  if context.may_outrank { :unknown } else { own }
}

fn tier_of(declaration: Declaration) -> Tier {
  if declaration.property is :animation { return :animated }
  match (declaration.is_important, declaration.context.is_layered) {
    (false, true) => :layered
    (false, false) => :normal
    (true, false) => :important
    (true, true) => :important_and_layered
  }
}

fn ranked(take found: List<Entrant>) -> List<Candidate> {
  claim result.size == (old found).size
  claim every candidate in result {
    any entrant in old found { entrant.candidate == candidate }
  }

  found.sort_by(entrant => (Int(entrant.tier), Int(entrant.specificity), entrant.place))
  found.reverse()
  found.map(entrant => entrant.candidate)
}

// It fails if the strongest candidate that may apply is one that isn't read.
pub fn winner(source: Sheet, strongest_first: [Candidate], edit across: Sweep) -> Declaration? {
  // At each width that the sweep still covers, it's sure to apply and nothing stronger can.
  claim if succeeds {
    every width: F64 {
      if across.covers(width) {
        match result {
          none => are_ruled_out(source, strongest_first, width)
          some(found) => any i, candidate in strongest_first {
            candidate.effect == :sets(found)
              and is_readable(found)
              and are_met(source, found.context.condition, width, true)
              and are_ruled_out(source, strongest_first[..i], width)
          }
        }
      }
    }
  }

  for i, candidate in strongest_first {
    invariant every width: F64 {
      if across.covers(width) { are_ruled_out(source, strongest_first[..i], width) }
    }

    match (answer(source, candidate.condition, edit across), candidate.effect) {
      (:no, _) => continue
      (_, :unread(obstacle)) | (:maybe(obstacle), _) => fail obstacle
      (:yes, :sets(declaration)) => return declaration
    }
  }

  none
}

spec fn are_ruled_out(source: Sheet, candidates: [Candidate], width: F64) -> Bool {
  every candidate in candidates { not are_met(source, candidate.condition, width, false) }
}

// A media rule and those around it each have a query that may hold, or that surely does.
spec fn are_met(source: Sheet, innermost: Size?, width: F64, surely: Bool) -> Bool {
  decreases if innermost is some(index) { index + 1 } else { 0 }

  index = innermost else return true
  condition = source.conditions.get(index) else return true
  if condition.parent is some(parent) and parent >= index { return true }
  has_query(condition.queries, width, surely) and are_met(source, condition.parent, width, surely)
}

spec fn has_query(queries: [Query], width: F64, surely: Bool) -> Bool {
  any query in queries {
    width >= query.from and not (width >= query.until) and (query.unread is none or not surely)
  }
}

type Answer = no | maybe(Obstacle) | yes

spec fn Answer.is_true(self, may_hold: Bool, surely_holds: Bool) -> Bool {
  match self {
    :no => not may_hold
    :maybe(_) => true
    :yes => surely_holds
  }
}

// Whether a media rule holds, and all those around it.
fn answer(source: Sheet, innermost: Size?, edit across: Sweep) -> Answer {
  claim if succeeds {
    every width: F64 {
      if across.covers(width) {
        (old across).covers(width)
          and result.is_true(
            are_met(source, innermost, width, false),
            are_met(source, innermost, width, true),
          )
      }
    }
  }

  var so_far = Answer.yes, next = innermost
  while next is some(index) {
    invariant every width: F64 {
      if across.covers(width) {
        (old across).covers(width)
          and (if are_met(source, innermost, width, false) { are_met(source, next, width, false) })
          and (if so_far is :yes and are_met(source, next, width, true) {
            are_met(source, innermost, width, true)
          })
      }
    }

    condition = source.conditions[index]
    if condition.parent is some(parent) and parent >= index {
      panic("a rule is inside an earlier one")
    }

    across.spend(condition.queries.size, condition.line)
    own = answer_of(condition, edit across)
    if own is :no { return :no }
    if own is :maybe(_) { so_far = own }
    next = condition.parent
  }

  so_far
}

fn answer_of(condition: Condition, edit across: Sweep) -> Answer {
  claim every width: F64 {
    if across.covers(width) {
      (old across).covers(width)
        and result.is_true(
          has_query(condition.queries, width, false),
          has_query(condition.queries, width, true),
        )
    }
  }

  var found = Answer.no
  for query in condition.queries {
    if not across.has_reached(query.from) or across.has_reached(query.until) { continue }
    name = query.unread else return :yes
    found = :maybe(Obstacle { cause: :query, line: condition.line, name })
  }

  found
}
