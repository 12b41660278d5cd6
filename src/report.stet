// Words an audit's findings for a terminal.
import printf
import scan { Position }
import ./audit { Audit }
import ./cascade { Advantage, Origin, Place }
import ./findings { Advice, Dead, Unmatched, may_be_fallback }
import ./sheets { Rule }

// What the user called the files. The pages are in the order that they were added to the audit.
pub data Names { sheet: Text, pages: List<Text> }

pub data Report { text: Text, has_unmatched_or_dead: Bool }

type Writer { audit: read Audit, names: read Names, text: Text = "" }

// The defeats of one declaration that have the same winner, reason and widths.
data Loss {
  winner: Origin,
  advantage: Advantage,
  widths: List<Int>,
  parts: List<Text>,
  place: Place,
}

// A reset can lose to hundreds of rules, so only some are shown. Four or more always cover a
// shorthand: each of its four parts lost the first contest that it entered, those defeats were
// recorded first, and group_defeats keeps that order.
const max_losses_shown = 5
const max_quoted_bytes = 100  // A value may hold a whole picture.

// `unmatched` has the advice that holding.settle gives for the audit.
pub fn write(audit: Audit, unmatched: [Unmatched], names: Names) -> Report {
  var writer = Writer { audit, names }
  sheet = audit.sheet

  writer.heading("Selectors that match nothing", unmatched.size)
  for each in unmatched {
    written = sheet.rules[each.rule].selectors[each.selector]
    writer.item(written.position, "{shorten(written.text)}  ({note_for(each.advice)})")
  }

  dead = findings.dead(audit)
  writer.heading("Declarations that match but never win", dead.size)
  for each in dead { writer.dead_declaration(each) }

  never_applied = findings.never_applied(audit)
  writer.heading("Rules that match but apply at none of these widths", never_applied.size)
  for at in never_applied {
    rule = sheet.rules[at]
    writer.item(rule.first_supported().position, describe_rule(rule))
  }

  unchecked = findings.unchecked(audit)
  writer.heading("Unchecked", unchecked.size)
  for each in unchecked {
    writer.item(each.position, "{shorten(each.text)}  ({shorten(each.reason)})")
  }

  pages = names.pages.size.with_noun("page", "pages")
  counts = [
    unmatched.size.with_noun("unmatched selector", "unmatched selectors"),
    dead.size.with_noun("dead declaration", "dead declarations"),
    "{never_applied.size} not applied",
    "{unchecked.size} unchecked",
  ]
  writer.paragraph("Checked {pages} at {describe_widths(audit.widths)}: {counts.join(", ")}.")
  Report { text: take writer.text, has_unmatched_or_dead: unmatched.size + dead.size > 0 }
}

// The line that ends the report once a trimmed sheet has been written.
pub fn describe_written(name: Str, kept_bytes: Int, all_bytes: Int) -> Text {
  sizes = "{kept_bytes.with_commas()} of {all_bytes.with_commas()}"
  "Wrote {printf.replace_control_chars(name)}: kept {sizes} bytes.\n"
}

table note_for(advice: Advice) -> Str {
  :delete_rule         => "the whole rule is unused"
  :delete_selector     => "keep the rest of the rule"
  :check_nested_rules  => "check its nested rules before you delete it"
  :check_later_at_rule => "deleting it may switch on a later at-rule"
  :check_what_follows  => "deleting it may switch on what follows"
}

// The sheet and the file names are other people's text, and mustn't control the terminal.
fn Writer.line(edit self, line: Str) { @text.add("{printf.replace_control_chars(line)}\n") }

fn Writer.heading(edit self, title: Str, count: Int) {
  if count > 0 { @paragraph("{title} ({count})") }
}

fn Writer.paragraph(edit self, first_line: Str) {
  if not @text.is_empty() { @line("") }
  @line(first_line)
}

fn Writer.item(edit self, position: Position, text: Str) { @line("  {@locate(position)}  {text}") }

fn Writer.locate(self, position: Position) -> Text {
  "{@names.sheet}:{position.line}:{position.column}"
}

fn Writer.dead_declaration(edit self, dead: Dead) {
  loser = @audit.sheet.declarations[dead.declaration].declaration
  @item(loser.position, @describe_declaration(dead.declaration))
  losses = group_defeats(dead)
  for loss in losses.first_items(max_losses_shown) {
    subject = if loss.parts.size == loser.parts().size {
      ""
    } else {
      "for {loss.parts.join(", ")}, "
    }

    winner = match loss.winner {
      :sheet(at) => {
        position = @audit.sheet.declarations[at].declaration.position
        "{@locate(position)}  {@describe_declaration(at)}"
      }
      :style_attribute => "the element's style attribute"
    }

    @line("      {subject}loses to {winner}")
    example = "{@names.pages[loss.place.page]}:{loss.place.line}"
    @line("        {@explain(dead, loss)}; at {describe_widths(loss.widths)}; as on {example}")
  }

  left_out = losses.size - max_losses_shown
  if left_out > 0 {
    @line("      and loses in {left_out.with_noun("other way", "other ways")}")
  }
}

// The losses are in the order of their first defeats.
fn group_defeats(dead: Dead) -> List<Loss> {
  var by_part = Map<(Origin, Advantage, Text), Loss>()
  for defeat, place in dead.defeats {
    first = Loss {
      winner: defeat.winner,
      advantage: defeat.advantage,
      widths: [],
      parts: [defeat.property],
      place,
    }

    key = (defeat.winner, defeat.advantage, copy defeat.property)
    by_part.get_or_insert(key, first).widths.push(defeat.width)
  }

  var merged = Map<(Origin, Advantage, List<Int>), Loss>()
  for _, loss in by_part {
    widths = loss.widths.sorted()
    empty = Loss { ..loss, widths, parts: [] }
    merged.get_or_insert((loss.winner, loss.advantage, widths), empty).parts.extend(loss.parts)
  }

  merged.values()
}

fn Writer.explain(self, dead: Dead, loss: Loss) -> Literal {
  if may_be_fallback(@audit.sheet, dead.declaration, loss.winner, loss.advantage) {
    return "which follows it, so it may be a fallback for older browsers"
  }

  match loss.advantage {
    :importance => "which is !important"
    :style_attribute => "which outranks any selector"
    :specificity => "which is more specific"
    :order => "which comes later"
  }
}

fn Writer.describe_declaration(self, at: Size) -> Text {
  placed = @audit.sheet.declarations[at]
  declaration = placed.declaration
  importance = if declaration.is_important { " !important" } else { "" }
  rule = describe_rule(@audit.sheet.rules[placed.rule])
  "{rule} \{ {declaration.property}: {shorten(declaration.value)}{importance} }"
}

fn describe_rule(rule: Rule) -> Text {
  rule.conditions.map(condition => "@media {condition.text} » ").join("")
    + shorten(rule.selector_list)
}

fn describe_widths(widths: [Int]) -> Text { widths.map(width => "{width}px").join(", ") }

fn shorten(text: Str) -> Text {
  if text.size <= max_quoted_bytes { text } else { "{text.first_bytes(max_quoted_bytes)}…" }
}
