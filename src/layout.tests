// Where the model writes each part of a rule. Every part has a line of its own, so a line's number
// is enough to name a selector or a declaration. A rule is given by its position in the sheet.
//
//    1     any @import, and the @media that it's in
//    2, 3  its selectors
//    4     {
//    5-7   its declarations
//    8     any nested rule
//    10    } for the rule and for each @media
const lines_per_rule = 10

pub fn line_count(rule_count: Int) -> Int { rule_count * lines_per_rule }

pub fn first_line(rule: Int) -> Int { line_count(rule) + 1 }
pub fn selector_line(rule: Int, at: Int) -> Int { line_count(rule) + 2 + at }
pub fn opening_line(rule: Int) -> Int { line_count(rule) + 4 }
pub fn declaration_line(rule: Int, at: Int) -> Int { line_count(rule) + 5 + at }
pub fn inner_line(rule: Int) -> Int { line_count(rule) + 8 }
pub fn last_line(rule: Int) -> Int { line_count(rule + 1) }

// These go the other way. The last two give a position in the line's rule.
pub fn rule_on(line: Int) -> Int { (line - 1) / lines_per_rule }
pub fn selector_on(line: Int) -> Int { line - selector_line(rule_on(line), 0) }
pub fn declaration_on(line: Int) -> Int { line - declaration_line(rule_on(line), 0) }
