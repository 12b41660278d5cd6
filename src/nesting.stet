// HTML's rules for which elements may hold which, and for the tags that a page may leave out.

pub table is_metadata(name: Str) -> Bool {
  "base" or "link" or "meta" or "noscript" or "script" or "style" or "template" or "title" => true
  "basefont" or "bgsound" or "noframes" => true
  else                                  => false
}

table is_heading(name: Str) -> Bool {
  "h1" or "h2" or "h3" or "h4" or "h5" or "h6" => true
  else                                         => false
}

// A paragraph can't hold any of these.
table is_block(name: Str) -> Bool {
  "address" or "article" or "aside" or "blockquote" or "center" or "details" or "dialog" => true
  "dd" or "dir" or "div" or "dl" or "dt" or "fieldset" or "figcaption" or "figure" => true
  "footer" or "form" or "header" or "hgroup" or "hr" or "li" or "main" or "menu" or "nav" => true
  "ol" or "p" or "pre" or "search" or "section" or "summary" or "table" or "ul" => true
  "listing" or "xmp" => true
  else               => is_heading(name)
}

// How far below its <table> a part of one is.
table table_depth(name: Str) -> Int? {
  "caption" or "colgroup" or "thead" or "tbody" or "tfoot" => 1
  "tr" or "col" => 2
  "td" or "th"  => 3
  else          => none
}

// An element that's only ever ended by a tag directly inside it.
table is_inline_item(name: Str) -> Bool {
  "option" or "optgroup" or "rb" or "rp" or "rt" or "rtc" => true
  else => false
}

fn ends_a_select(name: Str) -> Bool { name is "input" | "keygen" | "select" | "textarea" }

pub fn may_omit_end_tag(name: Str) -> Bool {
  name is "html" | "head" | "body" | "p" | "li" | "dd" | "dt"
    or is_inline_item(name)
    or table_depth(name) is not none
}

// Whether the end tag of `outer` also ends `open`, which is inside it.
pub fn end_tag_ends(outer: Str, open: Str) -> Bool {
  is_container = is_block(outer) or table_depth(outer) is not none or outer is "button" | "object"
  is_inline_item(open) or (is_container and may_omit_end_tag(open))
}

// Whether a start tag ends an open element, and doesn't go inside it.
pub fn start_tag_ends(name: Str, open: Str) -> Bool {
  if open == "colgroup" { return name is not "col" | "template" }
  if table_depth(name) is some(depth) and table_depth(open) is some(open_depth) {
    return open == "caption" or name == "col" or depth <= open_depth
  }

  match open {
    "p" => is_block(name)
    "li" | "a" | "button" | "nobr" => name == open
    "dd" | "dt" => name is "dd" | "dt"
    "rb" | "rp" | "rt" => name is "rb" | "rp" | "rt" | "rtc"
    "rtc" => name is "rb" | "rtc"
    "select" => ends_a_select(name)
    "option" => name is "option" | "optgroup" | "hr"
    "optgroup" => name is "optgroup" | "hr"
    else => false
  }
}

// Whether an open element keeps a start tag from ending anything further out.
pub fn shields(open: Str, name: Str) -> Bool {
  if table_depth(name) is not none { return open == "table" }
  if open is "table" | "object" | "foreignobject" { return true }
  if open == "select" and name == "hr" { return true }
  if name is "a" | "button" | "nobr" or ends_a_select(name) { return false }
  if name is "li" | "dd" | "dt" and open is "div" | "address" { return false }
  not is_block(name) or is_block(open) or open == "button"
}

// The element that a browser puts between the two, as it puts a <tbody> around a table's rows.
pub table implied_between(parent: Str, name: Str) -> Literal? {
  "table"                       | "tr" or "td" or "th" => "tbody"
  "table"                       | "col"                => "colgroup"
  "thead" or "tbody" or "tfoot" | "td" or "th"         => "tr"
  _                             | _                    => none
}

// Whether a browser leaves the element as it was written, and where.
pub fn may_hold(parent: Str, name: Str) -> Bool {
  if parent == "html" { return name == "noframes" }  // The parent is only this after a frameset.
  if parent == "frameset" { return name is "frameset" | "frame" | "noframes" }
  if name is "script" | "style" | "template" { return true }
  match parent {
    "table" => table_depth(name) == 1
    "colgroup" => name == "col"
    "thead" | "tbody" | "tfoot" => name == "tr"
    "tr" => name is "td" | "th"
    else => table_depth(name) is none
      and name is not "html" | "head" | "body" | "frameset" | "frame" | "image"
      and not (is_heading(parent) and is_heading(name))
  }
}
